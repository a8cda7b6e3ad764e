// The stopwatch's question about who saw a download end, and what each answer does.
import test_tabs { BrowserTab, css }
import ../rules/samples { at, lesson }
import ../visits {
  length_offered, listed, on_stick_list, open_on_tuesday, reopen_after, squares_show, wait_minutes,
}

with test_tabs

// The speed and then the chance of a drop in every square of the week.
fn squares(tab: BrowserTab) -> List<Text> {
  tab.click("Connection")
  speeds = tab.texts(css(".square"))
  tab.click("Drops")
  drops = tab.texts(css(".square"))
  tab.click("Plan")
  speeds + drops
}

// Time it holds the line from 08:00 until 08:35.
fn time_song() -> BrowserTab {
  tab = open_on_tuesday([lesson("Song", 100, at(3, "09:00"))], our_hours: ["08:00-08:15"])
  tab.click("Time it: Song")
  tab
}

fn come_back_to_song() -> BrowserTab { reopen_after(time_song(), 24h) }

test "a download that finished unseen is here, and teaches nothing" {
  tab = come_back_to_song()
  before = squares(tab)
  tab.click("It finished")
  tab.click("Save attempt")
  expect tab.is_visible("Say whether anybody saw it end.")
  tab.click("No, nobody saw")
  expect not tab.is_visible("Say whether anybody saw it end.")
  tab.click("Save attempt")
  expect listed(tab).is_empty() and on_stick_list(tab).is_empty()
  expect tab.is_visible("No coming lesson is waiting for a file.") and squares(tab) == before
}

test "a download that broke unseen is a drop at the end of its held time, and nothing more" {
  tab = come_back_to_song()
  before = squares(tab)
  tab.click("It broke")
  tab.type("MB it had reached", "60")
  tab.click("No, nobody saw")
  expect length_offered(tab) == "0 h 35 min"
  tab.click("Save attempt")

  after = squares(tab)
  changed = List.filled_by(after.size, i => (before[i], after[i])).filter(it => it.0 != it.1)
  expect changed is [("5%", "13%")]
  tab.click("Connection")
  expect tab.is_visible("Tuesday 08:00: 300 MB/h")
  tab.click("Drops")
  expect tab.is_visible("Tuesday 08:00: 13%")
}

test "if somebody saw it end after all, the attempt has the length that they give, and a speed" {
  tab = come_back_to_song()
  tab.click("It finished")
  tab.click("No, nobody saw")
  tab.click("Yes, somebody saw")
  expect length_offered(tab) == " h  min" and not tab.is_checked("No, nobody saw")
  tab.type("Hours it ran", "24")
  tab.click("Save attempt")
  tab.click("Diary")
  expect tab.texts(css("tbody td"))[3..6] == ["24 h", "4.1 MB/h", "Finished"]
}

test "the form only asks who saw the end once there's been a minute with nobody there" {
  minutes = each(10, 15, 16)
  tab = time_song()
  wait_minutes(minutes)
  tab.click("It broke")
  expect tab.is_visible("Did anybody see it end?") == (minutes > 15)
  tab.click("Save attempt")
  expect tab.is_visible("Save attempt") == (minutes > 15)
}

// The power went at noon, and it's the next morning.
fn pause_film_a_day_late() -> BrowserTab {
  tuesday = open_on_tuesday([lesson("Film", 1500, at(3, "09:00"), can_resume: true)])
  tuesday.click("Try it anyway: Film")
  tab = reopen_after(tuesday, 24h)
  tab.click("We paused it")
  tab.type("MB it had reached", "800")
  tab
}

test "if the power went, a seen end needs its length typed, so that the night gets no speed" {
  tab = pause_film_a_day_late()
  tab.click("No, nobody saw")
  expect length_offered(tab) == "4 h 0 min"
  tab.click("Yes, somebody saw")
  expect tab.value("Hours it ran") == "" and tab.value("and minutes") == ""
  expect tab.has_text(css("dialog"), "The power first went off on Tue, Mar 2 at 12:00.")
  tab.click("Save attempt")
  expect tab.has_text(css("dialog [role=alert]"), "Say how long it ran")

  tab.type("Hours it ran", "4")
  tab.click("Save attempt")
  expect squares_show(tab, ["Tuesday 10:00: 200 MB/h", "Tuesday 11:00: 200 MB/h"])
  expect tab.count(css(".square[data-shade]")) == 6
}

test "the length offered for an unseen end still stops with the power if the start is corrected" {
  tab = pause_film_a_day_late()
  tab.click("No, nobody saw")
  tab.type("Started at", "08:30")
  expect length_offered(tab) == "3 h 30 min"
  tab.type("Day", "2027-03-03")
  expect length_offered(tab) == "0 h 1 min"
}

test "a typed length is taken whether or not the end was seen, even the one that was on offer" {
  (first, hours, then) = each(
    ("", "24", "Yes, somebody saw"),
    ("", "24", "No, nobody saw"),
    ("No, nobody saw", "4", "Yes, somebody saw"),
    ("Yes, somebody saw", "9", "No, nobody saw"),
  )

  tab = pause_film_a_day_late()
  if not first.is_empty() { tab.click(first) }
  tab.type("Hours it ran", hours)
  tab.click(then)
  tab.click("Save attempt")
  tab.click("Diary")
  expect tab.texts(css("tbody td"))[3].replace(" (nobody saw it end)", "") == "{hours} h"
}

test "if the power didn't go, a seen end is offered all the time that the stopwatch ran" {
  tab = open_on_tuesday([lesson("Film", 300, at(1, "11:00"))], our_hours: ["08:00-08:15"])
  tab.click("Try it anyway: Film")
  wait_minutes(60)
  tab.click("It finished")
  tab.click("Yes, somebody saw")
  expect length_offered(tab) == "1 h 0 min" and not tab.has_text(css("dialog"), "The power first")
}
