// Try it anyway, which starts the stopwatch for a file that's on the stick list.
import test_tabs { BrowserTab, css, open_tab }
import ../rules/attempts { Attempt }
import ../rules/diary { Diary }
import ../rules/lessons { Lesson }
import ../rules/samples { at, broken, lesson, period, span, steady_weeks }
import ../visits {
  add_one_off, add_our_hours, bars, is_warning, length_offered, listed, log_break, on_stick_list,
  open_on_tuesday, open_with, skip_to, usual_school, wait_minutes,
}

with test_tabs

fn film() -> Lesson { lesson("Film", 300, at(1, "11:00")) }

fn try_film() -> BrowserTab {
  tab = open_on_tuesday([film()])
  tab.click("Try it anyway: Film")
  tab
}

fn offers(tab: BrowserTab) -> Int { tab.count(css("button", text: "Try it anyway")) }

// What the stopwatch says after when it started.
fn times(tab: BrowserTab) -> List<Text> { tab.texts(css(".running p > span"))[1..] }

fn held_until_here(when: Str) -> List<Text> {
  ["Should be here by {when} if nothing breaks.", "The plan keeps the line free until {when}."]
}

const no_telling = "There’s no telling when it will be here."

test "a file that's tried anyway holds the line until it should be here, and stays on the list" {
  (pressed, by) = each(("08:00", "09:15"), ("08:02", "09:20"))
  skip_to(at(1, pressed))
  tab = open_with(usual_school([film(), lesson("Map", 900, at(3, "09:00"))]))
  before = tab.screen()
  expect offers(tab) == 2
  tab.click("Try it anyway: Film")
  if each(false, true) { tab.reload() }
  expect tab.texts(css(".running b")) == ["Film"] and not is_warning(tab)
  expect times(tab) == held_until_here(by) and tab.count(css(".running strong")) == 0
  expect bars(tab, "Film, {pressed}–{by}") == 1 and tab.count(css(".bar.held")) == 1
  expect on_stick_list(tab) == ["Film", "Map"] and listed(tab).is_empty() and offers(tab) == 0
  expect tab.texts(css(".reason"))[0] == "It’s being tried anyway, and may not arrive in time."
  expect tab.texts(css(".summary")) == ["Nothing to download, and 2 to bring on a memory stick."]
  tab.click("Discard")
  expect tab.screen() == before
}

test "others are planned around a file that's tried anyway, even if that puts one on a stick" {
  (song, before, during, sticks) = each(
    (lesson("Song", 60, at(3, "09:00")), "08:35", "Song: Today 09:15 until 09:50", "Film"),
    (lesson("Song", 100, at(1, "11:30")), "08:55", "", "Film Song"),
  )

  tab = open_on_tuesday([film(), song])
  expect listed(tab) == ["Song: Today 08:00 until {before}"]
  tab.click("Try it anyway: Film")
  expect listed(tab).join("") == during and on_stick_list(tab).join(" ") == sticks
  tab.click("Discard")
  expect listed(tab) == ["Song: Today 08:00 until {before}"] and on_stick_list(tab) == ["Film"]
}

test "a file that's tried anyway and finishes is on neither list" {
  tab = try_film()
  wait_minutes(60)
  tab.click("It finished")
  expect tab.value("Which file?") == "Film" and tab.value("Whole size in MB").to_float() == 300.0
  expect length_offered(tab) == "1 h 0 min"
  tab.click("Save attempt")
  expect listed(tab).is_empty() and on_stick_list(tab).is_empty()
}

test "a file that's tried anyway and breaks can get a last try, and then has Time it instead" {
  tab = try_film()
  wait_minutes(10)
  tab.click("It broke")
  tab.type("MB it had reached", "50")
  tab.click("Save attempt")
  expect on_stick_list(tab) == ["Film"] and tab.texts(css(".sitting .badge")) == ["Last try"]
  expect listed(tab) is [row] and row.starts_with("Film: Today")
  expect tab.is_visible("Time it: Film") and offers(tab) == 0
}

test "Try it anyway counts only what's left, and warns if that's here after the lesson starts" {
  paused = Attempt {
    ..broken(at(0, "08:00"), 40, 200),
    size: 500_000,
    file_id: "Course",
    outcome: :stopped,
  }

  tab = open_on_tuesday([lesson("Course", 500, at(1, "09:00"), can_resume: true)], logged: [paused])
  tab.click("Try it anyway: Course")
  expect times(tab) == held_until_here("09:15") and is_warning(tab)
  expect on_stick_list(tab) == ["Course"] and not tab.has_text(css(".running"), "Pause it")

  // It's still coming once the lesson has begun.
  wait_minutes(each(0, 65))
  expect times(tab) == held_until_here("09:15")
  tab.click("It finished")
  expect tab.value("MB already there").to_float() == 200.0
}

test "Try it anyway counts each hour at its own speed" {
  fast = steady_weeks(span(1, "08:00", "09:00"), 5)
  slow = steady_weeks(span(1, "09:00", "10:00"), 1).map(it => Attempt { ..it, size: 150_000 })
  skip_to(at(1, "08:00"))
  tab = open_with(Diary { ..usual_school([film()]), attempts: fast + slow })
  tab.click("Try it anyway: Film")
  expect times(tab) == held_until_here("09:30")
}

test "a file can be tried anyway with nobody due to be there, and is then left running" {
  tab = open_on_tuesday([film()])
  add_our_hours(tab, "08:00", "08:15")
  wait_minutes(30)
  tab.click("Try it anyway: Film")
  expect times(tab)[..2] == held_until_here("09:45")
  expect tab.texts(css(".running strong"))
    == ["Leave it running. Somebody is next there tomorrow at 08:00."]

  wait_minutes(90)
  tab.click("It finished")
  tab.click("No, nobody saw")
  expect length_offered(tab) == "1 h 15 min"
}

test "if the known hours can't finish a file, Try it anyway holds the line while there's power" {
  tab = open_on_tuesday([lesson("Film", 600, at(3, "09:00")), lesson("Song", 60, at(3, "09:00"))])
  tab.click("Try it anyway: Film")
  expect times(tab) == [no_telling, "The plan keeps the line free until 12:00."] and is_warning(tab)
  expect listed(tab) == ["Song: Tomorrow 08:00 until 08:35"] and on_stick_list(tab) == ["Film"]
}

// The stopwatch's warning, and then the stick list's reason.
fn warnings(tab: BrowserTab) -> List<Text> { tab.texts(css(".running [role=alert], .reason")) }

const unknown_speed: List<Text> = [
  "The speed is unknown for some of its time, so it can’t be counted on. Bring it on a memory stick.",
  "It’s running, but the speed is unknown for some of its time, so it can’t be counted on.",
]

const too_slow: List<Text> = [
  "Its time can’t finish it, even if nothing breaks. Bring it on a memory stick.",
  "It’s running, but its time couldn’t finish it even if nothing broke.",
]

test "with an empty diary, a file that's tried anyway isn't said to be too slow" {
  skip_to(at(1, "08:00"))
  tab = open_with(Diary { ..usual_school([lesson("Song", 5, at(4, "09:00"))]), attempts: [] })
  tab.click("Try it anyway: Song")
  expect times(tab) == [no_telling, "The plan keeps the line free until 12:00."]
  expect warnings(tab) == unknown_speed and on_stick_list(tab) == ["Song"]
}

test "it's only said that a file can't finish if its held time before the lesson is all known" {
  (starts, is_known) = each(("11:00", false), ("10:01", false), ("10:00", true), ("09:00", true))
  tab = open_on_tuesday([lesson("Film", 500, at(1, starts))])
  tab.click("Try it anyway: Film")
  expect warnings(tab) == if is_known { too_slow } else { unknown_speed }
}

test "after Try it anyway, a new cut takes back the time of arrival, and leaves the held time" {
  tab = try_film()
  add_one_off(tab, :cut, "2027-03-02", "09:00", "09:05")
  expect times(tab) == [no_telling, "The plan keeps the line free until 09:15."] and is_warning(tab)
  expect on_stick_list(tab) == ["Film"]
}

test "after Try it anyway, a logged break takes back the arrival, unless the rest still fits" {
  (megabytes, is_late) = each((100, true), (240, false))
  tab = open_on_tuesday([lesson("Course", 400, at(1, "09:45"), can_resume: true)])
  tab.click("Try it anyway: Course")
  expect times(tab) == held_until_here("09:40")
  wait_minutes(60)
  log_break(tab, "Course", 60, megabytes)
  expect is_warning(tab) == is_late and on_stick_list(tab) == ["Course"]
  expect times(tab)
    == [if is_late { no_telling } else { held_until_here("09:40")[0] }, held_until_here("09:40")[1]]
}

fn resize_film(tab: BrowserTab, megabytes: Str) {
  tab.click("Change Film class")
  tab.type("Size in MB of file 1", megabytes)
  tab.click("Save lesson")
}

test "after Try it anyway, the arrival follows the file's size and lesson, and the held time stays" {
  no_arrival: List<Text> = [no_telling, "The plan keeps the line free until 09:15."]
  tab = try_film()
  tab.click("Lessons")
  resize_film(tab, "301")
  expect times(tab) == no_arrival and warnings(tab) == too_slow[..1]
  resize_film(tab, "300")
  expect times(tab) == held_until_here("09:15") and not is_warning(tab)
  tab.click("Delete Film class")
  expect tab.texts(css(".running b")) == ["A download is running"]
  expect times(tab) == no_arrival and not is_warning(tab)
}

// Today's known hours carry 480 MB, and tomorrow's first half hour the rest.
test "Try it anyway gives a time on another day with its date" {
  var diary = usual_school([lesson("Film", 600, at(2, "09:00"))])
  diary.power.periods = [period([1, 2], "00:00", "00:00")]
  skip_to(at(1, "08:00"))
  tab = open_with(diary)
  tab.click("Try it anyway: Film")
  expect times(tab) == held_until_here("Wed, Mar 3, 08:30") and not is_warning(tab)
  expect bars(tab, "Film, Tue, Mar 2, 08:00 – Wed, Mar 3, 08:30") == 2
}

test "Try it anyway isn't offered while any download is timed, in any tab, or on paper" {
  first = open_on_tuesday([film()])
  second = open_tab("/")
  first.click(each("Time a download", "Try it anyway: Film"))
  expect offers(first) == 0 and offers(second) == 0
  second.click("Discard")
  expect first.is_visible("Try it anyway: Film")
  first.set_printing(true)
  expect on_stick_list(first) == ["Film"] and not first.is_visible("Try it anyway: Film")
}
