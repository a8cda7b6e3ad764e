// The plan and the stopwatch, when somebody is only at the computer for some of the time.
import test_tabs { BrowserTab, css }
import ../rules/attempts { Attempt }
import ../rules/samples { at, broken, lesson, period }
import ../visits {
  add_one_off, add_our_hours, is_warning, listed, on_stick_list, open_on_tuesday, open_with,
  reopen_after, skip_to, time_course, usual_school,
}

with test_tabs

fn blames_our_hours(tab: BrowserTab) -> Bool {
  tab.texts(css(".reason")) == [
    "It would fit if somebody were always there to start it and restart it, but not in our hours.",
  ]
}

test "ten minutes a day are enough to start a file, if there's another day for its retry" {
  tab = open_on_tuesday([lesson("Song", 100, at(3, "09:00"))], our_hours: ["08:20-08:30"])
  expect listed(tab) == ["Song: Today 08:20 until 08:45", "Song: Tomorrow 08:20 until 08:45"]
  expect tab.texts(css(".instruction")) == [
    "Should be here by 08:45 if nothing breaks. Leave it running. Somebody is next there tomorrow at 08:20.",
    "A second chance, only needed if it hasn’t arrived. Leave it running. Somebody is next there on Thu, Mar 4 at 08:20.",
  ]
  expect tab.texts(css(".alone")) == List.filled(2, "It runs on alone from 08:30.")

  tab.click("Lessons")
  tab.click("Change Song class")
  tab.type("Day", "2027-03-03")
  tab.type("Starts at", "08:00")
  tab.click("Save lesson")
  tab.click("Plan")
  expect listed(tab).is_empty() and blames_our_hours(tab)
}

test "a sitting that's alone for a while is still paused if somebody is back for its end" {
  course = lesson("Course", 600, at(3, "09:00"), can_resume: true)
  tab = open_on_tuesday([course], our_hours: ["08:00-09:32", "09:40-10:00"])
  expect tab.texts(css(".instruction"))[0] == "Pause it at 10:00, and resume at its next sitting."
  expect tab.texts(css(".alone")) == ["It runs on alone from 09:32."]
}

// What the one row of a song that should be here by 08:25 says, below its lesson.
fn song_row(hours: [Str]) -> List<Text> {
  tab = open_on_tuesday([lesson("Song", 100, at(1, "11:30"))], our_hours: hours)
  expect listed(tab) == ["Song: Today 08:00 until 08:55"]
  tab.texts(css(".what > *"))[3..]
}

test "a file that should arrive before it's left alone has its arrival first" {
  expect song_row(["08:00-08:45"]) == [
    "Should be here by 08:25 if nothing breaks.",
    "Only if it’s still going: It runs on alone from 08:45. Leave it running. Somebody is next there tomorrow at 08:00.",
  ]
}

test "a row's arrival comes first if it's no later than the first minute alone" {
  (here, leaving) = ("Should be here by 08:25 if nothing breaks.", each("08:24", "08:25"))
  expect song_row(["08:00-{leaving}", "08:30-09:00"])
    == if leaving == "08:25" {
      [here, "Only if it’s still going: It runs on alone from 08:25."]
    } else {
      ["It runs on alone from 08:24.", here]
    }
}

test "hours with no whole five minutes from a mark start nothing" {
  tab = open_on_tuesday([lesson("Song", 100, at(3, "09:00"))], our_hours: ["08:21-08:29"])
  expect listed(tab).is_empty() and blames_our_hours(tab)
}

// The file takes 50 minutes. A drop at 08:10 stands still until 09:00, and one at 08:55 until
// 09:05.
test "a sitting lasts long enough for a retry after the wait, or its file is for the stick" {
  (can_resume, end) = each((true, "09:50"), (false, "09:55"))
  course = lesson("Course", 200, at(2, "08:00"), can_resume: can_resume)
  if each(true, false) {
    tab = open_on_tuesday([course], our_hours: ["08:00-08:15", "09:00-09:15"])
    expect listed(tab) == ["Course: Today 08:10 until {end}"]
  } else {
    tab = open_on_tuesday([course], our_hours: ["08:00-08:15", "09:30-09:45"])
    expect listed(tab).is_empty() and blames_our_hours(tab)
  }
}

fn open_after_a_break(hours: Str) -> BrowserTab {
  yesterday = Attempt { ..broken(at(0, "08:00"), 10, 0), size: 400_000, file_id: "Course" }
  course = lesson("Course", 400, at(2, "08:00"), can_resume: true)
  open_on_tuesday([course], our_hours: [hours], logged: [yesterday])
}

test "a last try's chance allows for having nobody to restart it, and the summary mentions it" {
  tab = open_after_a_break("08:00-08:15")
  expect listed(tab) == ["Course: Today 08:00 until 09:40"] and blames_our_hours(tab)
  expect tab.texts(css("figcaption > *")) == ["92% in time", "no room for a retry"]
  expect tab.texts(css(".summary")) == ["1 last try to make, and 1 to bring on a memory stick."]
}

test "with somebody there throughout, a file that broke is planned in full, not as a last try" {
  tab = open_after_a_break("08:00-10:00")
  expect tab.is_visible("99% in time") and on_stick_list(tab).is_empty()
}

test "a far file is for the stick if our weekly hours rule it out, but not if an absence does" {
  is_weekend = each(true, false)
  var diary = usual_school([lesson("Song", 100, at(30, "09:00"))])
  diary.presence.periods.push(
    period(if is_weekend { [5] } else { [0, 1, 2, 3, 4] }, "08:00", "12:00")
  )
  skip_to(at(1, "08:00"))
  tab = open_with(diary)
  if not is_weekend {
    add_one_off(tab, :absence, "2027-03-02", "00:00", "00:00", back_on: "2027-03-17")
  }

  expect listed(tab).is_empty() and blames_our_hours(tab) == is_weekend
  expect tab.has_text(css("main"), "there’s still time after that: Song.") == not is_weekend
}

// The first absence leaves Course exactly its 600 MB.
test "a kept sitting is shown and counted from when somebody can start it, and isn't given away" {
  (back_at, shown, flagged) = each(
    ("08:10", "Course: Tomorrow 08:10 until 08:40", "Film"),
    ("08:11", "Course: Tomorrow 08:15 until 08:40", "Course Film"),
    ("08:36", "", "Course Film"),
  )

  tab = time_course()
  add_one_off(tab, :absence, "2027-03-03", "08:00", back_at)
  expect listed(tab).join("") == shown and on_stick_list(tab).join(" ") == flagged
  expect is_warning(tab) == flagged.contains("Course")
}

test "a kept sitting doesn't count if somebody is only there while the power is cut" {
  tab = time_course()
  add_our_hours(tab, "08:00", "08:10")
  expect not is_warning(tab)
  add_one_off(tab, :cut, "2027-03-03", "08:00", "08:10")
  expect is_warning(tab)
}

const leave_it = "Leave it running. Somebody is next there tomorrow at 08:00."

fn course_with_one_hour() -> BrowserTab {
  open_on_tuesday([lesson("Course", 600, at(3, "09:00"), can_resume: true)], our_hours: [
    "08:00-09:00",
  ])
}

test "a file that's left running keeps as much of its next sitting as somebody can start" {
  tab = course_with_one_hour()
  expect listed(tab) == ["Course: Today 08:00 until 10:00", "Course: Tomorrow 08:00 until 09:40"]
  expect tab.texts(css(".instruction"))[0] == leave_it
  tab.click("Time it: Course")
  expect tab.texts(css(".running strong")) == [leave_it]
  expect tab.is_visible("The plan keeps the line free until 10:00.")

  add_one_off(tab, :absence, "2027-03-03", "08:00", "08:30")
  expect listed(tab) == ["Course: Tomorrow 08:30 until 09:40"] and on_stick_list(tab).is_empty()
  expect tab.texts(css(".running strong")) == [leave_it.replace("08:00", "08:30")]
  add_one_off(tab, :absence, "2027-03-03", "08:30", "12:00")
  expect listed(tab).is_empty() and is_warning(tab) and on_stick_list(tab) == ["Course"]
}

test "the stopwatch says to pause or to leave it running by the hours as they are now" {
  tab = course_with_one_hour()
  tab.click("Time it: Course")
  add_our_hours(tab, "09:55", "10:00")
  expect tab.texts(css(".running strong")) == ["Pause it at 10:00, and resume at its next sitting."]
  add_one_off(tab, :absence, "2027-03-02", "09:59", "10:00")
  expect tab.texts(css(".running strong")) == [leave_it]
}

test "once somebody is due back, the stopwatch says when that was, and dates it on paper" {
  tuesday = course_with_one_hour()
  tuesday.click("Time it: Course")
  tab = reopen_after(tuesday, 24h)
  expect tab.texts(css(".running strong"))
    == ["It was left running, and somebody was due back today at 08:00."]
  tab.click("Lessons")
  tab.set_printing(true)
  expect tab.is_visible("Printed on Wed, Mar 3, 08:00. “Today” means that day.")
}

test "a sitting that's been cut too short is left running if nobody is there to stop it" {
  tab = open_on_tuesday([lesson("Film", 400, at(3, "09:00"))])
  tab.click("Time it: Film")
  add_our_hours(tab, "08:15", "09:00")
  expect listed(tab) == ["Film: Tomorrow 08:15 until 09:40"]
  expect tab.texts(css(".instruction")) == [
    "Leave it running. Somebody is next there on Thu, Mar 4 at 08:15. The time that it has left may not be enough to finish it.",
  ]
}

test "with nobody due to be there, Time it still works, and holds the sitting's length" {
  tab = open_on_tuesday([lesson("Song", 100, at(3, "09:00"))], our_hours: ["09:00-12:00"])
  tab.click("Time it: Song")
  expect tab.is_visible("The plan keeps the line free until 08:55.")
  expect listed(tab) == ["Song: Today 09:00 until 09:55"] and not is_warning(tab)
}
