import test_tabs { BrowserTab, css }
import ../rules/attempts { Attempt }
import ../rules/diary { Diary }
import ../rules/samples { at, broken, finished, lesson, period }
import ../visits {
  add_one_off, listed, on_stick_list, open_on_tuesday, open_school, open_with, skip_to,
  usual_school, weekday_mornings,
}

with test_tabs

// A slot of 5 minutes carries 20 MB, and has 5 × 0.5 / 630 drops. So the film's six slots go
// unbroken 97.6% of the time, and a second try covers nearly all of the rest.
test "a file's start, finish and odds are shown" {
  tab = open_school([lesson("Film", 120, at(3, "09:00"))])
  expect tab.texts(css(".when > *")) == ["Tomorrow", "08:00", "until 09:05"]
  expect tab.texts(css(".what > *")) == [
    "Film",
    "120 MB · starts over after a drop",
    "Film class · Thu, Mar 4, 09:00",
    "Should be here by 08:30 if nothing breaks.",
  ]
  expect tab.texts(css("figcaption > *")) == ["99% in time", "room for 1 retry"]
}

test "a file that resumes is spread over two mornings" {
  tab = open_school([lesson("Course", 600, at(3, "09:00"), can_resume: true)])
  expect tab.texts(css(".when > *"))
    == ["Tomorrow", "08:00", "until 10:00", "Wed, Mar 3", "08:00", "until 08:40"]
  expect tab.texts(css(".instruction")) == [
    "Pause it at 10:00, and resume at its next sitting.",
    "Should be here by 08:30 if nothing breaks.",
  ]
}

test "a file that starts over has its retry on another morning" {
  tab = open_school([lesson("Film", 400, at(3, "09:00"))])
  expect tab.texts(css(".sitting .badge")) == ["sitting 1 of 2", "sitting 2 of 2"]
  expect tab.texts(css(".instruction")) == [
    "Should be here by 09:40 if nothing breaks.",
    "A second chance, only needed if it hasn’t arrived.",
  ]
}

test "the stick's list has reasons and a total, and can be copied and ticked off" {
  tab = open_school([lesson("Film", 1200, at(3, "09:00")), lesson("Map", 30, at(0, "11:00"))])
  expect tab.texts(css(".summary")) == ["Nothing to download, and 2 to bring on a memory stick."]
  expect tab.texts(css(".reason")) == [
    "No free hour before the lesson has both power and a known speed.",
    "It has to come in one go, and no sitting before the lesson is long enough.",
  ]
  expect tab.is_visible("1.23 GB in all")
  tab.click("Got it on a stick: Map")
  tab.click("Copy the list")
  expect tab.copied() == "Bring on a memory stick:\n- Film (1.2 GB), by Thu, Mar 4, 09:00"
}

// Each hour has 0.5 drops in 90 minutes, so it goes unbroken 71.7% of the time, and at least one of
// the two does 91.96% of the time.
test "asking for a higher chance sends a borderline file to the stick" {
  attempts = [
    finished(at(-6, "08:00"), 60, 300),
    finished(at(-5, "08:00"), 60, 300),
  ]
  lessons = [lesson("Film", 240, at(3, "09:00"))]
  tab = open_with(Diary { attempts, lessons, power: weekday_mornings() })
  expect tab.is_visible("91% in time")
  expect tab.attribute(css(".arc"), "stroke-dasharray") == "91 100"
  tab.click("95%")
  expect tab.texts(css(".reason"))
    == ["The best times found give it a 91% chance, and you asked for 95%."]
}

test "a far lesson's file is only told that there's still time if a fortnight could carry it" {
  due = at(30, "09:00")
  tab = open_on_tuesday([
    lesson("Archive", 900_000, due, can_resume: true),
    lesson("Film", 600, due),
    lesson("Song", 100, due),
  ])

  expect listed(tab) == ["Song: Today 08:00 until 08:55"]
  expect on_stick_list(tab) == ["Film", "Archive"]
  add_one_off(tab, :cut, "2027-03-02", "00:00", "00:00", back_on: "2027-03-17")
  expect tab.is_visible("No room in the next two weeks, but there’s still time after that: Song.")
  expect listed(tab).is_empty() and on_stick_list(tab) == ["Film", "Archive"]
  expect tab.texts(css(".reason")) == [
    "It has to come in one go, and no sitting before the lesson is long enough.",
    "It’s too big to fetch before the lesson, even in up to 5 sittings.",
  ]
}

// Wednesday's two hours carry 480 MB.
test "a broken file that resumes has a last try only if the time that's left could finish it" {
  skip_to(at(1, "10:00"))
  tab = open_school([lesson("Course", 600, at(3, "09:00"), can_resume: true)])
  tab.click("Log an attempt")
  tab.type("Which file?", "Course (Course class)")
  tab.type("Started at", "08:00")
  tab.type("Hours it ran", "2")
  tab.click("Broke")
  tab.type("MB it had reached", "140")
  tab.click("Save attempt")
  expect listed(tab) == ["Course: Tomorrow 08:00 until 09:55"] and on_stick_list(tab) == ["Course"]
  expect tab.texts(css(".instruction")) == ["Should be here by 09:55 if nothing breaks."]

  tab.click("Diary")
  tab.click("Correct the attempt of Tue, Mar 2, 08:00")
  tab.type("MB it had reached", "100")
  tab.click("Save attempt")
  tab.click("Plan")
  expect listed(tab).is_empty() and on_stick_list(tab) == ["Course"]
}

fn blames_our_hours(tab: BrowserTab) -> Bool {
  tab.texts(css(".reason")) == [
    "It would fit if somebody were always there to start it and restart it, but not in our hours.",
  ]
}

test "ten minutes a day are enough to start a file, if there's another day for its retry" {
  tab = open_on_tuesday([lesson("Song", 100, at(3, "09:00"))], our_hours: ["08:20-08:30"])
  expect listed(tab) == ["Song: Today 08:20 until 08:45", "Song: Tomorrow 08:20 until 08:45"]
  expect tab.texts(css(".instruction")) == [
    "Should be here by 08:45 if nothing breaks. Leave it running. Somebody is next there tomorrow at 08:20.",
    "A second chance, only needed if it hasn’t arrived. Leave it running. Somebody is next there on Thu, Mar 4 at 08:20.",
  ]
  expect tab.texts(css(".alone")) == List.filled(2, "It runs on alone from 08:30.")

  tab.click("Lessons")
  tab.click("Change Song class")
  tab.type("Day", "2027-03-03")
  tab.type("Starts at", "08:00")
  tab.click("Save lesson")
  tab.click("Plan")
  expect listed(tab).is_empty() and blames_our_hours(tab)
}

test "a sitting that's alone for a while is still paused if somebody is back for its end" {
  course = lesson("Course", 600, at(3, "09:00"), can_resume: true)
  tab = open_on_tuesday([course], our_hours: ["08:00-09:32", "09:40-10:00"])
  expect tab.texts(css(".instruction"))[0] == "Pause it at 10:00, and resume at its next sitting."
  expect tab.texts(css(".alone")) == ["It runs on alone from 09:32."]
}

// What the one row of a song that should be here by 08:25 says, below its lesson.
fn song_row(hours: [Str]) -> List<Text> {
  tab = open_on_tuesday([lesson("Song", 100, at(1, "11:30"))], our_hours: hours)
  expect listed(tab) == ["Song: Today 08:00 until 08:55"]
  tab.texts(css(".what > *"))[3..]
}

test "a file that should arrive before it's left alone has its arrival first" {
  expect song_row(["08:00-08:45"]) == [
    "Should be here by 08:25 if nothing breaks.",
    "Only if it’s still going: It runs on alone from 08:45. Leave it running. Somebody is next there tomorrow at 08:00.",
  ]
}

test "the arrival comes first if it's no later than the first minute alone" {
  (here, leaving) = ("Should be here by 08:25 if nothing breaks.", each("08:24", "08:25"))
  expect song_row(["08:00-{leaving}", "08:30-09:00"])
    == if leaving == "08:25" {
      [here, "Only if it’s still going: It runs on alone from 08:25."]
    } else {
      ["It runs on alone from 08:24.", here]
    }
}

test "hours with no whole five minutes from a mark start nothing" {
  tab = open_on_tuesday([lesson("Song", 100, at(3, "09:00"))], our_hours: ["08:21-08:29"])
  expect listed(tab).is_empty() and blames_our_hours(tab)
}

// The file takes 50 minutes. A drop at 08:10 stands still until 09:00, and one at 08:55 until
// 09:05.
test "a sitting lasts long enough for a retry after the wait, or its file is for the stick" {
  (can_resume, end) = each((true, "09:50"), (false, "09:55"))
  course = lesson("Course", 200, at(2, "08:00"), can_resume: can_resume)
  if each(true, false) {
    tab = open_on_tuesday([course], our_hours: ["08:00-08:15", "09:00-09:15"])
    expect listed(tab) == ["Course: Today 08:10 until {end}"]
  } else {
    tab = open_on_tuesday([course], our_hours: ["08:00-08:15", "09:30-09:45"])
    expect listed(tab).is_empty() and blames_our_hours(tab)
  }
}

fn open_after_a_break(hours: Str) -> BrowserTab {
  yesterday = Attempt { ..broken(at(0, "08:00"), 10, 0), size: 400_000, file_id: "Course" }
  course = lesson("Course", 400, at(2, "08:00"), can_resume: true)
  open_on_tuesday([course], our_hours: [hours], logged: [yesterday])
}

test "a last try's chance allows for having nobody to restart it, and the summary mentions it" {
  tab = open_after_a_break("08:00-08:15")
  expect listed(tab) == ["Course: Today 08:00 until 09:40"] and blames_our_hours(tab)
  expect tab.texts(css("figcaption > *")) == ["92% in time", "no room for a retry"]
  expect tab.texts(css(".summary")) == ["1 last try to make, and 1 to bring on a memory stick."]
}

test "with somebody there throughout, the same file is planned in full" {
  tab = open_after_a_break("08:00-10:00")
  expect tab.is_visible("99% in time") and on_stick_list(tab).is_empty()
}

test "a far file is for the stick if our weekly hours rule it out, but not if an absence does" {
  is_weekend = each(true, false)
  var diary = usual_school([lesson("Song", 100, at(30, "09:00"))])
  diary.presence.periods.push(
    period(if is_weekend { [5] } else { [0, 1, 2, 3, 4] }, "08:00", "12:00")
  )
  skip_to(at(1, "08:00"))
  tab = open_with(diary)
  if not is_weekend {
    add_one_off(tab, :absence, "2027-03-02", "00:00", "00:00", back_on: "2027-03-17")
  }

  expect listed(tab).is_empty() and blames_our_hours(tab) == is_weekend
  expect tab.has_text(css("main"), "there’s still time after that: Song.") == not is_weekend
}

test "a new diary says where to begin" {
  tab = open_with(Diary {})
  tab.click("Log a first attempt")
  tab.click("Cancel")
  tab.click("Set the power hours")
  expect tab.is_visible("Add these hours")
}

test "a printed plan says which day its “Today” was" {
  tab = open_school([lesson("Film", 120, at(3, "09:00"))])
  tab.set_printing(true)
  expect tab.is_visible("Printed on Mon, Mar 1, 09:00. “Today” means that day.")
  tab.set_printing(false)
  expect not tab.is_visible("Printed on Mon, Mar 1, 09:00. “Today” means that day.")
}
