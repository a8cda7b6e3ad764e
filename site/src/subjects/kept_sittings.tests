// The later sittings that a file keeps while it's on the stopwatch.
import test_tabs { css }
import ../rules/diary { Diary }
import ../rules/samples { at, finished, lesson }
import ../visits {
  add_one_off, bars, course_and_film, fill_in_attempt_at, listed, on_stick_list, open_on_tuesday,
  open_school, open_with, reopen_after, skip_to, time_course, wait_minutes, weekday_mornings,
}

with test_tabs

test "a running file keeps its later sitting, and the stick list stays as it was" {
  tab = time_course()
  if each(false, true) { tab.reload() }
  expect listed(tab) == ["Course: Tomorrow 08:00 until 08:40"] and on_stick_list(tab) == ["Film"]
  expect tab.is_visible("sitting 2 of 2")
  expect tab.is_visible("Should be here by 08:30 if nothing breaks.")
  expect bars(tab, "Course, 08:00–08:40") == 1
  expect tab.is_visible("It would fit by itself, but other files need the same hours.")

  wait_minutes(120)
  tab.click("We paused it")
  tab.type("MB it had reached", "480")
  tab.click("Save attempt")
  expect listed(tab) == ["Course: Tomorrow 08:00 until 08:40"] and on_stick_list(tab) == ["Film"]
  expect tab.is_visible("Time it: Course")
}

test "pressing Time it five minutes before the power goes keeps tomorrow's sitting" {
  skip_to(at(0, "11:55"))
  tab = open_school(course_and_film())
  planned: List<Text> = [
    "Course: Tomorrow 08:00 until 10:00",
    "Course: Wed, Mar 3 08:00 until 08:40",
  ]
  expect listed(tab) == planned and on_stick_list(tab) == ["Film"]
  tab.click("Time it: Course")
  if each(false, true) { tab.reload() }
  expect listed(tab) == planned and on_stick_list(tab) == ["Film"]
}

test "pressing Time it before the power comes on keeps what's left of the first sitting" {
  skip_to(at(1, "07:50"))
  tab = open_school(course_and_film())
  tab.click("Time it: Course")
  expect listed(tab) == ["Course: Today 08:05 until 10:00", "Course: Tomorrow 08:00 until 08:40"]
  expect on_stick_list(tab) == ["Film"]
}

test "a second chance is kept until its file has arrived" {
  tab = open_on_tuesday([lesson("Film", 400, at(3, "09:00")), lesson("Map", 100, at(3, "10:00"))])
  expect listed(tab) == ["Film: Today 08:00 until 10:00", "Film: Tomorrow 08:00 until 09:40"]
  tab.click("Time it: Film")
  expect listed(tab) == ["Film: Tomorrow 08:00 until 09:40"] and on_stick_list(tab) == ["Map"]
  expect tab.is_visible("A second chance, only needed if it hasn’t arrived.")

  wait_minutes(100)
  tab.click("It finished")
  tab.click("Save attempt")
  expect listed(tab) == ["Map: Tomorrow 08:00 until 08:55"]
  expect tab.is_visible("Nothing needs a trip to town.")
}

// After the shortest cut Film would fit, but only until Course's attempt was saved. That cut leaves
// Course exactly its 600 MB.
test "a kept sitting that a new cut rules out isn't shown, and isn't given away" {
  tab = time_course()
  (back_at, flagged) = each(("12:00", "Course Film"), ("08:15", "Course Film"), ("08:10", "Film"))
  add_one_off(tab, :cut, "2027-03-03", "08:00", back_at)
  expect listed(tab).is_empty() and on_stick_list(tab).join(" ") == flagged
}

test "a kept sitting that would end after its lesson starts isn't shown" {
  (clock, expected) = each(
    ("08:40", "Course: Tomorrow 08:00 until 08:40"),
    ("08:12", "Film: Tomorrow 08:15 until 10:00"),
    ("07:00", "Film: Tomorrow 08:00 until 09:45"),
  )

  tab = time_course()
  tab.click("Lessons")
  tab.click("Change Course class")
  tab.type("Day", "2027-03-03")
  tab.type("Starts at", clock)
  tab.click("Save lesson")
  tab.click("Plan")
  expect listed(tab) == [expected]
}

test "kept sittings are freed if the file is deleted or arrives on a stick" {
  (free, take_back) =
    each(("Delete Course class", "Undo"), ("Got it on a stick: Course", "Still need it: Course"))
  tab = time_course()
  tab.click("Lessons")
  tab.click(free)
  tab.click("Plan")
  expect listed(tab) == ["Film: Tomorrow 08:00 until 09:45"]
  tab.click("Lessons")
  tab.click(take_back)
  tab.click("Plan")
  expect listed(tab) == ["Course: Tomorrow 08:00 until 08:40"]
}

test "a file that's logged as finished while it's timed frees its kept sitting, not its held time" {
  tab = time_course()
  wait_minutes(60)
  fill_in_attempt_at(tab, "Course", 60)
  tab.click("Save attempt")
  expect tab.is_visible("The plan keeps the line free until 10:00.")
  expect not tab.has_text(css("main"), "Pause it")
  expect listed(tab) == ["Film: Tomorrow 08:00 until 09:45"] and on_stick_list(tab).is_empty()
  tab.click("Lessons")
  expect tab.texts(css(".badge")) == ["Downloaded", "Start Wed, Mar 3, 08:00"]
}

test "a kept sitting gives way to the quarter of an hour if the stopwatch runs on into it" {
  tab = reopen_after(time_course(), 24h)
  expect listed(tab) == ["Course: Today 08:15 until 08:40"]
  expect tab.is_visible(
    "Stop it at 08:40. The time that it has left may not be enough to finish it."
  )
}

// Each of three mornings has one known hour, and the film needs all three to reach 95%.
test "a file that starts over isn't told to pause in a sitting that's been cut short" {
  attempts = [-6, -5, -4].map(day => finished(at(day, "08:00"), 60, 300))
  lessons = [lesson("Film", 240, at(4, "09:00"))]
  monday = open_with(Diary { attempts, lessons, power: weekday_mornings(), caution: :strict })
  monday.click("Time it: Film")
  tab = reopen_after(monday, 47h)
  expect listed(tab) == ["Film: Today 08:15 until 09:00", "Film: Tomorrow 08:00 until 09:00"]
  expect tab.texts(css(".instruction")) == [
    "Stop it at 09:00. The time that it has left may not be enough to finish it.",
    "Should be here by 09:00 if nothing breaks.",
  ]
}

// What's left of it carries 340 MB.
test "a second chance that's been cut too short isn't offered as one" {
  tuesday = open_on_tuesday([lesson("Film", 400, at(3, "09:00"))])
  tuesday.click("Time it: Film")
  tab = reopen_after(tuesday, 24h)
  expect listed(tab) == ["Film: Today 08:15 until 09:40"]
  expect tab.texts(css(".instruction"))
    == ["Stop it at 09:40. The time that it has left may not be enough to finish it."]
}
