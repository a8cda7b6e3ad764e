import test_tabs { css }
import ../rules/diary { Diary }
import ../rules/samples { at, finished, lesson }
import ../visits {
  add_one_off, listed, on_stick_list, open_on_tuesday, open_school, open_with, weekday_mornings,
}

with test_tabs

// A slot of 5 minutes carries 20 MB, and has 5 × 0.5 / 630 drops. So the film's six slots go
// unbroken 97.6% of the time, and a second try covers nearly all of the rest.
test "a file's start, finish and odds are shown" {
  tab = open_school([lesson("Film", 120, at(3, "09:00"))])
  expect tab.texts(css(".when > *")) == ["Tomorrow", "08:00", "until 09:05"]
  expect tab.texts(css(".what > *")) == [
    "Film",
    "120 MB · starts over after a drop",
    "Film class · Thu, Mar 4, 09:00",
    "Should be here by 08:30 if nothing breaks.",
  ]
  expect tab.texts(css("figcaption > *")) == ["99% in time", "room for 1 retry"]
}

test "a file that resumes is spread over two mornings" {
  tab = open_school([lesson("Course", 600, at(3, "09:00"), can_resume: true)])
  expect tab.texts(css(".when > *"))
    == ["Tomorrow", "08:00", "until 10:00", "Wed, Mar 3", "08:00", "until 08:40"]
  expect tab.texts(css(".instruction")) == [
    "Pause it at 10:00, and resume at its next sitting.",
    "Should be here by 08:30 if nothing breaks.",
  ]
}

test "a file that starts over has its retry on another morning" {
  tab = open_school([lesson("Film", 400, at(3, "09:00"))])
  expect tab.texts(css(".sitting .badge")) == ["sitting 1 of 2", "sitting 2 of 2"]
  expect tab.texts(css(".instruction")) == [
    "Should be here by 09:40 if nothing breaks.",
    "A second chance, only needed if it hasn’t arrived.",
  ]
}

// Each hour has 0.5 drops in 90 minutes, so it goes unbroken 71.7% of the time, and at least one of
// the two does 91.96% of the time.
test "asking for a higher chance sends a borderline file to the stick" {
  attempts = [
    finished(at(-6, "08:00"), 60, 300),
    finished(at(-5, "08:00"), 60, 300),
  ]
  lessons = [lesson("Film", 240, at(3, "09:00"))]
  tab = open_with(Diary { attempts, lessons, power: weekday_mornings() })
  expect tab.is_visible("91% in time")
  expect tab.attribute(css(".arc"), "stroke-dasharray") == "91 100"
  tab.click("95%")
  expect tab.texts(css(".reason"))
    == ["The best times found give it a 91% chance, and you asked for 95%."]
}

test "a far lesson's file is only told that there's still time if a fortnight could carry it" {
  due = at(30, "09:00")
  tab = open_on_tuesday([
    lesson("Archive", 900_000, due, can_resume: true),
    lesson("Film", 600, due),
    lesson("Song", 100, due),
  ])

  expect listed(tab) == ["Song: Today 08:00 until 08:55"]
  expect on_stick_list(tab) == ["Film", "Archive"]
  add_one_off(tab, :cut, "2027-03-02", "00:00", "00:00", back_on: "2027-03-17")
  expect tab.is_visible("No room in the next two weeks, but there’s still time after that: Song.")
  expect listed(tab).is_empty() and on_stick_list(tab) == ["Film", "Archive"]
  expect tab.texts(css(".reason")) == [
    "It has to come in one go, and no sitting before the lesson is long enough.",
    "It’s too big to fetch before the lesson, even in up to 5 sittings.",
  ]
}

test "a new diary says where to begin" {
  tab = open_with(Diary {})
  tab.click("Log a first attempt")
  tab.click("Cancel")
  tab.click("Set the power hours")
  expect tab.is_visible("Add these hours")
}

test "a printed plan says which day its “Today” was" {
  tab = open_school([lesson("Film", 120, at(3, "09:00"))])
  tab.set_printing(true)
  expect tab.is_visible("Printed on Mon, Mar 1, 09:00. “Today” means that day.")
  tab.set_printing(false)
  expect not tab.is_visible("Printed on Mon, Mar 1, 09:00. “Today” means that day.")
}
