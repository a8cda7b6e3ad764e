import test_tabs { BrowserTab, css, wait }
import ./rules/samples { at }
import ./visits { lesson, listed, open_on_tuesday, open_school, wait_minutes }

with test_tabs

test "a timed download that breaks is resumed from where it got to" {
  tab = open_school([lesson("Course", 400, at(3, "09:00"), can_resume: true)])
  tab.click("Time it: Course")
  expect tab.is_visible("The plan keeps the line free until 10:50.")
    and tab.count(css(".sitting")) == 0
  wait(65m + 20s)
  tab.reload()
  expect tab.is_visible("Started at 09:00, 1 h 5 min ago.")
  tab.click("It broke")
  tab.type("MB it had reached", "160")
  tab.click("Save attempt")
  expect tab.is_visible("400 MB · can resume · 160 MB already here")
  expect tab.texts(css(".when > *")) == ["Tomorrow", "08:00", "until 09:10"]

  tab.click("Time it: Course")
  wait(30m + 20s)
  tab.click("It finished")
  tab.click("Save attempt")
  expect tab.is_visible("No coming lesson is waiting for a file.")
  tab.click("Diary")
  expect tab.texts(css("tbody td"))[..6]
    == ["Course", "Mon, Mar 1, 10:05", "400 MB", "30 min", "480 MB/h", "Finished"]
}

test "the stopwatch runs on if its form is canceled, and logs nothing if it's discarded" {
  tab = open_school([])
  tab.click("Time a download")
  tab.click("It finished")
  tab.click("Cancel")
  expect tab.is_visible("A download is running") and not tab.is_visible("Time a download")
  tab.click("Discard")
  tab.click("Diary")
  expect tab.texts(css(".stats dd"))[0] == "20" and tab.is_visible("Time a download")
}

test "a download can be matched with its lesson's file afterward" {
  tab = open_school([lesson("Map", 12, at(3, "09:00"))])
  tab.click("Time a download")
  tab.click("It finished")
  tab.type("Which file?", "Map (Map class)")
  expect tab.value("Whole size in MB").to_float() == 12.0
  tab.click("Save attempt")
  tab.click("Lessons")
  expect tab.texts(css(".badge")) == ["Downloaded"]
}

test "the line isn't held past the end of the power" {
  tab = open_school([lesson("Course", 400, at(3, "09:00"), can_resume: true)])
  wait(2h + 20s)
  tab.click("Time it: Course")
  expect tab.is_visible("The plan keeps the line free until 12:00.")
}

fn two_small_files() -> BrowserTab {
  open_on_tuesday([lesson("A", 60, at(1, "11:00")), lesson("B", 60, at(1, "11:30"))])
}

test "a download with no time held puts the plan off by a quarter of an hour" {
  tab = two_small_files()
  tab.click("Time a download")
  expect listed(tab) == ["A: Today 08:15 until 08:50", "B: Today 08:50 until 09:25"]
  tab.click("Discard")
  expect listed(tab) == ["A: Today 08:00 until 08:35", "B: Today 08:35 until 09:10"]
}

test "a download that outruns its held time puts the plan off by a quarter of an hour" {
  tab = two_small_files()
  tab.click("Time it: A")
  wait_minutes(30)
  expect listed(tab) == ["B: Today 08:35 until 09:10"]
  wait_minutes(5)
  expect listed(tab) == ["B: Today 08:50 until 09:25"]
  wait_minutes(15)
  expect listed(tab) == ["B: Today 09:05 until 09:40"]
}
