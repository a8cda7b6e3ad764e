import test_tabs { BrowserTab, css, open_tab, role }
import ../rules/diary { Diary }
import ../rules/samples { at, broken, finished, lesson }
import ../visits { open_with }

with test_tabs

// 90 MB of 100, in an hour and a half last Friday.
fn fill_in_a_break() -> BrowserTab {
  tab = open_with(Diary {})
  tab.click("Diary")
  tab.click("Log an attempt")
  tab.type("Name (optional)", " Atlas ")
  tab.type("Whole size in MB", "100")
  tab.type("Day", "2027-02-26")
  tab.type("Started at", "14:00")
  tab.type("Hours it ran", "1")
  tab.type("and minutes", "30")
  tab.click("Broke")
  tab.type("MB it had reached", "90")
  tab
}

test "a broken attempt is saved, listed and learned from" {
  tab = fill_in_a_break()
  tab.click("Save attempt")
  tab.reload()
  tab.click("Diary")
  expect tab.texts(css("tbody td"))[..6]
    == ["Atlas", "Fri, Feb 26, 14:00", "100 MB", "1 h 30 min", "60 MB/h", "Broke at 90%"]
  tab.click("Connection")
  expect tab.is_visible("Friday 15:00: 60 MB/h")
}

test "an attempt can be marked as one whose end nobody saw, and unmarked again" {
  mark = "Nobody saw it end, so its length is a guess"
  tab = fill_in_a_break()
  tab.click(mark)
  tab.click("Save attempt")
  tab.reload()
  tab.click("Diary")
  expect tab.texts(css("tbody td"))[3..6] == ["1 h 30 min (nobody saw it end)", "?", "Broke at 90%"]
  tab.click("Connection")
  expect tab.count(css(".square[data-shade]")) == 0
  tab.click("Drops")
  expect tab.count(css(".square[data-shade]")) == 1 and tab.is_visible("Friday 15:00: 95%")

  tab.click("Diary")
  tab.click("Correct the attempt of Fri, Feb 26, 14:00")
  expect tab.is_checked(mark)
  tab.click(mark)
  tab.click("Save attempt")
  expect tab.texts(css("tbody td"))[3..5] == ["1 h 30 min", "60 MB/h"]
}

test "with the storage full, an attempt isn't said to be in the diary until it is" {
  tab = fill_in_a_break()
  tab.set_storage_full(true)
  tab.click("Save attempt")
  expect tab.is_visible("Your changes couldn't be saved on this device.")
  expect not tab.screen().contains("It’s in the diary.")

  tab.set_storage_full(false)
  tab.click("Correct the attempt of Fri, Feb 26, 14:00")
  tab.click("Save attempt")
  expect tab.screen().contains("It’s in the diary.")
  tab.reload()
  tab.click("Diary")
  expect tab.texts(css("tbody td"))[0] == "Atlas"
}

test "a mistake is explained, and nothing is saved" {
  (field, typed, advice) = each(
    ("Whole size in MB", "0", "Give the file’s size"),
    ("Day", "1927-02-26", "Give the day"),
    ("Day", "2027-03-01", "in the future"),
    ("Hours it ran", "72", "to three days"),
    ("MB already there", "100", "less than the whole size"),
    ("MB already there", "95", "What it reached"),
    ("MB it had reached", "100.5", "What it reached"),
  )

  tab = fill_in_a_break()
  tab.type(field, typed)
  tab.click("Save attempt")
  expect tab.has_text(role(:alert), advice)
  tab.click("Cancel")
  expect tab.texts(css(".stats dd")) == ["0", "0", "0", "0 min"]
}

test "the totals follow a correction, a deletion and its undoing" {
  attempts = [
    finished(at(-7, "08:00"), 30, 90), broken(at(-6, "08:00"), 70, none),
    broken(at(-5, "08:00"), 5, 1),
  ]
  tab = open_with(Diary { attempts })
  tab.click("Diary")
  expect tab.texts(css(".stats dd")) == ["3", "1", "2", "1 h 15 min"]
  tab.click("Correct the attempt of Tue, Feb 23, 08:00")
  tab.click("Paused")
  tab.click("Save attempt")
  expect tab.texts(css("tbody .badge")) == ["Broke at 0%", "Paused", "Finished"]
  tab.click("Delete the attempt of Mon, Feb 22, 08:00")
  expect tab.texts(css(".stats dd")) == ["2", "0", "1", "5 min"]
  tab.click("Undo")
  expect tab.texts(css(".stats dd")) == ["3", "1", "1", "5 min"]
}

test "Undo can't carry one of the example's attempts into a real diary" {
  tab = open_tab("/")
  tab.click("Diary")
  tab.click(css("tbody tr:first-child button:last-child"))
  expect tab.is_visible("Undo")
  tab.click("Start our own diary")
  expect not tab.is_visible("Undo")
}

test "the date field itself holds back a half-typed year" {
  tab = fill_in_a_break()
  tab.type("Day", "0202-02-26")
  tab.click("Save attempt")
  expect tab.count(css("input[type=date]:invalid")) == 1 and tab.is_visible("Save attempt")
}

test "an old attempt that's matched with its file doesn't take a later one's progress" {
  later = Attempt { ..broken(at(-6, "08:00"), 60, 300), file_id: "Course" }
  lessons = [lesson("Course", 1000, at(3, "09:00"), can_resume: true)]
  tab = open_with(Diary { attempts: [broken(at(-7, "08:00"), 60, 360), later], lessons })
  tab.click("Diary")
  tab.click("Correct the attempt of Mon, Feb 22, 08:00")
  tab.type("Which file?", "Course (Course class)")
  tab.click("Save attempt")
  tab.click("Connection")
  expect tab.is_visible("Monday 08:00: 360 MB/h")
}
