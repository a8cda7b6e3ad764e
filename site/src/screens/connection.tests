import test_tabs { BrowserTab, css }
import ../rules/diary { Diary }
import ../rules/samples { at, broken, finished }
import ../visits { open_with, skip_to, weekday_mornings }

with test_tabs

// Monday at 08:00 has 135 MB in 90 minutes, and one drop.
fn open_connection() -> BrowserTab {
  attempts = [
    finished(at(-7, "08:00"), 30, 90),
    broken(at(-14, "08:00"), 60, 45),
    broken(at(-6, "10:00"), 30, none),
    finished(at(-2, "20:00"), 60, 900),
  ]

  tab = open_with(Diary { attempts, power: weekday_mornings() })
  tab.click("Connection")
  tab
}

test "only the hours that were timed have a speed" {
  tab = open_connection()
  expect tab.texts(css(".square[data-shade]")) == ["90", "900"]
  expect tab.attribute("Monday 08:00: 90 MB/h", "data-shade") == "0"
  expect tab.attribute("Saturday 20:00: 900 MB/h", "data-shade") == "4"
  expect tab.texts(css(".square.unknown")) == List.filled(19, "?")
  expect tab.texts(css(".row-label")) is ["08:00", "09:00", .., "19:00", "20:00"]
  expect tab.texts(css(".highlights dd")) == ["Monday 08:00", "Tuesday 10:00", "2 of 20"]
}

// The rates are 1.5 drops in 120 minutes, 1.5 in 30, and 0.5 in 90.
test "every hour that was tried has a chance of a drop" {
  tab = open_connection()
  tab.click("Drops")
  expect tab.texts(css(".square[data-shade]")) == ["53%", "95%", "28%"]
}

test "an hour explains its evidence, or its lack of any" {
  tab = open_connection()
  expect tab.texts(css(".hour-detail dd")) == ["90 MB/h", "72 MB/h", "53%"]
  expect tab.is_visible("2 attempts spent 1 h 30 min in this hour, with 1 drop.")
  tab.click("Monday 09:00: Unknown")
  expect tab.has_text(css(".hour-detail"), "Nobody has tried this hour.")
  tab.click("Tuesday 10:00: Unknown")
  expect tab.texts(css(".hour-detail dd")) == ["Unknown", "0 MB/h", "95%"]
}

test "a break that nobody watched is a drop in its last hour, and says nothing of the others" {
  skip_to(at(1, "12:00"))
  attempts = [finished(at(-6, "08:00"), 30, 150)]
  tab = open_with(Diary { attempts, power: weekday_mornings() })
  tab.click("Connection")
  tab.click("Drops")
  expect tab.is_visible("Tuesday 08:00: 39%")

  tab.click("Log an attempt")
  tab.type("Whole size in MB", "900")
  tab.type("Started at", "08:00")
  tab.type("Hours it ran", "3")
  tab.click("Broke")
  tab.click("Save attempt")
  expect tab.is_visible("Tuesday 08:00: 39%") and tab.is_visible("Tuesday 09:00: Unknown")
  tab.click("Tuesday 10:00: 95%")
  expect tab.texts(css(".hour-detail dd")) == ["Unknown", "0 MB/h", "95%"]
  expect tab.is_visible("1 attempt was found broken in this hour.")
}
