import test_tabs { BrowserTab, css }
import ../rules/samples { at }
import ../visits { lesson, listed, on_stick_list, open_on_tuesday, wait_minutes }

with test_tabs

fn open_song() -> BrowserTab { open_on_tuesday([lesson("Song", 60, at(3, "09:00"))]) }

fn type_over_song(tab: BrowserTab, name: Str, megabytes: Str) {
  tab.click("Lessons")
  tab.click("Change Song class")
  tab.type("File 1", name)
  tab.type("Size in MB of file 1", megabytes)
}

test "a downloaded file is replaced by a new name and size together, and its attempt stays" {
  (name, megabytes, badge, sticks) = each(
    ("Film", "900", "Bring on a stick", "Film"),
    ("Film", "60", "Downloaded", ""),
    ("Song", "900", "Downloaded", ""),
  )

  tab = open_song()
  tab.click("Time it: Song")
  wait_minutes(12)
  tab.click("It finished")
  tab.click("Save attempt")
  wait_minutes(48)
  type_over_song(tab, name, megabytes)
  tab.type("Day", "2027-03-11")
  tab.click("Save lesson")
  expect tab.texts(css(".badge")) == [badge]
  tab.click("Plan")
  expect on_stick_list(tab).join("") == sticks
  tab.click("Diary")
  expect tab.texts(css("tbody td"))[..4] == ["Song", "Tue, Mar 2, 08:00", "60 MB", "12 min"]
}

test "a file that replaces one on a stick is planned" {
  tab = open_song()
  tab.click("Lessons")
  tab.click("Got it on a stick: Song")
  type_over_song(tab, "Map", "100")
  tab.click("Save lesson")
  tab.click("Plan")
  expect listed(tab) == ["Map: Today 08:00 until 08:55"]
}
