import test_tabs { css, open_tab }
import ../rules/diary { Diary }
import ../rules/samples { at, broken, finished }
import ../visits { open_with }

with test_tabs

test "the totals follow a correction, a deletion and its undoing" {
  attempts = [
    finished(at(-7, "08:00"), 30, 90), broken(at(-6, "08:00"), 70, none),
    broken(at(-5, "08:00"), 5, 1),
  ]
  tab = open_with(Diary { attempts })
  tab.click("Diary")
  expect tab.texts(css(".stats dd")) == ["3", "1", "2", "1 h 15 min"]
  tab.click("Correct the attempt of Tue, Feb 23, 08:00")
  tab.click("Paused")
  tab.click("Save attempt")
  expect tab.texts(css("tbody .badge")) == ["Broke at 0%", "Paused", "Finished"]
  tab.click("Delete the attempt of Mon, Feb 22, 08:00")
  expect tab.texts(css(".stats dd")) == ["2", "0", "1", "5 min"]
  tab.click("Undo")
  expect tab.texts(css(".stats dd")) == ["3", "1", "1", "5 min"]
}

test "Undo can't carry one of the example's attempts into a real diary" {
  tab = open_tab("/")
  tab.click("Diary")
  tab.click(css("tbody tr:first-child button:last-child"))
  expect tab.is_visible("Undo")
  tab.click("Start our own diary")
  expect not tab.is_visible("Undo")
}
