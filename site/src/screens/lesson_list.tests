import test_tabs { css, wait }
import ../visits { fill_in_a_lesson }

with test_tabs

test "a file moves from the stick to the plan once it's known to resume" {
  tab = fill_in_a_lesson()
  tab.click("Save lesson")
  expect tab.texts(css("article small, article .badge"))
    == ["300 MB · starts over after a drop", "Bring on a stick"]
  tab.click("Change Rivers")
  tab.click("File 1 can resume after a drop")
  tab.click("Save lesson")
  expect tab.texts(css("article small, article .badge"))
    == ["300 MB · can resume", "Start Tue, Mar 2, 08:00"]
  tab.click("Got it on a stick: Map")
  expect tab.texts(css(".badge")) == ["Here on a stick"]
  tab.click("Still need it: Map")
  tab.click("Delete Rivers")
  expect tab.is_visible("No lessons are coming up.")
  tab.click("Undo")
  expect tab.texts(css(".badge")) == ["Start Tue, Mar 2, 08:00"]
}

test "a lesson joins the past ones when its time comes" {
  tab = fill_in_a_lesson()
  tab.type("Day", "2027-03-01")
  tab.click("Save lesson")
  wait(61m)
  tab.click("1 past lesson")
  expect tab.texts(css(".badge")) == ["Never arrived"]
}
