import test_tabs { BrowserTab, css, role }
import ../rules/samples { at }
import ../visits { open_school, skip_to }

with test_tabs

fn squares_show(tab: BrowserTab, labels: [Str]) -> Bool {
  tab.click("Connection")
  labels.all(label => tab.is_visible(label))
}

test "what can't be read outlasts a choice of outcome, and stops the save until it's corrected" {
  (field, typed, corrected) = each(("Hours it ran", "1h", "1"), ("MB already there", "1 GB", "0"))
  outcome = each("Broke", "Paused", "Finished")
  skip_to(at(3, "11:00"))
  tab = open_school([])
  tab.click("Log an attempt")
  tab.type("Whole size in MB", "600")
  tab.type("Started at", "08:00")
  tab.type("Hours it ran", "1")
  tab.type("and minutes", "30")
  if outcome == "Finished" { tab.click("Broke") }
  tab.type(field, typed)
  tab.click(outcome)
  if outcome != "Finished" { tab.type("MB it had reached", "450") }
  expect tab.value(field) == typed
  tab.click("Save attempt")
  expect tab.has_text(role(:alert), "“{typed}” can’t be read")

  tab.type(field, corrected)
  tab.click("Save attempt")
  speed = if outcome == "Finished" { 400 } else { 300 }
  expect squares_show(tab, ["Thursday 08:00: {speed} MB/h", "Thursday 09:00: {speed} MB/h"])
}
