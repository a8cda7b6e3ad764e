import test_tabs { BrowserTab, css, role }
import ../rules/samples { at }
import ../visits {
  lesson, listed, on_stick_list, open_on_tuesday, open_school, skip_to, wait_minutes,
}

with test_tabs

fn squares_show(tab: BrowserTab, labels: [Str]) -> Bool {
  tab.click("Connection")
  labels.all(label => tab.is_visible(label))
}

test "what can't be read outlasts a choice of outcome, and stops the save until it's corrected" {
  (field, typed, corrected) = each(("Hours it ran", "1h", "1"), ("MB already there", "1 GB", "0"))
  outcome = each("Broke", "Paused", "Finished")
  skip_to(at(3, "11:00"))
  tab = open_school([])
  tab.click("Log an attempt")
  tab.type("Whole size in MB", "600")
  tab.type("Started at", "08:00")
  tab.type("Hours it ran", "1")
  tab.type("and minutes", "30")
  if outcome == "Finished" { tab.click("Broke") }
  tab.type(field, typed)
  tab.click(outcome)
  if outcome != "Finished" { tab.type("MB it had reached", "450") }
  expect tab.value(field) == typed
  tab.click("Save attempt")
  expect tab.has_text(role(:alert), "“{typed}” can’t be read")

  tab.type(field, corrected)
  tab.click("Save attempt")
  speed = if outcome == "Finished" { 400 } else { 300 }
  expect squares_show(tab, ["Thursday 08:00: {speed} MB/h", "Thursday 09:00: {speed} MB/h"])
}

fn break_course_at_900() -> BrowserTab {
  tab = open_on_tuesday([lesson("Course", 300, at(2, "08:00"), can_resume: true)])
  tab.click("Time it: Course")
  wait_minutes(50)
  tab.click("It broke")
  tab.type("Whole size in MB", "900")
  tab.type("MB it had reached", "250")
  tab
}

test "a size that's corrected in the stopwatch's form reaches the plan" {
  tab = break_course_at_900()
  said = tab.texts(css("dialog [role=status]"))
  tab.click("Save attempt")
  expect on_stick_list(tab) == ["Course"] and listed(tab).is_empty()
  expect tab.is_visible("900 MB · can resume · 250 MB already here")
  expect tab.has_text(css(".reason"), "too big")
  expect said == ["Saving will change the size of Course in its lesson, from 300 MB to 900 MB."]
}

test "a corrected size changes nothing if the form is canceled" {
  tab = break_course_at_900()
  tab.click("Cancel")
  tab.click("Lessons")
  expect tab.texts(css("article small")) == ["300 MB · can resume"]
}

test "correcting only an attempt's length leaves a size that its file has been given since" {
  tab = break_course_at_900()
  tab.click("Save attempt")
  tab.click("Lessons")
  tab.click("Change Course class")
  tab.type("Size in MB of file 1", "1000")
  tab.click("Save lesson")
  tab.click("Diary")
  tab.click("Correct the attempt of Tue, Mar 2, 08:00")
  tab.type("and minutes", "45")
  tab.click("Save attempt")
  expect tab.texts(css("tbody td"))[2..4] == ["900 MB", "45 min"]
  tab.click("Lessons")
  expect tab.texts(css("article small")) == ["1 GB · can resume · 250 MB already here"]
}
