// Whether a file's time can still finish it after Time it, and when it should be here.
import test_tabs { BrowserTab, css }
import ../rules/samples { at, lesson }
import ../visits {
  add_one_off, is_warning, listed, log_break, on_stick_list, open_on_tuesday, open_school, skip_to,
  time_course, wait_minutes,
}

with test_tabs

test "a running file is flagged for as long as the time that it has couldn't finish it" {
  tab = time_course()
  expect on_stick_list(tab) == ["Film"] and not is_warning(tab)
  add_one_off(tab, :cut, "2027-03-03", "08:00", "12:00")
  expect on_stick_list(tab) == ["Course", "Film"] and is_warning(tab)
  expect tab.texts(css(".summary")) == ["Nothing to download, and 2 to bring on a memory stick."]

  tab.click("Lessons")
  expect tab.texts(css(".badge")) == ["Downloading now", "Bring on a stick", "Bring on a stick"]
  tab.click("Hours")
  tab.click("Remove Wed, Mar 3, 08:00 – Wed, Mar 3, 12:00")
  tab.click("Plan")
  expect on_stick_list(tab) == ["Film"] and not is_warning(tab)
  expect listed(tab) == ["Course: Tomorrow 08:00 until 08:40"]
}

fn time_course_alone() -> BrowserTab {
  tab = open_on_tuesday([lesson("Course", 600, at(3, "09:00"), can_resume: true)])
  tab.click("Time it: Course")
  tab
}

test "a break that's logged while the stopwatch runs doesn't hide that the file can't finish" {
  tab = time_course_alone()
  add_one_off(tab, :cut, "2027-03-03", "08:00", "12:00")
  wait_minutes(60)
  log_break(tab, "Course", 60, 240)
  expect is_warning(tab) and on_stick_list(tab) == ["Course"]
  wait_minutes(55)
  tab.reload()
  expect is_warning(tab) and on_stick_list(tab) == ["Course"]
  expect tab.is_visible("The plan keeps the line free until 10:00.")
}

// After the break at 09:03, today's last 57 minutes carry 228 MB, which leaves 124 for tomorrow.
test "a break that's logged while the stopwatch runs doesn't make a needed sitting look spare" {
  (minutes, megabytes, by) = each((60, 240, "08:30"), (63, 248, "08:35"))
  tab = time_course_alone()
  wait_minutes(minutes)
  log_break(tab, "Course", minutes, megabytes)
  expect tab.texts(css(".instruction")) == ["Should be here by {by} if nothing breaks."]
  expect not is_warning(tab) and on_stick_list(tab).is_empty()
}

// The last 100 held minutes carry just the film's 400 MB.
test "the warning follows a break that's logged, corrected and deleted while the stopwatch runs" {
  tab = open_on_tuesday([lesson("Film", 400, at(3, "09:00"))])
  tab.click("Time it: Film")
  add_one_off(tab, :cut, "2027-03-03", "08:00", "12:00")
  wait_minutes(30)
  log_break(tab, "Film", 20, 100)
  expect not is_warning(tab) and on_stick_list(tab).is_empty()

  tab.click("Diary")
  tab.click("Correct the attempt of Tue, Mar 2, 08:00")
  tab.type("and minutes", "21")
  tab.type("MB it had reached", "105")
  tab.click("Save attempt")
  tab.click("Plan")
  expect tab.has_text(css(".running"), "Its time can’t finish it")
    and on_stick_list(tab) == ["Film"]

  tab.click("Diary")
  tab.click("Delete the attempt of Tue, Mar 2, 08:00")
  tab.click("Plan")
  expect not is_warning(tab) and on_stick_list(tab).is_empty()
}

// Only one of the held minutes has a known speed.
test "after Time it between the marks, a later row counts only on the minutes that were held" {
  skip_to(at(1, "09:59"))
  tab = open_school([lesson("Course", 400, at(3, "09:00"), can_resume: true)])
  tab.click("Time it: Course")
  expect tab.texts(css(".instruction")) == ["Should be here by 09:40 if nothing breaks."]
  add_one_off(tab, :absence, "2027-03-03", "08:00", "08:15")
  expect is_warning(tab) and tab.has_text(css(".instruction"), "may not be enough to finish it")
}
