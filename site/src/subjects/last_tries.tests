// The sittings that a file on the stick list still gets once it has been tried.
import test_tabs { BrowserTab, css }
import ../rules/samples { at, lesson }
import ../visits {
  bars, is_warning, listed, on_stick_list, open_on_tuesday, open_school, reopen_after, skip_to,
  wait_minutes,
}

with test_tabs

fn break_film() -> BrowserTab {
  tab = open_on_tuesday([lesson("Film", 400, at(3, "09:00")), lesson("Map", 100, at(3, "10:00"))])
  tab.click("Time it: Film")
  wait_minutes(95)
  tab.click("It broke")
  tab.type("MB it had reached", "380")
  tab.click("Save attempt")
  tab
}

test "a break leaves its file the second chance that was planned, as a last try" {
  tab = break_film()
  expect listed(tab) == ["Film: Tomorrow 08:00 until 09:40"]
  expect tab.texts(css(".instruction")) == ["Should be here by 09:40 if nothing breaks."]
  expect tab.is_visible("92% in time") and tab.is_visible("Time it: Film")
  expect on_stick_list(tab) == ["Film", "Map"]
  expect tab.texts(css(".summary")) == ["1 last try to make, and 2 to bring on a memory stick."]
  expect tab.texts(css(".sitting .badge")) == ["Last try"] and tab.is_visible("no room for a retry")
  expect bars(tab, "Film, 08:00–09:40 · Last try") == 1 and tab.count(css(".bar.last-try")) == 1
  expect tab.texts(css(".try")) == ["It has a last try on Wed, Mar 3, 08:00, with a 92% chance."]
  tab.click("Lessons")
  expect tab.texts(css(".badge")) == ["Bring on a stick", "Bring on a stick"]
}

test "a last try stays on the stick list while it's timed, and leaves it by arriving" {
  tab = reopen_after(break_film(), 22h + 25m - 10s)
  tab.click("Time it: Film")
  if each(false, true) { tab.reload() }
  expect tab.is_visible("Started at 08:00, 0 min ago.") and on_stick_list(tab) == ["Film", "Map"]
  expect tab.texts(css(".summary")) == ["Nothing to download, and 2 to bring on a memory stick."]
  expect not is_warning(tab)

  wait_minutes(100)
  tab.click("It finished")
  tab.click("Save attempt")
  expect listed(tab).is_empty() and on_stick_list(tab) == ["Map"]
}

// Wednesday's two hours carry 480 MB.
test "a broken file that resumes has a last try only if the time that's left could finish it" {
  skip_to(at(1, "10:00"))
  tab = open_school([lesson("Course", 600, at(3, "09:00"), can_resume: true)])
  tab.click("Log an attempt")
  tab.type("Which file?", "Course (Course class)")
  tab.type("Started at", "08:00")
  tab.type("Hours it ran", "2")
  tab.click("Broke")
  tab.type("MB it had reached", "140")
  tab.click("Save attempt")
  expect listed(tab) == ["Course: Tomorrow 08:00 until 09:55"] and on_stick_list(tab) == ["Course"]
  expect tab.texts(css(".instruction")) == ["Should be here by 09:55 if nothing breaks."]

  tab.click("Diary")
  tab.click("Correct the attempt of Tue, Mar 2, 08:00")
  tab.type("MB it had reached", "100")
  tab.click("Save attempt")
  tab.click("Plan")
  expect listed(tab).is_empty() and on_stick_list(tab) == ["Course"]
}
