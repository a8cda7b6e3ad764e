import test_tabs { BrowserTab, css, open_tab, wait }
import ./rules/samples { at, lesson }
import ./visits {
  add_one_off, bars, listed, on_stick_list, open_on_tuesday, open_school, time_course, wait_minutes,
}

with test_tabs

test "a timed download that breaks is resumed from where it got to" {
  tab = open_school([lesson("Course", 400, at(3, "09:00"), can_resume: true)])
  tab.click("Time it: Course")
  expect tab.is_visible("The plan keeps the line free until 10:50.")
  expect listed(tab) == ["Course: Tomorrow 08:00 until 09:50"]
  wait(65m + 20s)
  tab.reload()
  expect tab.is_visible("Started at 09:00, 1 h 5 min ago.")
  tab.click("It broke")
  tab.type("MB it had reached", "160")
  tab.click("Save attempt")
  expect tab.is_visible("400 MB · can resume · 160 MB already here")
  expect tab.texts(css(".when > *")) == ["Tomorrow", "08:00", "until 09:10"]

  tab.click("Time it: Course")
  wait(30m + 20s)
  tab.click("It finished")
  tab.click("Save attempt")
  expect tab.is_visible("No coming lesson is waiting for a file.")
  tab.click("Diary")
  expect tab.texts(css("tbody td"))[..6]
    == ["Course", "Mon, Mar 1, 10:05", "400 MB", "30 min", "480 MB/h", "Finished"]
}

test "the stopwatch runs on if its form is canceled, and logs nothing if it's discarded" {
  tab = open_school([])
  tab.click("Time a download")
  tab.click("It finished")
  tab.click("Cancel")
  expect tab.is_visible("A download is running") and not tab.is_visible("Time a download")
  tab.click("Discard")
  tab.click("Diary")
  expect tab.texts(css(".stats dd"))[0] == "20" and tab.is_visible("Time a download")
}

test "the line isn't held past the end of the power" {
  tab = open_school([lesson("Course", 400, at(3, "09:00"), can_resume: true)])
  wait(2h + 20s)
  tab.click("Time it: Course")
  expect tab.is_visible("The plan keeps the line free until 12:00.")
}

fn two_small_files() -> BrowserTab {
  open_on_tuesday([lesson("A", 60, at(1, "11:00")), lesson("B", 60, at(1, "11:30"))])
}

test "a download with no time held puts the plan off by a quarter of an hour" {
  tab = two_small_files()
  tab.click("Time a download")
  expect listed(tab) == ["A: Today 08:15 until 08:50", "B: Today 08:50 until 09:25"]
  tab.click("Discard")
  expect listed(tab) == ["A: Today 08:00 until 08:35", "B: Today 08:35 until 09:10"]
}

test "a download that outruns its held time puts the plan off by a quarter of an hour" {
  tab = two_small_files()
  tab.click("Time it: A")
  wait_minutes(30)
  expect listed(tab) == ["B: Today 08:35 until 09:10"]
  wait_minutes(5)
  expect listed(tab) == ["B: Today 08:50 until 09:25"]
  wait_minutes(15)
  expect listed(tab) == ["B: Today 09:05 until 09:40"]
}

test "the running sitting stays on the timeline, and the page says when to pause it" {
  tab = time_course()
  if each(false, true) { tab.reload() }
  expect bars(tab, "Course, 08:00–10:00") == 1 and tab.count(css(".bar")) == 2
  expect tab.is_visible("Pause it at 10:00, and resume at its next sitting.")
  tab.click("Lessons")
  wait_minutes(120)
  expect tab.is_visible("Pause it at 10:00, and resume at its next sitting.")
}

test "held time isn't drawn over a new cut, or once it has run out" {
  tab = time_course()
  add_one_off(tab, :cut, "2027-03-02", "09:00", "09:10")
  expect tab.count(css(".held")) == 2
  expect bars(tab, "Course, 08:00–09:00") == 1 and bars(tab, "Course, 09:10–10:00") == 1
  wait_minutes(120)
  expect tab.count(css(".held")) == 0
}

test "a deleted file's download still holds the line, but isn't to be resumed" {
  tab = time_course()
  tab.click("Lessons")
  tab.click("Delete Course class")
  tab.click("Plan")
  expect bars(tab, "Running now, 08:00–10:00") == 1
    and not tab.has_text(css(".running"), "Pause it")
}

// These sizes run from one short sitting, through a second chance or a pause, to the stick.
test "starting any file as planned takes nothing off the timeline, and keeps its pause" {
  (megabytes, can_resume) = (1 + each(0..18) * 55, each(false, true))
  tab = open_on_tuesday([lesson("File", megabytes, at(3, "09:00"), can_resume: can_resume)])
  times = tab.texts(css(".when > *"))
  if times.is_empty() { return }
  labels = times.chunks(3).map(it => "File, {it[1]}–{it[2].replace("until ", "")}")
  instruction = tab.texts(css(".instruction"))[0]

  tab.click("Time it: File")
  expect tab.count(css(".bar")) == labels.size
  for label in labels { expect bars(tab, label) == labels.count(it => it == label) }
  expect tab.has_text(css(".running"), "Pause it") == instruction.starts_with("Pause it")
  if instruction.starts_with("Pause it") { expect tab.is_visible(instruction) }
}

test "two tabs share one stopwatch, and neither loses what the other saves" {
  first = time_course()
  second = open_tab("/")
  expect listed(second) == ["Course: Tomorrow 08:00 until 08:40"]
  expect not second.is_visible("Time a download")

  wait_minutes(120)
  first.click("We paused it")
  first.type("MB it had reached", "480")
  second.click("Got it on a stick: Film")
  first.click("Save attempt")
  for tab in [first, second] {
    expect tab.is_visible("600 MB · can resume · 480 MB already here")
    expect tab.is_visible("Time it: Course") and on_stick_list(tab).is_empty()
  }
}

test "a form that's open in one tab closes once another has logged that download" {
  first = two_small_files()
  first.click("Time it: A")
  second = open_tab("/")
  wait_minutes(15)
  first.click("It finished")
  second.click("It finished")
  second.click("Save attempt")
  second.click("Time it: B")
  expect not first.is_visible("Save attempt")
  expect first.texts(css(".running b")) == ["B"]
}

test "the stopwatch stops saying to pause once the file is known not to resume" {
  tab = time_course()
  tab.click("Lessons")
  tab.click("Change Course class")
  tab.click("File 1 can resume after a drop")
  tab.click("Save lesson")
  expect tab.is_visible("600 MB · starts over after a drop")
  expect not tab.has_text(css(".running"), "Pause it")
}
