import test_tabs { BrowserTab, css, open_tab, wait }
import ./rules/diary { Diary }
import ./rules/lessons { Lesson }
import ./rules/samples { at, finished, lesson }
import ./visits {
  add_one_off, add_our_hours, bars, is_warning, length_offered, listed, log_break, on_stick_list,
  open_on_tuesday, open_school, open_with, reopen_after, skip_to, wait_minutes, weekday_mornings,
}

with test_tabs

test "a timed download that breaks is resumed from where it got to" {
  tab = open_school([lesson("Course", 400, at(3, "09:00"), can_resume: true)])
  tab.click("Time it: Course")
  expect tab.is_visible("The plan keeps the line free until 10:50.")
  expect listed(tab) == ["Course: Tomorrow 08:00 until 09:50"]
  wait(65m + 20s)
  tab.reload()
  expect tab.is_visible("Started at 09:00, 1 h 5 min ago.")
  tab.click("It broke")
  tab.type("MB it had reached", "160")
  tab.click("Save attempt")
  expect tab.is_visible("400 MB · can resume · 160 MB already here")
  expect tab.texts(css(".when > *")) == ["Tomorrow", "08:00", "until 09:10"]

  tab.click("Time it: Course")
  wait(30m + 20s)
  tab.click("It finished")
  tab.click("Save attempt")
  expect tab.is_visible("No coming lesson is waiting for a file.")
  tab.click("Diary")
  expect tab.texts(css("tbody td"))[..6]
    == ["Course", "Mon, Mar 1, 10:05", "400 MB", "30 min", "480 MB/h", "Finished"]
}

test "the stopwatch runs on if its form is canceled, and logs nothing if it's discarded" {
  tab = open_school([])
  tab.click("Time a download")
  tab.click("It finished")
  tab.click("Cancel")
  expect tab.is_visible("A download is running") and not tab.is_visible("Time a download")
  tab.click("Discard")
  tab.click("Diary")
  expect tab.texts(css(".stats dd"))[0] == "20" and tab.is_visible("Time a download")
}

test "a download can be matched with its lesson's file afterward" {
  tab = open_school([lesson("Map", 12, at(3, "09:00"))])
  tab.click("Time a download")
  tab.click("It finished")
  tab.type("Which file?", "Map (Map class)")
  expect tab.value("Whole size in MB").to_float() == 12.0
  tab.click("Save attempt")
  tab.click("Lessons")
  expect tab.texts(css(".badge")) == ["Downloaded"]
}

test "the line isn't held past the end of the power" {
  tab = open_school([lesson("Course", 400, at(3, "09:00"), can_resume: true)])
  wait(2h + 20s)
  tab.click("Time it: Course")
  expect tab.is_visible("The plan keeps the line free until 12:00.")
}

fn two_small_files() -> BrowserTab {
  open_on_tuesday([lesson("A", 60, at(1, "11:00")), lesson("B", 60, at(1, "11:30"))])
}

test "a download with no time held puts the plan off by a quarter of an hour" {
  tab = two_small_files()
  tab.click("Time a download")
  expect listed(tab) == ["A: Today 08:15 until 08:50", "B: Today 08:50 until 09:25"]
  tab.click("Discard")
  expect listed(tab) == ["A: Today 08:00 until 08:35", "B: Today 08:35 until 09:10"]
}

test "a download that outruns its held time puts the plan off by a quarter of an hour" {
  tab = two_small_files()
  tab.click("Time it: A")
  wait_minutes(30)
  expect listed(tab) == ["B: Today 08:35 until 09:10"]
  wait_minutes(5)
  expect listed(tab) == ["B: Today 08:50 until 09:25"]
  wait_minutes(15)
  expect listed(tab) == ["B: Today 09:05 until 09:40"]
}

// Film would fit in Wednesday's two hours, if Course didn't need forty minutes of them.
fn course_and_film() -> List<Lesson> {
  [lesson("Course", 600, at(3, "09:00"), can_resume: true), lesson("Film", 200, at(3, "10:00"))]
}

fn time_course() -> BrowserTab {
  tab = open_on_tuesday(course_and_film())
  expect listed(tab) == ["Course: Today 08:00 until 10:00", "Course: Tomorrow 08:00 until 08:40"]
  expect on_stick_list(tab) == ["Film"]
  tab.click("Time it: Course")
  tab
}

test "a running file keeps its later sitting, and the stick list stays as it was" {
  tab = time_course()
  if each(false, true) { tab.reload() }
  expect listed(tab) == ["Course: Tomorrow 08:00 until 08:40"] and on_stick_list(tab) == ["Film"]
  expect tab.is_visible("sitting 2 of 2")
  expect tab.is_visible("Should be here by 08:30 if nothing breaks.")
  expect bars(tab, "Course, 08:00–08:40") == 1
  expect tab.is_visible("It would fit by itself, but other files need the same hours.")

  wait_minutes(120)
  tab.click("We paused it")
  tab.type("MB it had reached", "480")
  tab.click("Save attempt")
  expect listed(tab) == ["Course: Tomorrow 08:00 until 08:40"] and on_stick_list(tab) == ["Film"]
  expect tab.is_visible("Time it: Course")
}

test "pressing Time it five minutes before the power goes keeps tomorrow's sitting" {
  skip_to(at(0, "11:55"))
  tab = open_school(course_and_film())
  planned: List<Text> = [
    "Course: Tomorrow 08:00 until 10:00",
    "Course: Wed, Mar 3 08:00 until 08:40",
  ]
  expect listed(tab) == planned and on_stick_list(tab) == ["Film"]
  tab.click("Time it: Course")
  if each(false, true) { tab.reload() }
  expect listed(tab) == planned and on_stick_list(tab) == ["Film"]
}

test "pressing Time it before the power comes on keeps what's left of the first sitting" {
  skip_to(at(1, "07:50"))
  tab = open_school(course_and_film())
  tab.click("Time it: Course")
  expect listed(tab) == ["Course: Today 08:05 until 10:00", "Course: Tomorrow 08:00 until 08:40"]
  expect on_stick_list(tab) == ["Film"]
}

test "the running sitting stays on the timeline, and the page says when to pause it" {
  tab = time_course()
  if each(false, true) { tab.reload() }
  expect bars(tab, "Course, 08:00–10:00") == 1 and tab.count(css(".bar")) == 2
  expect tab.is_visible("Pause it at 10:00, and resume at its next sitting.")
  tab.click("Lessons")
  wait_minutes(120)
  expect tab.is_visible("Pause it at 10:00, and resume at its next sitting.")
}

test "a second chance is kept until its file has arrived" {
  tab = open_on_tuesday([lesson("Film", 400, at(3, "09:00")), lesson("Map", 100, at(3, "10:00"))])
  expect listed(tab) == ["Film: Today 08:00 until 10:00", "Film: Tomorrow 08:00 until 09:40"]
  tab.click("Time it: Film")
  expect listed(tab) == ["Film: Tomorrow 08:00 until 09:40"] and on_stick_list(tab) == ["Map"]
  expect tab.is_visible("A second chance, only needed if it hasn’t arrived.")

  wait_minutes(100)
  tab.click("It finished")
  tab.click("Save attempt")
  expect listed(tab) == ["Map: Tomorrow 08:00 until 08:55"]
  expect tab.is_visible("Nothing needs a trip to town.")
}

fn break_film() -> BrowserTab {
  tab = open_on_tuesday([lesson("Film", 400, at(3, "09:00")), lesson("Map", 100, at(3, "10:00"))])
  tab.click("Time it: Film")
  wait_minutes(95)
  tab.click("It broke")
  tab.type("MB it had reached", "380")
  tab.click("Save attempt")
  tab
}

test "a break leaves its file the second chance that was planned, as a last try" {
  tab = break_film()
  expect listed(tab) == ["Film: Tomorrow 08:00 until 09:40"]
  expect tab.texts(css(".instruction")) == ["Should be here by 09:40 if nothing breaks."]
  expect tab.is_visible("92% in time") and tab.is_visible("Time it: Film")
  expect on_stick_list(tab) == ["Film", "Map"]
  expect tab.texts(css(".summary")) == ["1 last try to make, and 2 to bring on a memory stick."]
  expect tab.texts(css(".sitting .badge")) == ["Last try"] and tab.is_visible("no room for a retry")
  expect bars(tab, "Film, 08:00–09:40 · Last try") == 1 and tab.count(css(".bar.last-try")) == 1
  expect tab.texts(css(".try")) == ["It has a last try on Wed, Mar 3, 08:00, with a 92% chance."]
  tab.click("Lessons")
  expect tab.texts(css(".badge")) == ["Bring on a stick", "Bring on a stick"]
}

test "a last try stays on the stick list while it's timed, and leaves it by arriving" {
  tab = reopen_after(break_film(), 22h + 25m - 10s)
  tab.click("Time it: Film")
  if each(false, true) { tab.reload() }
  expect tab.is_visible("Started at 08:00, 0 min ago.") and on_stick_list(tab) == ["Film", "Map"]
  expect tab.texts(css(".summary")) == ["Nothing to download, and 2 to bring on a memory stick."]
  expect not is_warning(tab)

  wait_minutes(100)
  tab.click("It finished")
  tab.click("Save attempt")
  expect listed(tab).is_empty() and on_stick_list(tab) == ["Map"]
}

test "a running file is flagged for as long as the time that it has couldn't finish it" {
  tab = time_course()
  expect on_stick_list(tab) == ["Film"] and not is_warning(tab)
  add_one_off(tab, :cut, "2027-03-03", "08:00", "12:00")
  expect on_stick_list(tab) == ["Course", "Film"] and is_warning(tab)
  expect tab.texts(css(".summary")) == ["Nothing to download, and 2 to bring on a memory stick."]

  tab.click("Lessons")
  expect tab.texts(css(".badge")) == ["Downloading now", "Bring on a stick", "Bring on a stick"]
  tab.click("Hours")
  tab.click("Remove Wed, Mar 3, 08:00 – Wed, Mar 3, 12:00")
  tab.click("Plan")
  expect on_stick_list(tab) == ["Film"] and not is_warning(tab)
  expect listed(tab) == ["Course: Tomorrow 08:00 until 08:40"]
}

fn time_course_alone() -> BrowserTab {
  tab = open_on_tuesday([lesson("Course", 600, at(3, "09:00"), can_resume: true)])
  tab.click("Time it: Course")
  tab
}

test "a break that's logged while the stopwatch runs doesn't hide that the file can't finish" {
  tab = time_course_alone()
  add_one_off(tab, :cut, "2027-03-03", "08:00", "12:00")
  wait_minutes(60)
  log_break(tab, "Course", 60, 240)
  expect is_warning(tab) and on_stick_list(tab) == ["Course"]
  wait_minutes(55)
  tab.reload()
  expect is_warning(tab) and on_stick_list(tab) == ["Course"]
  expect tab.is_visible("The plan keeps the line free until 10:00.")
}

// After the second, today's last 57 minutes carry 228 MB, which leaves 124 for tomorrow.
test "nor does it make a sitting that's needed look like a second chance" {
  (minutes, megabytes, by) = each((60, 240, "08:30"), (63, 248, "08:35"))
  tab = time_course_alone()
  wait_minutes(minutes)
  log_break(tab, "Course", minutes, megabytes)
  expect tab.texts(css(".instruction")) == ["Should be here by {by} if nothing breaks."]
  expect not is_warning(tab) and on_stick_list(tab).is_empty()
}

// Only one of the held minutes has a known speed.
test "after a press between the marks, a later row counts only on the minutes that were held" {
  skip_to(at(1, "09:59"))
  tab = open_school([lesson("Course", 400, at(3, "09:00"), can_resume: true)])
  tab.click("Time it: Course")
  expect tab.texts(css(".instruction")) == ["Should be here by 09:40 if nothing breaks."]
  add_one_off(tab, :absence, "2027-03-03", "08:00", "08:15")
  expect is_warning(tab) and tab.has_text(css(".instruction"), "may not be enough to finish it")
}

// After the shortest cut Film would fit, but only until Course's attempt was saved. That cut leaves
// Course exactly its 600 MB.
test "a kept sitting that a new cut rules out isn't shown, and isn't given away" {
  tab = time_course()
  (back_at, flagged) = each(("12:00", "Course Film"), ("08:15", "Course Film"), ("08:10", "Film"))
  add_one_off(tab, :cut, "2027-03-03", "08:00", back_at)
  expect listed(tab).is_empty() and on_stick_list(tab).join(" ") == flagged
}

// The first absence leaves Course exactly its 600 MB.
test "a kept sitting is shown and counted from when somebody can start it, and isn't given away" {
  (back_at, shown, flagged) = each(
    ("08:10", "Course: Tomorrow 08:10 until 08:40", "Film"),
    ("08:11", "Course: Tomorrow 08:15 until 08:40", "Course Film"),
    ("08:36", "", "Course Film"),
  )

  tab = time_course()
  add_one_off(tab, :absence, "2027-03-03", "08:00", back_at)
  expect listed(tab).join("") == shown and on_stick_list(tab).join(" ") == flagged
  expect is_warning(tab) == flagged.contains("Course")
}

test "a kept sitting doesn't count if somebody is only there while the power is cut" {
  tab = time_course()
  add_our_hours(tab, "08:00", "08:10")
  expect not is_warning(tab)
  add_one_off(tab, :cut, "2027-03-03", "08:00", "08:10")
  expect is_warning(tab)
}

test "held time isn't drawn over a new cut, or once it has run out" {
  tab = time_course()
  add_one_off(tab, :cut, "2027-03-02", "09:00", "09:10")
  expect tab.count(css(".held")) == 2
  expect bars(tab, "Course, 08:00–09:00") == 1 and bars(tab, "Course, 09:10–10:00") == 1
  wait_minutes(120)
  expect tab.count(css(".held")) == 0
}

test "a deleted file's download still holds the line, but isn't to be resumed" {
  tab = time_course()
  tab.click("Lessons")
  tab.click("Delete Course class")
  tab.click("Plan")
  expect bars(tab, "Running now, 08:00–10:00") == 1
    and not tab.has_text(css(".running"), "Pause it")
}

test "a kept sitting that would end after its lesson starts isn't shown" {
  (clock, expected) = each(
    ("08:40", "Course: Tomorrow 08:00 until 08:40"),
    ("08:12", "Film: Tomorrow 08:15 until 10:00"),
    ("07:00", "Film: Tomorrow 08:00 until 09:45"),
  )

  tab = time_course()
  tab.click("Lessons")
  tab.click("Change Course class")
  tab.type("Day", "2027-03-03")
  tab.type("Starts at", clock)
  tab.click("Save lesson")
  tab.click("Plan")
  expect listed(tab) == [expected]
}

test "kept sittings are freed if the file is deleted or arrives on a stick" {
  (free, take_back) =
    each(("Delete Course class", "Undo"), ("Got it on a stick: Course", "Still need it: Course"))
  tab = time_course()
  tab.click("Lessons")
  tab.click(free)
  tab.click("Plan")
  expect listed(tab) == ["Film: Tomorrow 08:00 until 09:45"]
  tab.click("Lessons")
  tab.click(take_back)
  tab.click("Plan")
  expect listed(tab) == ["Course: Tomorrow 08:00 until 08:40"]
}

test "a kept sitting gives way to the quarter of an hour if the stopwatch runs on into it" {
  tab = reopen_after(time_course(), 24h)
  expect listed(tab) == ["Course: Today 08:15 until 08:40"]
  expect tab.is_visible(
    "Stop it at 08:40. The time that it has left may not be enough to finish it."
  )
}

// These sizes run from one short sitting, through a second chance or a pause, to the stick.
test "starting any file as planned takes nothing off the timeline, and keeps its pause" {
  (megabytes, can_resume) = (1 + each(0..18) * 55, each(false, true))
  tab = open_on_tuesday([lesson("File", megabytes, at(3, "09:00"), can_resume: can_resume)])
  times = tab.texts(css(".when > *"))
  if times.is_empty() { return }
  labels = times.chunks(3).map(it => "File, {it[1]}–{it[2].replace("until ", "")}")
  instruction = tab.texts(css(".instruction"))[0]

  tab.click("Time it: File")
  expect tab.count(css(".bar")) == labels.size
  for label in labels { expect bars(tab, label) == labels.count(it => it == label) }
  expect tab.has_text(css(".running"), "Pause it") == instruction.starts_with("Pause it")
  if instruction.starts_with("Pause it") { expect tab.is_visible(instruction) }
}

test "two tabs share one stopwatch, and neither loses what the other saves" {
  first = time_course()
  second = open_tab("/")
  expect listed(second) == ["Course: Tomorrow 08:00 until 08:40"]
  expect not second.is_visible("Time a download")

  wait_minutes(120)
  first.click("We paused it")
  first.type("MB it had reached", "480")
  second.click("Got it on a stick: Film")
  first.click("Save attempt")
  for tab in [first, second] {
    expect tab.is_visible("600 MB · can resume · 480 MB already here")
    expect tab.is_visible("Time it: Course") and on_stick_list(tab).is_empty()
  }
}

test "a form that's open in one tab closes once another has logged that download" {
  first = two_small_files()
  first.click("Time it: A")
  second = open_tab("/")
  wait_minutes(15)
  first.click("It finished")
  second.click("It finished")
  second.click("Save attempt")
  second.click("Time it: B")
  expect not first.is_visible("Save attempt")
  expect first.texts(css(".running b")) == ["B"]
}

// Each of three mornings has one known hour, and the film needs all three to reach 95%.
test "a file that starts over isn't told to pause in a sitting that's been cut short" {
  attempts = [-6, -5, -4].map(day => finished(at(day, "08:00"), 60, 300))
  lessons = [lesson("Film", 240, at(4, "09:00"))]
  monday = open_with(Diary { attempts, lessons, power: weekday_mornings(), caution: :strict })
  monday.click("Time it: Film")
  tab = reopen_after(monday, 47h)
  expect listed(tab) == ["Film: Today 08:15 until 09:00", "Film: Tomorrow 08:00 until 09:00"]
  expect tab.texts(css(".instruction")) == [
    "Stop it at 09:00. The time that it has left may not be enough to finish it.",
    "Should be here by 09:00 if nothing breaks.",
  ]
}

test "the stopwatch stops saying to pause once the file is known not to resume" {
  tab = time_course()
  tab.click("Lessons")
  tab.click("Change Course class")
  tab.click("File 1 can resume after a drop")
  tab.click("Save lesson")
  expect tab.is_visible("600 MB · starts over after a drop")
  expect not tab.has_text(css(".running"), "Pause it")
}

// The pause left 480 MB that nobody wrote down, so the last 25 minutes didn't carry all 600.
test "resuming from where nobody saw teaches no speed, until someone says where that was" {
  tab = time_course()
  wait_minutes(120)
  tab.click("We paused it")
  tab.click("Save attempt")
  tab.click("Time a download")
  wait_minutes(25)
  tab.click("It finished")
  tab.type("Which file?", "Course (Course class)")
  tab.click("Save attempt")
  tab.click("Connection")
  expect tab.is_visible("Tuesday 10:00: Unknown")

  tab.reload()
  tab.click("Diary")
  tab.click("Correct the attempt of Tue, Mar 2, 10:00")
  expect tab.is_checked("It was resumed, and nobody saw from where")
  tab.type("MB already there", "475")
  tab.click("Save attempt")
  tab.click("Connection")
  expect tab.is_visible("Tuesday 10:00: 300 MB/h")
}

// What's left of it carries 340 MB.
test "a second chance that's been cut too short isn't offered as one" {
  tuesday = open_on_tuesday([lesson("Film", 400, at(3, "09:00"))])
  tuesday.click("Time it: Film")
  tab = reopen_after(tuesday, 24h)
  expect listed(tab) == ["Film: Today 08:15 until 09:40"]
  expect tab.texts(css(".instruction"))
    == ["Stop it at 09:40. The time that it has left may not be enough to finish it."]
}

const leave_it = "Leave it running. Somebody is next there tomorrow at 08:00."

fn course_with_one_hour() -> BrowserTab {
  open_on_tuesday([lesson("Course", 600, at(3, "09:00"), can_resume: true)], our_hours: [
    "08:00-09:00",
  ])
}

test "a file that's left running keeps as much of its next sitting as somebody can start" {
  tab = course_with_one_hour()
  expect listed(tab) == ["Course: Today 08:00 until 10:00", "Course: Tomorrow 08:00 until 09:40"]
  expect tab.texts(css(".instruction"))[0] == leave_it
  tab.click("Time it: Course")
  expect tab.texts(css(".running strong")) == [leave_it]
  expect tab.is_visible("The plan keeps the line free until 10:00.")

  add_one_off(tab, :absence, "2027-03-03", "08:00", "08:30")
  expect listed(tab) == ["Course: Tomorrow 08:30 until 09:40"] and on_stick_list(tab).is_empty()
  expect tab.texts(css(".running strong")) == [leave_it.replace("08:00", "08:30")]
  add_one_off(tab, :absence, "2027-03-03", "08:30", "12:00")
  expect listed(tab).is_empty() and is_warning(tab) and on_stick_list(tab) == ["Course"]
}

test "the stopwatch says to pause or to leave it running by the hours as they are now" {
  tab = course_with_one_hour()
  tab.click("Time it: Course")
  add_our_hours(tab, "09:55", "10:00")
  expect tab.texts(css(".running strong")) == ["Pause it at 10:00, and resume at its next sitting."]
  add_one_off(tab, :absence, "2027-03-02", "09:59", "10:00")
  expect tab.texts(css(".running strong")) == [leave_it]
}

test "once somebody is due back, the stopwatch says when that was, and dates it on paper" {
  tuesday = course_with_one_hour()
  tuesday.click("Time it: Course")
  tab = reopen_after(tuesday, 24h)
  expect tab.texts(css(".running strong"))
    == ["It was left running, and somebody was due back today at 08:00."]
  tab.click("Lessons")
  tab.set_printing(true)
  expect tab.is_visible("Printed on Wed, Mar 3, 08:00. “Today” means that day.")
}

test "a sitting that's been cut too short is left running if nobody is there to stop it" {
  tab = open_on_tuesday([lesson("Film", 400, at(3, "09:00"))])
  tab.click("Time it: Film")
  add_our_hours(tab, "08:15", "09:00")
  expect listed(tab) == ["Film: Tomorrow 08:15 until 09:40"]
  expect tab.texts(css(".instruction")) == [
    "Leave it running. Somebody is next there on Thu, Mar 4 at 08:15. The time that it has left may not be enough to finish it.",
  ]
}

test "with nobody due to be there, Time it still works, and holds the sitting's length" {
  tab = open_on_tuesday([lesson("Song", 100, at(3, "09:00"))], our_hours: ["09:00-12:00"])
  tab.click("Time it: Song")
  expect tab.is_visible("The plan keeps the line free until 08:55.")
  expect listed(tab) == ["Song: Today 09:00 until 09:55"] and not is_warning(tab)
}

// The speed and then the chance of a drop in every square of the week.
fn squares(tab: BrowserTab) -> List<Text> {
  tab.click("Connection")
  speeds = tab.texts(css(".square"))
  tab.click("Drops")
  drops = tab.texts(css(".square"))
  tab.click("Plan")
  speeds + drops
}

// Time it holds the line from 08:00 until 08:35.
fn time_song() -> BrowserTab {
  tab = open_on_tuesday([lesson("Song", 100, at(3, "09:00"))], our_hours: ["08:00-08:15"])
  tab.click("Time it: Song")
  tab
}

fn come_back_to_song() -> BrowserTab { reopen_after(time_song(), 24h) }

test "a download that finished unseen is here, and teaches nothing" {
  tab = come_back_to_song()
  before = squares(tab)
  tab.click("It finished")
  tab.click("Save attempt")
  expect tab.is_visible("Say whether anybody saw it end.")
  tab.click("No, nobody saw")
  expect not tab.is_visible("Say whether anybody saw it end.")
  tab.click("Save attempt")
  expect listed(tab).is_empty() and on_stick_list(tab).is_empty()
  expect tab.is_visible("No coming lesson is waiting for a file.") and squares(tab) == before
}

test "a download that broke unseen is a drop at the end of its held time, and nothing more" {
  tab = come_back_to_song()
  before = squares(tab)
  tab.click("It broke")
  tab.type("MB it had reached", "60")
  tab.click("No, nobody saw")
  expect length_offered(tab) == "0 h 35 min"
  tab.click("Save attempt")

  after = squares(tab)
  changed = List.filled_by(after.size, i => (before[i], after[i])).filter(it => it.0 != it.1)
  expect changed is [("5%", "13%")]
  tab.click("Connection")
  expect tab.is_visible("Tuesday 08:00: 300 MB/h")
  tab.click("Drops")
  expect tab.is_visible("Tuesday 08:00: 13%")
}

test "if somebody saw it end after all, the attempt has the length that they give, and a speed" {
  tab = come_back_to_song()
  tab.click("It finished")
  tab.click("No, nobody saw")
  tab.click("Yes, somebody saw")
  expect length_offered(tab) == " h  min" and not tab.is_checked("No, nobody saw")
  tab.type("Hours it ran", "24")
  tab.click("Save attempt")
  tab.click("Diary")
  expect tab.texts(css("tbody td"))[3..6] == ["24 h", "4.1 MB/h", "Finished"]
}

test "the form only asks once there's been a minute with nobody there" {
  minutes = each(10, 15, 16)
  tab = time_song()
  wait_minutes(minutes)
  tab.click("It broke")
  expect tab.is_visible("Did anybody see it end?") == (minutes > 15)
  tab.click("Save attempt")
  expect tab.is_visible("Save attempt") == (minutes > 15)
}
