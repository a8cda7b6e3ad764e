// Helpers for the page tests.
import json
import test_tabs { BrowserTab, css, open_blank_tab, open_tab, wait }
import ./rules/attempts { Attempt }
import ./rules/diary { Diary }
import ./rules/lessons { Lesson }
import ./rules/power { Power }
import ./rules/samples { at, lesson, period, span, steady_weeks }
import ./rules/week { Minute }

pub fn open_with(diary: Diary) -> BrowserTab {
  tab = open_tab("/")
  tab.store(:unsent, "diary", json.encode(diary))
  tab
}

pub fn weekday_mornings() -> Power {
  Power { periods: [period([0, 1, 2, 3, 4], "08:00", "12:00")] }
}

// A school that knows only Tuesdays and Wednesdays from 08:00 to 10:00, when a plan can count on
// 4 MB a minute.
pub fn usual_school(lessons: List<Lesson>) -> Diary {
  attempts = [1, 2].flat_map(day => steady_weeks(span(day, "08:00", "10:00"), 5))
  Diary { attempts, lessons, power: weekday_mornings() }
}

pub fn open_school(lessons: List<Lesson>) -> BrowserTab { open_with(usual_school(lessons)) }

// Moves the clock on from the start of a test, before the page is opened.
pub fn skip_to(minute: Minute) {
  // With no tab open, the page's clock would move twice as far.
  blank = open_blank_tab()
  wait(1m * (minute - at(0, "09:00")))
  blank.close()
}

// The same school at 08:00 on Tuesday, March 2, which is the first hour that it can plan. It may
// have our hours on weekdays, such as "08:00-08:15", and more attempts logged.
pub fn open_on_tuesday(
  lessons: List<Lesson>,
  our_hours: [Str] = [],
  logged: [Attempt] = [],
) -> BrowserTab {
  var diary = usual_school(lessons)
  diary.attempts.extend(logged)
  diary.presence.periods = our_hours.map(it => period([0, 1, 2, 3, 4], it[..5], it[6..]))
  skip_to(at(1, "08:00"))
  open_with(diary)
}

// Film would fit in Wednesday's two hours, if Course didn't need forty minutes of them.
pub fn course_and_film() -> List<Lesson> {
  [lesson("Course", 600, at(3, "09:00"), can_resume: true), lesson("Film", 200, at(3, "10:00"))]
}

// The line is then held until 10:00, and tomorrow's 08:00 to 08:40 is kept.
pub fn time_course() -> BrowserTab {
  tab = open_on_tuesday(course_and_film())
  expect listed(tab) == ["Course: Today 08:00 until 10:00", "Course: Tomorrow 08:00 until 08:40"]
  expect on_stick_list(tab) == ["Film"]
  tab.click("Time it: Course")
  tab
}

// Closes the tab, and opens the page in a new one once this time has passed.
pub fn reopen_after(tab: BrowserTab, time: Duration) -> BrowserTab {
  tab.close()
  wait(time)
  open_tab("/")
}

// The page looks at the clock every ten seconds, so this waits a little longer than it's asked to.
pub fn wait_minutes(minutes: Int) { wait(1m * minutes + 10s) }

// The plan's sittings, each as in "Film: Today 08:00 until 09:05".
pub fn listed(tab: BrowserTab) -> List<Text> {
  (names, times) = (tab.texts(css(".sitting .what b")), tab.texts(css(".when > *")))
  List.filled_by(names.size, i => "{names[i]}: {times[i * 3..i * 3 + 3].join(" ")}")
}

pub fn on_stick_list(tab: BrowserTab) -> List<Text> { tab.texts(css(".sticks li b")) }

pub fn bars(tab: BrowserTab, label: Str) -> Int { tab.count(css(".bar[aria-label='{label}']")) }

pub fn is_warning(tab: BrowserTab) -> Bool { tab.has_text(css(".running"), "memory stick") }

pub fn length_offered(tab: BrowserTab) -> Text {
  "{tab.value("Hours it ran")} h {tab.value("and minutes")} min"
}

// The two forms for an exception to the weekly hours, and the labels of their controls.
pub table OneOff | first_day: Str | from: Str | last_day: Str  | to: Str        | button: Str {
  cut            | "Cut on"       | "Cut at"  | "Back on"      | "Back at"      | "Add this cut"
  absence        | "Away on"      | "Away at" | "Returning on" | "Returning at" | "Add this absence"
}

// Fills in the form, which has to be on the screen.
pub fn type_one_off(
  tab: BrowserTab,
  form: OneOff,
  date: Str,
  from: Str,
  to: Str,
  back_on: Str? = none,
) {
  tab.type(form.first_day, date)
  tab.type(form.from, from)
  tab.type(form.last_day, back_on else date)
  tab.type(form.to, to)
}

pub fn add_one_off(
  tab: BrowserTab,
  form: OneOff,
  date: Str,
  from: Str,
  to: Str,
  back_on: Str? = none,
) {
  tab.click("Hours")
  type_one_off(tab, form, date, from, to, back_on: back_on)
  tab.click(form.button)
  tab.click("Plan")
}

// They're from Monday to Friday.
pub fn add_our_hours(tab: BrowserTab, from: Str, to: Str) {
  tab.click("Hours")
  tab.type("There from", from)
  tab.type("There until", to)
  tab.click("Add our hours")
  tab.click("Plan")
}

// Leaves the form open, on an attempt at the file that ran from 08:00 today.
pub fn fill_in_attempt_at(tab: BrowserTab, name: Str, minutes: Int) {
  tab.click("Log an attempt")
  tab.type("Which file?", "{name} ({name} class)")
  tab.type("Started at", "08:00")
  tab.type("and minutes", "{minutes}")
}

// Any stopwatch is left running.
pub fn log_break(tab: BrowserTab, name: Str, minutes: Int, megabytes: Int) {
  fill_in_attempt_at(tab, name, minutes)
  tab.click("Broke")
  tab.type("MB it had reached", "{megabytes}")
  tab.click("Save attempt")
}

// Goes to Connection, and looks for a square with each of these labels.
pub fn squares_show(tab: BrowserTab, labels: [Str]) -> Bool {
  tab.click("Connection")
  labels.all(label => tab.is_visible(label))
}

// Leaves the form open, with a blank second row. Tuesday's two hours are the only ones known.
pub fn fill_in_a_lesson() -> BrowserTab {
  tab = open_with(Diary {
    attempts: steady_weeks(span(1, "08:00", "10:00"), 5),
    power: weekday_mornings(),
  })

  tab.click("Lessons")
  tab.click("Add a lesson")
  tab.type("Lesson", "Rivers")
  tab.type("Day", "2027-03-04")
  tab.type("Starts at", "10:00")
  tab.type("File 1", "Map")
  tab.type("Size in MB of file 1", "300")
  tab.click("Add another file")
  tab
}
