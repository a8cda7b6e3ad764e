// Helpers for the page tests.
import json
import test_tabs { BrowserTab, css, open_blank_tab, open_tab, wait }
import ./rules/diary { Diary }
import ./rules/power { Power }
import ./rules/attempts { Attempt }
import ./rules/lessons { Lesson }
import ./rules/samples { at, period, span, steady_weeks }
import ./rules/week { Minute }

pub fn open_with(diary: Diary) -> BrowserTab {
  tab = open_tab("/")
  tab.store(:unsent, "diary", json.encode(diary))
  tab
}

pub fn weekday_mornings() -> Power {
  Power { periods: [period([0, 1, 2, 3, 4], "08:00", "12:00")] }
}

// A school that knows only Tuesdays and Wednesdays from 08:00 to 10:00, when a plan can count on
// 4 MB a minute.
pub fn usual_school(lessons: List<Lesson>) -> Diary {
  attempts = [1, 2].flat_map(day => steady_weeks(span(day, "08:00", "10:00"), 5))
  Diary { attempts, lessons, power: weekday_mornings() }
}

pub fn open_school(lessons: List<Lesson>) -> BrowserTab { open_with(usual_school(lessons)) }

// Moves the clock on from the start of a test, before the page is opened.
pub fn skip_to(minute: Minute) {
  // With no tab open, the page's clock would move twice as far.
  blank = open_blank_tab()
  wait(1m * (minute - at(0, "09:00")))
  blank.close()
}

// The same school at 08:00 on Tuesday, March 2, which is the first hour that it can plan.
pub fn open_on_tuesday(lessons: List<Lesson>) -> BrowserTab {
  skip_to(at(1, "08:00"))
  open_school(lessons)
}

// The same again, with somebody there on weekdays at these hours, such as "08:00-08:15".
pub fn open_staffed(wanted: Lesson, hours: [Str], logged: [Attempt] = []) -> BrowserTab {
  var diary = usual_school([wanted])
  diary.attempts.extend(logged)
  diary.presence.periods = hours.map(it => period([0, 1, 2, 3, 4], it[..5], it[6..]))
  skip_to(at(1, "08:00"))
  open_with(diary)
}

// The page looks at the clock every ten seconds, so this waits a little longer than it's asked to.
pub fn wait_minutes(minutes: Int) { wait(1m * minutes + 10s) }

// The plan's sittings, each as in "Film: Today 08:00 until 09:05".
pub fn listed(tab: BrowserTab) -> List<Text> {
  (names, times) = (tab.texts(css(".sitting .what b")), tab.texts(css(".when > *")))
  List.filled_by(names.size, i => "{names[i]}: {times[i * 3..i * 3 + 3].join(" ")}")
}

pub fn on_stick_list(tab: BrowserTab) -> List<Text> { tab.texts(css(".sticks li b")) }

pub fn bars(tab: BrowserTab, label: Str) -> Int { tab.count(css(".bar[aria-label='{label}']")) }

pub fn is_warning(tab: BrowserTab) -> Bool { tab.has_text(css(".running"), "memory stick") }

pub fn length_offered(tab: BrowserTab) -> Text {
  "{tab.value("Hours it ran")} h {tab.value("and minutes")} min"
}

pub fn add_cut(tab: BrowserTab, date: Str, from: Str, to: Str, back_on: Str? = none) {
  tab.click("Hours")
  tab.type("Cut on", date)
  tab.type("Cut at", from)
  tab.type("Back on", back_on else date)
  tab.type("Back at", to)
  tab.click("Add this cut")
  tab.click("Plan")
}

// They're from Monday to Friday.
pub fn add_our_hours(tab: BrowserTab, from: Str, to: Str) {
  tab.click("Hours")
  tab.type("There from", from)
  tab.type("There until", to)
  tab.click("Add our hours")
  tab.click("Plan")
}

pub fn add_absence(tab: BrowserTab, date: Str, from: Str, to: Str, back_on: Str? = none) {
  tab.click("Hours")
  tab.type("Away on", date)
  tab.type("Away at", from)
  tab.type("Returning on", back_on else date)
  tab.type("Returning at", to)
  tab.click("Add this absence")
  tab.click("Plan")
}

// With the stopwatch left running.
pub fn log_break_of_course(tab: BrowserTab, minutes: Int, megabytes: Int) {
  tab.click("Log an attempt")
  tab.type("Which file?", "Course (Course class)")
  tab.type("Started at", "08:00")
  tab.type("and minutes", "{minutes}")
  tab.click("Broke")
  tab.type("MB it had reached", "{megabytes}")
  tab.click("Save attempt")
}
