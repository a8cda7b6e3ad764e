// Helpers for the page tests.
import json
import test_tabs { BrowserTab, open_tab }
import ./rules/diary { Diary }
import ./rules/power { Power }
import ./rules/lessons { Lesson }
import ./rules/samples { need, period, span, steady_weeks }
import ./rules/week { Minute }

pub fn open_with(diary: Diary) -> BrowserTab {
  tab = open_tab("/")
  tab.store(:unsent, "diary", json.encode(diary))
  tab
}

pub fn weekday_mornings() -> Power {
  Power { periods: [period([0, 1, 2, 3, 4], "08:00", "12:00")] }
}

// A lesson with one file, whose name is also its id.
pub fn lesson(name: Str, megabytes: Int, start: Minute, can_resume: Bool = false) -> Lesson {
  file = need(name, megabytes, start, can_resume: can_resume).file
  Lesson { id: name, title: "{name} class", start, files: [file] }
}

// A school that knows only Tuesdays and Wednesdays from 08:00 to 10:00, when a plan can count on
// 4 MB a minute.
pub fn open_school(lessons: List<Lesson>) -> BrowserTab {
  attempts = [1, 2].flat_map(day => steady_weeks(span(day, "08:00", "10:00"), 5))
  open_with(Diary { attempts, lessons, power: weekday_mornings() })
}
