// Helpers for the page tests.
import json
import test_tabs { BrowserTab, open_tab }
import ./rules/diary { Diary }
import ./rules/power { Power }
import ./rules/samples { period }

pub fn open_with(diary: Diary) -> BrowserTab {
  tab = open_tab("/")
  tab.store(:unsent, "diary", json.encode(diary))
  tab
}

pub fn weekday_mornings() -> Power {
  Power { periods: [period([0, 1, 2, 3, 4], "08:00", "12:00")] }
}
