// The page's state: the diary that's saved in this browser, the time, and what follows from them.
import locale
import storage
import time
import widgets/toasts
import ./phrases
import ./rules/agenda { sittings_in }
import ./rules/backup { read_stored }
import ./rules/diary { Diary, Entry }
import ./rules/example { example_diary }
import ./rules/survey { Survey }
import ./rules/planner { make_plan }
import ./rules/week { Minute, minute_at }

// The power may go at any moment, and `:unsent` is the area that outlasts a crash.
live saved = storage.slot(
  "diary",
  Diary {},
  from_text: read_stored,
  area: :unsent,
  on.outside_change: remove.stop(),
)

pub var now: Minute = wall_clock()

// The example shows until a diary is begun. It's never saved, so it can't mix with real evidence.
var sample = example_diary(wall_clock())

pub live is_example = @saved.found is none
pub live is_unreadable = @saved.is_unreadable
pub live has_failed_to_save = @saved.has_failed
pub live current = if @is_example { @sample } else { @saved.value }
pub live survey = Survey(@current.attempts, @current.power)
pub live plan = make_plan(@current, @now)
pub live sittings = sittings_in(@plan)

task follow_clock {
  loop {
    await sleep(10s)
    @now = wall_clock()
  }
}

// A computer whose battery has died may wake up in 1970, and the page should still open there.
fn wall_clock() -> Minute {
  moment = Clock.now()
  local = moment + (locale.utc_offset(moment) else 0s)
  minute_at(time.date(local), time.time_of_day(local)) else 0
}

pub fn change(make_change: pure fn(edit Diary)) {
  if @is_example { make_change(edit @sample) } else { @saved.change(make_change) }
}

pub action remove(entry: Entry, notice: Text) {
  overlap if running

  change(diary => diary.remove(entry))
  outcome = if @has_failed_to_save { phrases.not_saved() } else { notice }
  if await toasts.show_with_button(outcome, phrases.undo()) { change(diary => diary.put(entry)) }
}

pub fn replace_diary(next: Diary) {
  // An Undo that's still on offer would put the old diary's entry into this one.
  remove.stop()
  @saved.set(next)
}
