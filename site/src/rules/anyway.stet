// Having a go at a file that's on the stick list, and has no sitting to take its time from.
import ./attempts { FileSize, longest_attempt }
import ./diary { Diary, Timer }
import ./forecast { Forecast }
import ./lessons { Need }
import ./odds { slot_minutes }
import ./timetable { Conditions }
import ./week { Minute, last_minute }

// The timer holds the line until the file should be here, or else until the power goes.
pub fn try_anyway(need: Need, conditions: Conditions, now: Minute) -> Timer {
  // A diary that held the line for longer than an attempt can last wouldn't open again.
  limit = min((now + longest_attempt) / slot_minutes * slot_minutes, last_minute)
  power_goes = conditions.power.lasts_until(now, limit)
  until = match fetched_at(need.remaining, now, power_goes, conditions.forecast) {
    some(minute) => minute.ceil_div(slot_minutes) * slot_minutes
    none => power_goes
  }

  Timer { file_id: need.file.id, start: now, until, is_tried_anyway: true }
}

// The end of the held time, if this much would be here by then with no break and no loss of power.
pub fn arrival_of(remaining: FileSize, timer: Timer, conditions: Conditions) -> Minute? {
  power_goes = conditions.power.lasts_until(timer.start, timer.until)
  fetched_at(remaining, timer.start, power_goes, conditions.forecast).map(_ => timer.until)
}

// The same for the file on the stopwatch, which may still be coming after its lesson has begun.
pub fn timed_arrival(diary: Diary, conditions: Conditions) -> Minute? {
  file = try diary.timed_file()
  arrival_of(file.size - file.kept(diary.attempts), try diary.timer, conditions)
}

// When a download that runs from `from` has all of `size`, or none if that's after `to`.
fn fetched_at(size: FileSize, from: Minute, to: Minute, forecast: Forecast) -> Minute? {
  var kilobytes = 0
  for minute in from..to {
    kilobytes += forecast.at(minute).safe_speed()
    if kilobytes >= size { return minute + 1 }
  }

  none
}
