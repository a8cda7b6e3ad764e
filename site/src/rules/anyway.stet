// Having a go at a file that's on the stick list, and has no sitting to take its time from.
import ./attempts { FileSize, longest_attempt }
import ./diary { Diary, Timer }
import ./forecast { Forecast }
import ./lessons { Need }
import ./odds { slot_minutes }
import ./planner { make_plan }
import ./room { carried }
import ./timetable { Conditions }
import ./week { Minute, last_minute }

// A download that's started at `from` has this much by `to`, and has had power until it did.
spec fn is_here_by(size: Int, from: Minute, to: Int, conditions: Conditions) -> Bool {
  any end in from..=to {
    carried(conditions.forecast, from, end) >= size
      and every minute in from..end { conditions.power.is_on(minute) }
  }
}

// The timer holds the line until the file should be here, or else until the power goes.
pub fn try_anyway(need: Need, conditions: Conditions, now: Minute) -> Timer {
  spec end = result.until
  claim result == Timer { file_id: need.file.id, start: now, until: end, is_tried_anyway: true }
  claim now <= end <= now + 3 * 24 * 60

  // The held time ends at the first mark by which the file is here. It only ends without the file
  // if the power goes, or at the last mark that three days and the calendar allow.
  claim not is_here_by(need.remaining, now, end - 5, conditions)
  claim if is_here_by(need.remaining, now, end, conditions) {
    end % 5 == 0
  } else {
    (every minute in now..end { conditions.power.is_on(minute) })
      and (not conditions.power.is_on(end) or end + 5 > now + 3 * 24 * 60 or end == last_minute)
  }

  // A diary that held the line for longer than an attempt can last wouldn't open again.
  limit = min((now + longest_attempt) / slot_minutes * slot_minutes, last_minute)
  power_goes = conditions.power.lasts_until(now, limit)
  until = match fetched_at(need.remaining, now, power_goes, conditions.forecast) {
    some(minute) => minute.ceil_div(slot_minutes) * slot_minutes
    none => power_goes
  }

  Timer { file_id: need.file.id, start: now, until, is_tried_anyway: true }
}

// The end of the held time, if this much would be here by then with no break and no loss of power,
// in the part of it that hasn't been logged.
pub fn arrival_of(
  remaining: FileSize,
  logged_until: Int,
  timer: Timer,
  conditions: Conditions,
) -> Minute? {
  claim result
    == if logged_until < timer.until
        and is_here_by(remaining, max(timer.start, logged_until), timer.until, conditions) {
          some(timer.until)
        } else {
          none
        }

  if logged_until >= timer.until { return none }
  from = max(timer.start, logged_until)
  power_goes = conditions.power.lasts_until(from, timer.until)
  fetched_at(remaining, from, power_goes, conditions.forecast).map(_ => timer.until)
}

// When a download that runs from `from` has all of `size`, or none if that's after `to`.
fn fetched_at(size: FileSize, from: Minute, to: Minute, forecast: Forecast) -> Minute? {
  claim if result is some(end) { from < end <= to and carried(forecast, from, end) >= size }
  claim every end in from..=to {
    if result is none or end < (result else 0) { carried(forecast, from, end) < size }
  }

  var kilobytes = 0
  for minute in from..to {
    invariant kilobytes == carried(forecast, from, minute)

    kilobytes += forecast.at(minute).safe_speed()
    if kilobytes >= size { return minute + 1 }
  }

  none
}

// A file that's being tried anyway is on the stick list while it's wanted, whatever has changed.
pub proof fn trying_clears_no_flag(diary: Diary, now: Minute) {
  claim if diary.timer is some(timer)
      and timer.is_tried_anyway
      and make_plan(diary, now) returns plan {
    every lesson in diary.lessons {
      every file in lesson.files {
        if timer.file_id == file.id and lesson.wants(file, diary.attempts, now) {
          any item in plan.sticks() { item.need.file == file }
        }
      }
    }
  }
}
