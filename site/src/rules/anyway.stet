// Having a go at a file that's on the stick list, and has no sitting to take its time from.
import ./attempts { longest_attempt }
import ./diary { Diary, Timer }
import ./lessons { Need }
import ./odds { slot_minutes }
import ./planner { make_plan }
import ./running { is_here_by, progress_of }
import ./timetable { Conditions }
import ./week { Minute, last_minute }

// The timer holds the line until the file should be here, or else until the power goes.
pub fn try_anyway(need: Need, conditions: Conditions, now: Minute) -> Timer {
  spec end = result.until
  claim result == Timer { file_id: need.file.id, start: now, until: end, is_tried_anyway: true }
  claim now <= end <= now + 3 * 24 * 60

  // The held time ends at the first mark by which the file is here. It only ends without the file
  // if the power goes, or at the last mark that three days and the calendar allow.
  claim not is_here_by(need.remaining, now, end - 5, conditions)
  claim if is_here_by(need.remaining, now, end, conditions) {
    end % 5 == 0
  } else {
    (every minute in now..end { conditions.power.is_on(minute) })
      and (not conditions.power.is_on(end) or end + 5 > now + 3 * 24 * 60 or end == last_minute)
  }

  // A diary that held the line for longer than an attempt can last wouldn't open again.
  limit = min((now + longest_attempt) / slot_minutes * slot_minutes, last_minute)
  power_goes = conditions.power.lasts_until(now, limit)
  until = match progress_of(need.remaining, now, power_goes, conditions.forecast) {
    :arrived(minute) => minute.ceil_div(slot_minutes) * slot_minutes
    :short(_) => power_goes
  }

  Timer { file_id: need.file.id, start: now, until, is_tried_anyway: true }
}

// A file that's being tried anyway is on the stick list while it's wanted, whatever has changed.
pub proof fn trying_clears_no_flag(diary: Diary, now: Minute) {
  claim if diary.timer is some(timer)
      and timer.is_tried_anyway
      and make_plan(diary, now) returns plan {
    every lesson in diary.lessons {
      every file in lesson.files {
        if timer.file_id == file.id and lesson.wants(file, diary.attempts, now) {
          any item in plan.sticks() { item.need.file == file }
        }
      }
    }
  }
}
