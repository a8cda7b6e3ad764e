// What the stopwatch says of the download that's running.
import ./diary { Diary }
import ./planner { Plan }
import ./presence { Ending }
import ./room { carried }
import ./running { arrival_anyway }
import ./timetable { Conditions }
import ./verdicts { Warning }
import ./week { Minute, Span }

// The time that the running download was given, less any that has since lost its power.
pub fn held_time(plan: Plan) -> List<Span> {
  claim every minute: Minute {
    (any span in result { span.has(minute) })
      == (plan.timer is some(running)
        and running.start <= minute < running.until
        and plan.timetable.conditions.power.is_on(minute))
  }

  timer = plan.timer else return []
  plan.timetable.conditions.power.stretches_in(timer.start, timer.until)
}

// How the running download's held time ends, or none if it holds none or its file isn't wanted.
pub fn held_ending(plan: Plan) -> Ending? {
  timer = try plan.timer
  if timer.until <= timer.start or not plan.advice.any(it => it.verdict is :running(_)) {
    return none
  }

  plan.timetable.conditions.presence.ending_of(Span { from: timer.start, to: timer.until })
}

// When to pause the running download. That outlasts the held time, since one that has overrun still
// has to be paused.
pub fn pause_at(plan: Plan) -> Minute? {
  claim if result is some(minute) {
    plan.timer is some(running) and running.should_pause and running.until == minute
  }

  // Nobody is told to pause a file that would then have to start over.
  claim if result is not none {
    any item in plan.advice {
      plan.timer?.file_id == item.need.file.id and item.need.file.can_resume
    }
  }

  // Nor is anybody told to unless somebody is there for the last five minutes of the held time.
  claim if result is some(end) and plan.timer is some(running) {
    every minute in running.start..end {
      minute < end - 5 or plan.timetable.conditions.presence.is_there(minute)
    }
  }

  timer = try plan.timer
  can_resume = plan.advice.any(it => it.verdict is :running(_) and it.need.file.can_resume)
  if timer.should_pause and can_resume and held_ending(plan) == :attended {
    timer.until
  } else {
    none
  }
}

// Why the running file can't be counted on to finish in the time that it has, or none if it can.
pub fn warning(plan: Plan) -> Warning? {
  for item in plan.advice {
    if item.verdict is :running(some(:warned(found))) { return found }
  }

  none
}

// When a file that's tried anyway should be here. This reads the diary, since the file may still be
// coming after its lesson has begun, and the plan has no advice on it then.
pub fn timed_arrival(diary: Diary, conditions: Conditions) -> Minute? {
  // Nothing counts twice: what isn't here yet is all fetched after every break and pause of it.
  claim if result is some(by) and diary.timed_file() is some(timed) {
    any from in 0..by {
      timed.kept(diary.attempts) + carried(conditions.forecast, from, by) >= timed.size
        and every attempt in diary.attempts {
          attempt.file_id != timed.id
            or attempt.outcome == :finished
            or attempt.start + attempt.minutes <= from
        }
    }
  }

  file = try diary.timed_file()
  remaining = file.size - file.kept(diary.attempts)
  arrival_anyway(remaining, file.logged_until(diary.attempts), try diary.timer, conditions)
}
