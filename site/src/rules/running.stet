// Which of a running download's minutes count, and what they can fetch. A stopwatch can start
// between the five-minute marks, so this goes by the minute, where the odds go by the slot.
import ./attempts { FileSize }
import ./diary { Timer }
import ./forecast { Forecast }
import ./lessons { Need }
import ./odds { slot_minutes }
import ./room { carried }
import ./timetable { Conditions }
import ./verdicts { Reason }
import ./week { Minute, Span }

pub type Progress = arrived(at: Minute) | short(left: FileSize)

// How far a download of this size gets between these times, if nothing breaks.
pub fn progress_of(size: FileSize, from: Minute, to: Minute, forecast: Forecast) -> Progress {
  claim match result {
    :arrived(at) => from < at <= to
      and carried(forecast, from, at) >= size
      and every end in from..at { carried(forecast, from, end) < size }
    :short(left) => left == size - carried(forecast, from, to)
      and every end in from..=to { carried(forecast, from, end) < size }
  }

  var kilobytes = 0
  for minute in from..to {
    invariant kilobytes == carried(forecast, from, minute)

    kilobytes += forecast.at(minute).safe_speed()
    if kilobytes >= size { return :arrived(minute + 1) }
  }

  :short(size - kilobytes)
}

// When these runs, taken in turn, have fetched the file. One that can't resume starts over in each.
fn fetched_at(need: Need, runs: [Span], forecast: Forecast) -> Minute? {
  var size = need.remaining
  for run in runs {
    match progress_of(size, run.from, run.to, forecast) {
      :arrived(at) => return at
      :short(left) => if need.file.can_resume { size = left }
    }
  }

  none
}

// The part of this time that no attempt has logged. A minute that's past counts until it's logged,
// since nobody knows yet what it fetched.
fn unlogged(from: Minute, to: Minute, logged_until: Int) -> Span? {
  first = max(from, logged_until)
  if first < to { Span { from: first, to } } else { none }
}

// The five-minute mark by which a running file's rows say that it should be here. `times` are its
// held time and then those rows. Each row is an instruction to start, so it's a run of its own even
// if it touches the time before.
pub fn arrival_in(times: [Span], need: Need, forecast: Forecast) -> Minute? {
  runs = times.filter_map(span => unlogged(span.from, span.to, need.logged_until))
  (try fetched_at(need, runs, forecast)).ceil_div(slot_minutes) * slot_minutes
}

// A download that's started at `from` has this much by `to`, and has had power until it did.
pub spec fn is_here_by(size: Int, from: Minute, to: Int, conditions: Conditions) -> Bool {
  any end in from..=to {
    carried(conditions.forecast, from, end) >= size
      and every minute in from..end { conditions.power.is_on(minute) }
  }
}

// The end of the held time, if a file that's tried anyway would be here by then. Unlike one that
// has a sitting, it counts on nothing after the power goes, even if it resumes, since no plan has
// anybody start it again.
pub fn arrival_anyway(
  remaining: FileSize,
  logged_until: Int,
  timer: Timer,
  conditions: Conditions,
) -> Minute? {
  claim result
    == if logged_until < timer.until
        and is_here_by(remaining, max(timer.start, logged_until), timer.until, conditions) {
          some(timer.until)
        } else {
          none
        }

  held = try unlogged(timer.start, timer.until, logged_until)
  power_goes = conditions.power.lasts_until(held.from, held.to)
  progress = progress_of(remaining, held.from, power_goes, conditions.forecast)
  if progress is :arrived(_) { timer.until } else { none }
}

// Why the running file is on the stick list, or none if it isn't.
pub fn why_flagged(need: Need, timer: Timer, conditions: Conditions) -> Reason? {
  // It's only said that it can't finish if the speed is known for all the held time that counts.
  claim if result is some(:warned(:falls_short)) {
    every minute in timer.start..timer.until {
      if need.logged_until <= minute < need.due and conditions.power.is_on(minute) {
        conditions.forecast.at(minute).speed() is not none
      }
    }
  }

  runs = runs_before_lesson(need, timer, conditions)
  is_in_time = if timer.is_tried_anyway {
    arrival_anyway(need.remaining, need.logged_until, timer, conditions) is some(by)
      and by <= need.due
  } else {
    fetched_at(need, runs, conditions.forecast) is not none
  }

  if not is_in_time {
    is_known = runs.all(run => conditions.forecast.has_speeds_through(run))
    return :warned(if is_known { :falls_short } else { :speed_unknown })
  }

  if timer.is_tried_anyway { return :tried_anyway }
  if timer.is_last_try { :being_tried } else { none }
}

// The held and kept minutes that have power, aren't logged and come before the lesson. The warning
// is about the best that could happen, so times that touch make one run, and a kept sitting counts
// even if it has lost its row.
fn runs_before_lesson(need: Need, timer: Timer, conditions: Conditions) -> List<Span> {
  claim every run in result {
    every minute in run.from..run.to {
      need.logged_until <= minute < need.due and conditions.power.is_on(minute)
    }
  }

  claim every minute in timer.start..timer.until {
    if need.logged_until <= minute < need.due and conditions.power.is_on(minute) {
      any run in result { run.has(minute) }
    }
  }

  usable = Timer { ..timer, later: timer.later.filter_map(it => startable_part(it, conditions)) }
  end = max(timer.until, timer.later.map(span => span.to).max() else 0)
  whole = unlogged(timer.start, min(end, need.due), need.logged_until) else return []
  var runs = List<Span>()
  for minute in whole.from..whole.to {
    if not (usable.has(minute) and conditions.power.is_on(minute)) { continue }
    if runs.last()?.to == minute {
      runs[runs.size - 1].to += 1
    } else {
      runs.push(Span { from: minute, to: minute + 1 })
    }
  }

  runs
}

// A kept sitting from its first mark with somebody there, and with some power to start it by.
// `Conditions.rest_of` gives what's listed of it, and differs twice. That drops the minutes that
// are past, which count here until they're logged. And it ignores the power, since a sitting with
// a cut in it isn't listed at all, while here the minutes around the cut still count.
fn startable_part(kept: Span, conditions: Conditions) -> Span? {
  for from in kept.from..kept.to {
    if not conditions.presence.can_start_at(from) { continue }
    if conditions.power.stretches_in(from, from + slot_minutes).is_empty() { continue }
    return Span { from, to: kept.to }
  }

  none
}
