// What the diary has shown about each hour of the week.
import ./attempts { Attempt }
import ./week { HourOfWeek, Minute, Span, hour_of_week, hours_a_week }

// An hour that's been timed for less than this may just have been lucky.
const trusted_minutes = 20

type Total = Int where it >= 0

pub data Evidence {
  attempts: Total = 0,
  minutes: Total = 0,  // An attempt whose length is doubtful adds none.
  drops: Total = 0,
  // These two leave out the attempts whose progress nobody saw.
  timed_minutes: Total = 0,
  kilobytes: Total = 0,
}

pub fn Evidence.is_tried(self) -> Bool { @attempts > 0 }

pub fn Evidence.is_thin(self) -> Bool { @timed_minutes < trusted_minutes }

// The average speed in kilobytes a minute, or none if it's unknown.
pub fn Evidence.speed(self) -> Int? {
  claim (result is none) == (@timed_minutes == 0)
  claim if result is some(speed) {
    speed * @timed_minutes <= @kilobytes < (speed + 1) * @timed_minutes
  }

  if @timed_minutes > 0 { @kilobytes / @timed_minutes } else { none }
}

// The speed that a plan may count on. Some days are slower than the average, so this is four fifths
// of it, and less while the evidence is thin.
pub fn Evidence.safe_speed(self) -> Int {
  claim 0 <= result * 5 <= (@speed() else 0) * 4
  claim result * 20 * 5 <= @kilobytes * 4
  claim if @timed_minutes >= 20 { result == (@speed() else 0) * 4 / 5 }

  if @timed_minutes <= 0 { return 0 }
  @kilobytes / max(@timed_minutes, trusted_minutes) * 4 / 5
}

// How many drops to expect in this many minutes. Each hour starts out with half a drop in half an
// hour against it, so that it has to earn a good name.
pub fn Evidence.expected_drops(self, minutes: Int) -> F64 {
  F64(minutes) * (F64(@drops) + 0.5) / (F64(@minutes) + 30.0)
}

// The chance of at least one drop in a whole hour, or none if nobody has tried it.
pub fn Evidence.drop_chance(self) -> F64? {
  if @is_tried() { 1.0 - (-@expected_drops(60)).exp() } else { none }
}

// Somebody ran a download in this hour, and saw how far it got.
pub spec fn is_timed(attempts: [Attempt], hour: HourOfWeek) -> Bool {
  any attempt in attempts { attempt.ran_during(hour) and attempt.received() is not none }
}

// An attempt whose length is doubtful says nothing of any hour but the one that it broke in.
spec fn is_evidence(attempt: Attempt, hour: HourOfWeek) -> Bool {
  if not attempt.is_length_doubtful() { return attempt.ran_during(hour) }
  attempt.outcome == :broken and attempt.last_hour() == hour
}

// If it was timed in this hour, it averaged no more than `top` kilobytes a minute.
spec fn is_no_faster(attempt: Attempt, hour: HourOfWeek, top: Int) -> Bool {
  received = attempt.received() else return true
  not attempt.ran_during(hour) or received <= top * attempt.minutes
}

// An attempt's kilobytes are shared among its hours by the time that it spent in each.
fn evidence_for(attempts: [Attempt], hour: HourOfWeek) -> Evidence {
  // Every broken attempt counts as a drop, and an attempt's time counts unless that's doubtful.
  claim result.minutes
    == attempts.sum(it => if it.is_length_doubtful() { 0 } else { it.minutes_in(hour) })
  claim result.kilobytes
    == attempts.sum(it => (it.received() else 0) * it.minutes_in(hour) / it.minutes)
  claim result.timed_minutes
    == attempts.sum(it => if it.received() is none { 0 } else { it.minutes_in(hour) })
  claim result.drops == attempts.count(it => it.outcome == :broken and it.last_hour() == hour)
  claim result.is_tried() == any attempt in attempts { is_evidence(attempt, hour) }
  claim result.is_tried() or result.timed_minutes == 0
  claim (result.timed_minutes > 0) == is_timed(attempts, hour)

  // No hour is taken to be faster than the fastest download that ran in it.
  claim every top: Int {
    if every attempt in attempts { is_no_faster(attempt, hour, top) } {
      result.kilobytes <= top * result.timed_minutes
    }
  }

  var evidence = Evidence {}
  for attempt in attempts {
    minutes = if attempt.is_length_doubtful() { 0 } else { attempt.minutes_in(hour) }
    has_dropped = attempt.outcome == :broken and attempt.last_hour() == hour
    evidence.minutes += minutes
    if minutes > 0 or has_dropped { evidence.attempts += 1 }
    if has_dropped { evidence.drops += 1 }
    if attempt.received() is some(received) {
      evidence.timed_minutes += minutes
      evidence.kilobytes += received * minutes / attempt.minutes
    }
  }

  evidence
}

pub type Forecast { pub readonly hours: List<Evidence> } where hours.size == hours_a_week

pub fn learn(attempts: [Attempt]) -> Forecast {
  claim every hour in 0..hours_a_week { result.hours[hour] == evidence_for(attempts, hour) }

  // An hour that nobody has tried has no speed, whatever the hours around it were like.
  claim every hour in 0..hours_a_week {
    if not (any attempt in attempts { attempt.ran_during(hour) }) {
      result.hours[hour].speed() is none and result.hours[hour].safe_speed() == 0
    }
  }

  // An hour has a speed just when somebody saw the progress of a download that ran in it.
  claim every hour in 0..hours_a_week {
    (result.hours[hour].speed() is not none) == is_timed(attempts, hour)
  }

  Forecast { hours: List.filled_by(hours_a_week, hour => evidence_for(attempts, hour)) }
}

pub fn Forecast.at(self, minute: Minute) -> Evidence { @hours[hour_of_week(minute)] }

pub fn Forecast.has_speeds_through(self, span: Span) -> Bool {
  claim result == every minute in span.from..span.to { @at(minute).speed() is not none }

  for minute in span.from..span.to {
    if @at(minute).speed() is none { return false }
  }

  true
}

// Logging an attempt whose end nobody saw, or a break whose progress nobody saw, changes no hour
// but the one that it broke in, if it did. There it adds only a drop, which can't make it look
// safer.
pub proof fn doubtful_lengths_never_reassure(
  attempts: [Attempt],
  logged: Attempt,
  hour: HourOfWeek,
) {
  require logged.is_end_unseen or (logged.outcome == :broken and logged.reached is none)
  require attempts.size < Size.max_items()

  spec has_dropped = logged.outcome == :broken and logged.last_hour() == hour
  claim if learn(attempts) returns before and learn(attempts + [logged]) returns after {
    after.hours[hour].drops == before.hours[hour].drops + Int(has_dropped)
      and after.hours[hour].minutes == before.hours[hour].minutes
      and after.hours[hour].speed() == before.hours[hour].speed()
      and after.hours[hour].safe_speed() == before.hours[hour].safe_speed()
      and after.hours[hour].is_tried() == (before.hours[hour].is_tried() or has_dropped)
  }
}
