// One line of the diary: somebody started a download, and it finished or it didn't.
import fields
import json { Json }
import ./week { HourOfWeek, Minute, hour_of_week, minutes_a_day, minutes_a_week }

pub const longest_attempt = 3 * minutes_a_day

// Sizes go up to a terabyte.
pub type Kilobytes = Int where 0 <= it <= 1_000_000_000
pub type FileSize = Kilobytes where it >= 1
pub type Length = Int where 1 <= it <= longest_attempt

// A download that's `stopped` was paused or lost its power, so the connection isn't to blame.
pub type Outcome = finished | broken | stopped
pub Outcome is Json

pub data Attempt is Json {
  key id: Text,
  name: Text,
  file_id: Text? = none,  // The lesson's file that it was for, if any.
  start: Minute,
  minutes: Length,
  size: FileSize,
  outcome: Outcome,
  resumed_from: Kilobytes = 0,
  reached: Kilobytes? = none,       // How far an unfinished one got, if anybody saw.
  is_resumed_unseen: Bool = false,  // If so, `resumed_from` is only the least that was there.
  is_end_unseen: Bool = false,      // If so, `minutes` is only a guess.
} where resumed_from < size and resumed_from <= (reached else size) <= size

pub Attempt is fields.Fields

// How much came down the line during this attempt, or none unless somebody saw both its ends.
pub fn Attempt.received(self) -> Kilobytes? {
  claim (result is none)
    == (@is_resumed_unseen or @is_end_unseen or (@outcome != :finished and @reached is none))
  claim if result is some(received) {
    @resumed_from + received == if @outcome == :finished { @size } else { @reached else 0 }
  }

  if @is_resumed_unseen or @is_end_unseen { return none }
  reached = if @outcome == :finished { @size } else { try @reached }
  reached - @resumed_from
}

// Whether it may have ended long before the end that was logged. That's so if it's marked as one
// whose end nobody saw, and also of a break whose progress nobody saw, which may only have been
// found then.
pub fn Attempt.is_length_doubtful(self) -> Bool {
  claim result == (@is_end_unseen or (@outcome is :broken and @reached is none))

  @is_end_unseen or (@outcome == :broken and @reached is none)
}

// Its average, in kilobytes a minute.
pub fn Attempt.speed(self) -> Int? { (try @received()) / @minutes }

// The hour of its last minute, which is when a broken attempt's connection dropped.
pub fn Attempt.last_hour(self) -> HourOfWeek {
  // One that ends on the stroke of an hour isn't blamed on the hour that's just beginning.
  spec hours_touched = (@start % 60 + @minutes).ceil_div(60)
  claim result == (hour_of_week(@start) + hours_touched - 1) % 168
  claim @ran_during(result)

  hour_of_week(@start + @minutes - 1)
}

pub spec fn Attempt.ran_during(self, hour: HourOfWeek) -> Bool {
  any minute in @start..@start + @minutes { hour_of_week(minute) == hour }
}

// How many of its minutes fell in this hour of the week.
pub fn Attempt.minutes_in(self, hour: HourOfWeek) -> Int {
  claim 0 <= result <= 60
  claim (result > 0) == @ran_during(hour)

  // An attempt that begins on Sunday night may run on into the next week's hours.
  from = @start % minutes_a_week
  opens = if hour < hour_of_week(@start) { hour * 60 + minutes_a_week } else { hour * 60 }
  first = max(from, opens)
  proof one_minute_is_enough(self, @start + first - from, hour)
  max(0, min(from + @minutes, opens + 60) - first)
}

proof fn one_minute_is_enough(attempt: Attempt, minute: Int, hour: HourOfWeek) {
  claim if attempt.start <= minute < attempt.start + attempt.minutes
      and hour_of_week(minute) == hour {
    attempt.ran_during(hour)
  }
}
