// Time as the school's wall clock shows it. A connection's habits and a generator's hours both
// follow that clock, so the rules know nothing of time zones.
import json { Json }
import time { Date, TimeOfDay }

pub const minutes_a_day = 24 * 60
pub const minutes_a_week = 7 * minutes_a_day
pub const hours_a_week = 7 * 24

const first_monday = Date { year: 2000, month: 1, day: 3 }

pub const last_minute = 365_000 * minutes_a_day

// Minutes since the first Monday of the year 2000 began. The limit is a thousand years later.
pub type Minute = Int where 0 <= it <= last_minute
pub type MinuteOfDay = Int where 0 <= it < minutes_a_day

// Both of these count from 0, at the start of Monday.
pub type Weekday = Int where 0 <= it < 7
pub type HourOfWeek = Int where 0 <= it < hours_a_week

// A stretch of time, which includes `from` and stops just before `to`.
pub data Span is Json { from: Minute, to: Minute } where from < to

pub fn Span.minutes(self) -> Int { @to - @from }

pub fn Span.has(self, minute: Int) -> Bool { @from <= minute < @to }

pub fn Span.overlaps(self, other: Span) -> Bool {
  claim result == any minute in @from..@to { other.has(minute) }

  @from < other.to and other.from < @to
}

// They may still overlap.
pub spec fn are_sorted_by_start(spans: [Span]) -> Bool {
  every later in 0..spans.size {
    every earlier in 0..later { spans[earlier].from <= spans[later].from }
  }
}

// Each is over before the next begins.
pub spec fn are_one_after_another(spans: [Span]) -> Bool {
  every later in 0..spans.size {
    every earlier in 0..later { spans[earlier].to <= spans[later].from }
  }
}

// Weekly hours, which begin at `from` on each of these days. If `to` isn't later than that, they
// last until `to` on the next day.
pub data Period is Json { days: List<Weekday>, from: MinuteOfDay, to: MinuteOfDay }

// How many minutes it lasts, from one to a whole day.
spec fn Period.length(self) -> Int { (@to - @from - 1).floor_mod(minutes_a_day) + 1 }

pub fn Period.covers(self, minute: Minute) -> Bool {
  // It began, on one of its days, less than its length ago.
  claim result == any day in @days {
    (minute - (day * minutes_a_day + @from)).floor_mod(minutes_a_week) < @length()
  }

  (today, clock) = (weekday(minute), minute % minutes_a_day)
  if @from < @to { return @days.has(today) and @from <= clock < @to }

  yesterday = (today + 6) % 7
  (@days.has(today) and clock >= @from) or (@days.has(yesterday) and clock < @to)
}

pub fn weekday(minute: Minute) -> Weekday { minute / minutes_a_day % 7 }

pub fn hour_of_week(minute: Int) -> HourOfWeek {
  // The hours are counted off from the first Monday, and start again after each 168.
  claim result == minute.floor_div(60).floor_mod(168)

  minute.floor_mod(minutes_a_week) / 60
}

pub fn start_of_day(minute: Minute) -> Minute { minute - minute % minutes_a_day }

pub fn minute_of_day(clock: TimeOfDay) -> MinuteOfDay { clock.hour * 60 + clock.minute }

// Returns none for a date that a Minute can't hold, such as one whose year is half typed.
pub fn minute_at(date: Date, clock: TimeOfDay) -> Minute? {
  // The rules' days and hours are those of the calendar and the clock.
  claim if result is some(minute) {
    weekday(minute) == date.weekday() - 1
      and minute % minutes_a_day == clock.hour * 60 + clock.minute
      and hour_of_week(minute) == (date.weekday() - 1) * 24 + clock.hour
  }

  claim if 2001 <= date.year <= 2998 { result is not none }

  Minute.of(time.days_between(first_monday, date) * minutes_a_day + minute_of_day(clock))
}

pub fn date_of(minute: Minute) -> Date {
  first_monday.plus_days(minute / minutes_a_day) else panic("every Minute has a date")
}

pub fn clock_of(minute: Minute) -> TimeOfDay {
  TimeOfDay.from_ms_since_midnight(minute % minutes_a_day * 60_000)
}

// For a form's two fields, either of which may be blank.
pub fn read_minute(date: Date?, clock: TimeOfDay?) -> Minute? { minute_at(try date, try clock) }
