// How sizes, speeds and times are written, the same on every screen.
import locale
import messages
import ./rules/week { HourOfWeek, Minute, Span, Weekday, date_of, minutes_a_day }

pub fn size(kilobytes: Int) -> Text {
  if kilobytes >= 1_000_000 {
    return "{locale.number(F64(kilobytes) / 1_000_000.0, max_decimals: 2)} GB"
  }

  megabytes(kilobytes)
}

pub fn megabytes(kilobytes: Int) -> Text {
  "{locale.number(F64(kilobytes) / 1000.0, max_decimals: 2)} MB"
}

// Speeds are in megabytes an hour, which can be compared with a file's size at a glance.
pub fn megabytes_an_hour(kilobytes_a_minute: Int) -> Text {
  rate = F64(kilobytes_a_minute * 60) / 1000.0
  locale.number(rate, max_decimals: if rate < 10.0 { 1 } else { 0 })
}

pub fn speed(kilobytes_a_minute: Int) -> Text { "{megabytes_an_hour(kilobytes_a_minute)} MB/h" }

pub fn length(minutes: Int) -> Text {
  if minutes < 60 { return "{minutes} min" }
  if minutes % 60 == 0 { "{minutes / 60} h" } else { "{minutes / 60} h {minutes % 60} min" }
}

pub fn clock(minute: Int) -> Text {
  "{(minute % minutes_a_day / 60).zero_pad(2)}:{(minute % 60).zero_pad(2)}"
}

pub fn clocks(span: Span) -> Text { "{clock(span.from)}–{clock(span.to)}" }

pub fn weekday(day: Weekday) -> Text { locale.weekday_name(day + 1, short: true) }

pub fn hour(hour_of_week: HourOfWeek) -> Text {
  "{locale.weekday_name(hour_of_week / 24 + 1)} {clock(hour_of_week * 60)}"
}

pub fn date(minute: Minute) -> Text {
  "{weekday(week.weekday(minute))}, {locale.date(date_of(minute), :month_and_day)}"
}

pub fn day(minute: Minute, now: Minute) -> Text {
  match minute / minutes_a_day - now / minutes_a_day {
    0 => say(:today)
    1 => say(:tomorrow)
    else => date(minute)
  }
}

pub fn moment(minute: Minute) -> Text { "{date(minute)}, {clock(minute)}" }

table Say  | text: Literal? {
  today    | `Today`
  tomorrow | `Tomorrow`
}

Say is translated
