// How sizes, speeds and times are written, the same on every screen.
import locale
import messages
import ./rules/attempts { Outcome }
import ./rules/week { HourOfWeek, Minute, Span, Weekday, date_of, minutes_a_day }

pub fn size(kilobytes: Int) -> Text {
  if kilobytes >= 1_000_000 {
    return "{locale.number(F64(kilobytes) / 1_000_000.0, max_decimals: 2)} GB"
  }

  megabytes(kilobytes)
}

pub fn megabytes(kilobytes: Int) -> Text {
  "{locale.number(F64(kilobytes) / 1000.0, max_decimals: 2)} MB"
}

// Speeds are in megabytes an hour, which can be compared with a file's size at a glance.
pub fn megabytes_an_hour(kilobytes_a_minute: Int) -> Text {
  rate = F64(kilobytes_a_minute * 60) / 1000.0
  locale.number(rate, max_decimals: if rate < 10.0 { 1 } else { 0 })
}

pub fn speed(kilobytes_a_minute: Int) -> Text { "{megabytes_an_hour(kilobytes_a_minute)} MB/h" }

pub fn length(minutes: Int) -> Text {
  if minutes < 60 { return "{minutes} min" }
  if minutes % 60 == 0 { "{minutes / 60} h" } else { "{minutes / 60} h {minutes % 60} min" }
}

pub fn clock(minute: Int) -> Text {
  "{(minute % minutes_a_day / 60).zero_pad(2)}:{(minute % 60).zero_pad(2)}"
}

pub fn clocks(span: Span) -> Text { "{clock(span.from)}–{clock(span.to)}" }

pub fn weekday(day: Weekday) -> Text { locale.weekday_name(day + 1, short: true) }

pub fn hour(hour_of_week: HourOfWeek) -> Text {
  "{locale.weekday_name(hour_of_week / 24 + 1)} {clock(hour_of_week * 60)}"
}

pub fn date(minute: Minute) -> Text {
  "{weekday(week.weekday(minute))}, {locale.date(date_of(minute), :month_and_day)}"
}

pub fn day(minute: Minute, now: Minute) -> Text {
  match minute / minutes_a_day - now / minutes_a_day {
    0 => say(:today)
    1 => say(:tomorrow)
    else => date(minute)
  }
}

pub fn moment(minute: Minute) -> Text { "{date(minute)}, {clock(minute)}" }

pub fn outcome(ending: Outcome) -> Text {
  match ending {
    :finished => say(:finished)
    :broken => say(:broken)
    :stopped => say(:stopped)
  }
}

pub fn here_by(when: Text) -> Text { say(:here_by(when)) }

pub fn pause_at(minute: Minute) -> Text { say(:pause(clock(minute))) }

// `back` is when somebody is next there, if anybody ever is.
pub fn leave_running(back: Minute?, now: Minute) -> Text {
  minute = back else return say(:leave_for_good)
  when = match minute / minutes_a_day - now / minutes_a_day {
    0 => say(:today_at(clock(minute)))
    1 => say(:tomorrow_at(clock(minute)))
    else => say(:on_day_at(date(minute), clock(minute)))
  }

  say(if now < minute { :leave(when) } else { :was_left(when) })
}

pub fn printed_on(now: Minute) -> Text { say(:printed(moment(now))) }

pub fn example_warning() -> Text { say(:example) }

pub fn not_saved() -> Text { say(:not_saved) }

pub fn last_try() -> Text { say(:last_try) }

pub fn undo() -> Text { say(:undo) }

table Say                            | text: Literal? {
  today                              | `Today`
  tomorrow                           | `Tomorrow`
  finished                           | `Finished`
  broken                             | `Broke`
  stopped                            | `Paused`
  last_try                           | `Last try`
  undo                               | `Undo`
  here_by(when: Text)                | `Should be here by {when} if nothing breaks.`
  pause(clock: Text)                 | `Pause it at {clock}, and resume at its next sitting.`
  today_at(clock: Text)              | `today at {clock}`
  tomorrow_at(clock: Text)           | `tomorrow at {clock}`
  on_day_at(date: Text, clock: Text) | `on {date} at {clock}`
  leave(when: Text)                  | `Leave it running. Somebody is next there {when}.`
  was_left(when: Text)               | `It was left running, and somebody was due back {when}.`
  leave_for_good                     | `Leave it running. Our hours have nobody there again.`
  printed(when: Text)                | `Printed on {when}. “Today” means that day.`
  not_saved                          | `That couldn’t be saved. Save a copy before you close this page.`
  example                            | `This is a made-up school to try things on. Nothing you change here is saved.`
}

Say is translated
