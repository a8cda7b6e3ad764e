// Short ways to write the values that tests need.
import time { Date, TimeOfDay }
import ./attempts { Attempt }
import ./lessons { LessonFile, Need }
import ./power { Period }
import ./week { Minute, Span, Weekday, minutes_a_day }

// Day 0 is Monday, March 1, 2027. A page test's clock starts at 09:00 on that day.
pub fn at(day: Int, clock: Str) -> Minute {
  date = Date { year: 2027, month: 3, day: 1 }.plus_days(day) else panic("not a day")
  week.minute_at(date, TimeOfDay.parse(clock) else panic("not a time")) else panic("out of range")
}

pub fn finished(start: Minute, minutes: Int, megabytes: Int) -> Attempt {
  Attempt {
    id: "{start}",
    name: "Test",
    start,
    minutes,
    size: megabytes * 1000,
    outcome: :finished,
  }
}

// An attempt at a file of 1,000 MB, which broke after this many of them.
pub fn broken(start: Minute, minutes: Int, megabytes: Int?) -> Attempt {
  var attempt = Attempt { ..finished(start, minutes, 1000), outcome: :broken }
  if megabytes is some(count) { attempt.reached = count * 1000 }
  attempt
}

pub fn span(day: Int, from: Str, to: Str) -> Span { Span { from: at(day, from), to: at(day, to) } }

pub fn period(days: List<Weekday>, from: Str, to: Str) -> Period {
  Period { days, from: at(0, from) % minutes_a_day, to: at(0, to) % minutes_a_day }
}

// Ten weeks in which this span never dropped, and plans may count on four fifths of this speed.
pub fn steady_weeks(hours: Span, megabytes_a_minute: Int) -> List<Attempt> {
  List.filled_by(10, weeks => {
    start = hours.from - (weeks + 1) * week.minutes_a_week
    finished(start, hours.minutes(), hours.minutes() * megabytes_a_minute)
  })
}

pub fn need(name: Str, megabytes: Int, due: Minute, can_resume: Bool = false) -> Need {
  file = LessonFile { id: name, name, size: megabytes * 1000, can_resume }
  Need { file, lesson: "Test", due, remaining: file.size }
}
