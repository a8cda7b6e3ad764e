// Short ways to write the values that tests need.
import random
import time { Date, TimeOfDay }
import ./attempts { Attempt }
import ./diary { Caution, Diary }
import ./lessons { Lesson, LessonFile, Need }
import ./planner { make_plan }
import ./power { Power }
import ./verdicts { Verdict }
import ./week { Minute, Period, Span, Weekday, minutes_a_day }

// A generated number that's small enough to use as a size, an hour or an offset.
pub type Small = Int where 0 <= it <= 47

// Day 0 is Monday, March 1, 2027. A page test's clock starts at 09:00 on that day.
pub fn at(day: Int, clock: Str) -> Minute {
  date = Date { year: 2027, month: 3, day: 1 }.plus_days(day) else panic("not a day")
  week.minute_at(date, TimeOfDay.parse(clock) else panic("not a time")) else panic("out of range")
}

pub fn finished(start: Minute, minutes: Int, megabytes: Int) -> Attempt {
  Attempt {
    id: "{start}",
    name: "Test",
    start,
    minutes,
    size: megabytes * 1000,
    outcome: :finished,
  }
}

// An attempt at a file of 1,000 MB, which broke after this many of them.
pub fn broken(start: Minute, minutes: Int, megabytes: Int?) -> Attempt {
  var attempt = Attempt { ..finished(start, minutes, 1000), outcome: :broken }
  if megabytes is some(count) { attempt.reached = count * 1000 }
  attempt
}

// A break of this file, which had reached this percentage of it, or else wasn't watched.
pub fn break_of(file: LessonFile, start: Minute, minutes: Int, percent: Int?) -> Attempt {
  var attempt = Attempt { ..broken(start, minutes, none), file_id: file.id, size: file.size }
  if percent is some(share) { attempt.reached = file.size * share / 100 }
  attempt
}

pub fn span(day: Int, from: Str, to: Str) -> Span { Span { from: at(day, from), to: at(day, to) } }

pub fn period(days: List<Weekday>, from: Str, to: Str) -> Period {
  Period { days, from: at(0, from) % minutes_a_day, to: at(0, to) % minutes_a_day }
}

// Ten weeks in which this span never dropped, and plans may count on four fifths of this speed.
pub fn steady_weeks(hours: Span, megabytes_a_minute: Int) -> List<Attempt> {
  List.filled_by(10, weeks => {
    start = hours.from - (weeks + 1) * week.minutes_a_week
    finished(start, hours.minutes(), hours.minutes() * megabytes_a_minute)
  })
}

// Two hours, in which a plan can count on 480 MB.
pub fn steady_mondays() -> List<Attempt> { steady_weeks(span(0, "08:00", "10:00"), 5) }

// A lesson with one file, whose name is also its id.
pub fn lesson(name: Str, megabytes: Int, start: Minute, can_resume: Bool = false) -> Lesson {
  file = LessonFile { id: name, name, size: megabytes * 1000, can_resume }
  Lesson { id: name, title: "{name} class", start, files: [file] }
}

// What such a lesson needs, if its file has never been tried.
pub fn need(name: Str, megabytes: Int, due: Minute, can_resume: Bool = false) -> Need {
  wanting = lesson(name, megabytes, due, can_resume: can_resume)
  Need { file: wanting.files[0], lesson: wanting.title, due, remaining: wanting.files[0].size }
}

// A school that has power on weekdays from 08:00 to 16:00.
pub fn school(attempts: [Attempt], lessons: [Lesson]) -> Diary {
  power = Power { periods: [period([0, 1, 2, 3, 4], "08:00", "16:00")] }
  Diary { attempts, lessons, power }
}

// As they are at 07:00 on Monday, in the order of their lessons.
pub fn verdicts_in(diary: Diary) -> List<Verdict> {
  make_plan(diary, at(0, "07:00")).advice.map(it => it.verdict)
}

// A school that has tried a few hours on three days, with every kind of attempt. Its power may run
// past midnight, and one of its files may be partly here.
pub fn made_up_school(seed: Int) -> Diary {
  var rng = random.new(seed), attempts = List<Attempt>(), lessons = List<Lesson>()
  usual = at(0, "00:00") + [8, 13, 22][rng.below(3)] * 60
  for day in 0..3 {
    (speed, risk) = (rng.between(2, 6), rng.below(4))
    for weeks in 1..=rng.between(1, 6) {
      start = usual + (day - weeks * 7) * 1440 + rng.below(2) * 60
      minutes = rng.between(1, 2) * 60
      attempts.push(match rng.below(10) {
        0 => broken(start, minutes, none)
        1 => Attempt { ..broken(start, minutes, minutes * speed), outcome: :stopped }
        roll if roll < 2 + risk => broken(start, minutes, minutes * speed)
        else => finished(start, minutes, minutes * speed)
      })
    }
  }

  for index in 0..rng.between(1, 4) {
    can_resume = rng.chance(0.5)
    megabytes = rng.between(5, if can_resume { 600 } else { 250 })
    start = usual + [0, 1, 2, 2, 3, 3][rng.below(6)] * 1440 + rng.between(-60, 240)
    lessons.push(lesson("{index}", megabytes, start, can_resume: can_resume))
  }

  attempts.push(Attempt { ..broken(usual - 7 * 1440, 20, rng.below(80)), file_id: "0" })
  (on, cut) = (usual - 30 + rng.below(60), usual + rng.below(3) * 1440 + rng.below(180))
  power = Power {
    periods: [Period { days: [0, 1, 2], from: on % 1440, to: (on + rng.between(90, 240)) % 1440 }],
    cuts: [Span { from: cut, to: cut + rng.between(1, 20) }],
  }

  Diary { attempts, lessons, power, caution: Caution.all[rng.below(3)] }
}

// Such a school, with somebody there for a few spells of its usable hours, and perhaps an absence.
// Nobody saw some of its attempts end.
pub fn staffed_school(seed: Int) -> Diary {
  var diary = made_up_school(seed), rng = random.new(seed + 1)
  on = diary.power.periods[0].from
  for spell in 0..rng.below(4) {
    from = on + spell * 60 + rng.between(-20, 30)
    days: List<Weekday> = if rng.chance(0.7) { [0, 1, 2, 3] } else { [rng.below(3)] }
    to = from + rng.between(5, 70)
    diary.presence.periods.push(Period { days, from: from % 1440, to: to % 1440 })
  }

  if diary.presence.periods.is_empty() or rng.chance(0.3) {
    from = at(rng.below(3), "00:00") + on + rng.below(120)
    diary.presence.absences.push(Span { from, to: from + rng.between(1, 120) })
  }

  for edit attempt in diary.attempts { attempt.is_end_unseen = rng.chance(0.1) }
  diary
}
