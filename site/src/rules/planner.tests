import ./attempts { Attempt }
import ./diary { Caution, Timer }
import ./lessons { Lesson }
import ./model { can_start, from_first_starts, hours_from, play_out, usable_times }
import ./outlook { Outlook }
import ./power { Power }
import ./presence { Presence }
import ./samples {
  Small, at, broken, finished, lesson, made_up_school, period, school, span, staffed_school,
  steady_mondays, steady_weeks, verdicts_in,
}
import ./verdicts { Reason, Verdict }
import ./week { MinuteOfDay, Period, Span }

test "each kind of file that can't be planned gets its own reason" {
  due = at(2, "09:00")
  expect verdicts_in(school([], [lesson("a", 1, due)])) == [:stick(:no_hours)]
  expect verdicts_in(school(steady_mondays(), [lesson("a", 481, due)])) == [:stick(:too_big)]
  expect verdicts_in(school(steady_mondays(), [lesson("a", 480, due)])) == [:stick(:no_retry)]
  expect verdicts_in(school(steady_mondays(), [lesson("a", 481, at(20, "09:00"))]))
    == [:stick(:too_big)]
  expect verdicts_in(school(steady_mondays(), [lesson("a", 200, due), lesson("b", 200, due)]))
    is [:download(_), :stick(:crowded_out)]
}

// It needs two whole mornings, and the fortnight that starts at 09:00 has only one.
test "a far file isn't given up on because the days planned start in the middle of its hours" {
  diary = school(steady_mondays(), [lesson("a", 400, at(40, "09:00"))])
  expect make_plan(diary, at(0, "09:00")).advice[0].verdict == :later
}

test "known hours are no use without power" {
  evening = steady_weeks(span(0, "16:00", "20:00"), 5)
  expect verdicts_in(school(evening, [lesson("a", 1, at(2, "09:00"))])) == [:stick(:no_hours)]
}

test "on a line that keeps dropping, only the file that resumes is worth trying" {
  attempts = List.filled_by(16, i => broken(at(-7, "08:00") + i * 15, 15, 75))
  due = at(2, "09:00")
  expect verdicts_in(school(attempts, [lesson("a", 240, due)])) is [:stick(:too_risky(_))]
  expect verdicts_in(school(attempts, [lesson("a", 240, due, can_resume: true)])) is [:download(_)]
}

fn long_and_short() -> List<Attempt> {
  steady_mondays() + steady_weeks(span(0, "14:00", "15:00"), 4)
}

test "an urgent file gives up the one long stretch if it can manage without it" {
  wanted = [
    lesson("urgent", 100, at(1, "09:00"), can_resume: true),
    lesson("whole", 200, at(2, "09:00")),
  ]
  expect verdicts_in(school(long_and_short(), wanted)) is [:download(_), :download(_)]
}

test "a lesson that's months away doesn't send this week's file to the stick" {
  wanted = [
    lesson("urgent", 100, at(1, "09:00"), can_resume: true),
    lesson("whole", 200, at(2, "09:00")),
    lesson("far", 220, at(60, "09:00")),
  ]

  expect verdicts_in(school(long_and_short(), wanted))[..2] is [:download(_), :download(_)]
}

// The two hours still carry 460 MB.
test "a short cut costs a file only its own minutes" {
  var diary = school(steady_mondays(), [lesson("a", 400, at(2, "09:00"), can_resume: true)])
  diary.power.cuts.push(span(0, "09:00", "09:05"))
  expect make_plan(diary, at(0, "07:00")).timetable.sittings_of("a")
    == [span(0, "08:00", "09:00"), span(0, "09:05", "09:55")]
}

test "a sitting starts as soon as somebody is there for five minutes, on a quarter hour or not" {
  var diary = school(steady_mondays(), [lesson("a", 20, at(2, "09:00"))])
  diary.presence.periods.push(period([0], each("08:16", "08:20"), "10:00"))
  expect make_plan(diary, at(0, "07:00")).timetable.sittings_of("a") == [span(0, "08:20", "08:35")]
}

test "the plan waits for the download that's running" {
  var diary =
    school(steady_mondays(), [lesson("a", 20, at(2, "09:00")), lesson("b", 20, at(3, "09:00"))])
  diary.timer = Timer { file_id: "a", start: at(0, "08:00"), until: at(0, "08:31") }
  plan = make_plan(diary, at(0, "08:10"))
  expect plan.advice[0].verdict == :running(none)
  expect plan.timetable.bookings.map(it => it.span) == [span(0, "08:35", "08:50")]
}

test "the quarter of an hour is never rounded down, even if the clock has been put back" {
  var diary = school(steady_mondays(), [lesson("a", 20, at(2, "09:00"))])
  start = at(0, each("08:00", "08:05"))
  diary.timer = Timer { file_id: none, start, until: start }
  expect make_plan(diary, at(0, "08:01")).timetable.sittings_of("a") == [span(0, "08:20", "08:35")]
}

test "kept sittings that were edited by hand to overlap, and to end mid-slot, break no rule" {
  var diary =
    school(steady_mondays(), [lesson("a", 20, at(2, "09:00")), lesson("b", 20, at(3, "09:00"))])
  later = [span(0, "08:00", "08:31"), span(0, "08:20", "08:42")]
  diary.timer = Timer { file_id: "a", start: at(0, "07:00"), until: at(0, "07:30"), later }
  expect make_plan(diary, at(0, "07:10")).timetable.bookings.map(it => it.span)
    == [span(0, "08:00", "08:31"), span(0, "08:45", "09:00")]
}

test "every file gets advice, and a planned one has the time and the odds that were asked for" (
  tried: [(Small, Small, Bool); 6],
  files: [(Small, Small, Bool); 4],
  hours: (MinuteOfDay, MinuteOfDay),
  cut: Small,
  now: Small,
  caution: Caution,
) {
  midnight = at(0, "00:00")
  attempts = tried.map(((hour, speed, broke)) => {
    start = at(-7, "00:00") + hour * 60
    if broke { broken(start, 400, speed * 20) } else { finished(start, 400, 400 + speed * 90) }
  })

  wanted = List.filled_by(files.size, i => {
    (size, hour, can_resume) = files[i]
    lesson("{i}", 1 + size * 4, midnight + 600 + hour * 61, can_resume: can_resume)
  })

  power = Power {
    periods: [Period { days: [0, 1], from: hours.0, to: hours.1 }],
    cuts: [Span { from: midnight + cut * 31, to: midnight + cut * 31 + 2 }],
  }

  plan = make_plan(Diary { ..school(attempts, wanted), power, caution }, midnight + now * 7)
  expect plan.advice.size == files.size
  for wish in wanted {
    file = wish.files[0]
    sittings = plan.timetable.sittings_of(file.id)
    if plan.advice_for(file.id)?.verdict is some(:download(outlook)) {
      expect outlook.percent >= caution.percent and outlook.retries >= 1
      expect sittings.all(it => it.to <= wish.start) and sittings.size <= 5
      carried = sittings.map(it => kilobytes_in(it, plan))
      usable = if file.can_resume { carried.sum() } else { carried.min() else 0 }
      expect usable >= file.size
    } else {
      expect sittings.is_empty()
    }
  }
}

fn kilobytes_in(sitting: Span, plan: Plan) -> Int {
  var total = 0
  for minute in sitting.from..sitting.to {
    total += plan.timetable.conditions.forecast.at(minute).safe_speed()
  }

  total
}

test "a lesson beyond the days planned changes nothing for those within them" (
  files: [(Small, Small, Bool); 3],
) {
  wanted = List.filled_by(files.size, i => {
    (size, wait, can_resume) = files[i]
    day = if i == 0 { 15 + wait } else { 1 + wait % 3 }
    lesson("{i}", 20 + size * 5, at(day, "09:00"), can_resume: can_resume)
  })

  with_it = make_plan(school(long_and_short(), wanted), at(0, "07:00"))
  without = make_plan(school(long_and_short(), wanted[1..]), at(0, "07:00"))
  expect with_it.advice[..2] == without.advice
  expect with_it.timetable.bookings.filter(it => it.file_id != "0") == without.timetable.bookings
}

// These schools have no power as Monday begins, so a fortnight from then splits none of their
// hours.
test "a far file that isn't planned fares as it would in a fortnight with no cuts or other files" (
  seed: u32,
  now: MinuteOfDay,
  days_cut: Small,
  days_away: Small,
) {
  is_staffed = each(false, true)
  var diary = if is_staffed { staffed_school(seed) } else { made_up_school(seed) }
  monday = at(0, "00:00")
  alone = Diary {
    ..diary,
    lessons: [Lesson { ..diary.lessons[0], start: at(14, "00:00") }],
    power: Power { periods: diary.power.periods },
    presence: Presence { periods: diary.presence.periods },
  }

  diary.lessons[0].start = at(40, "09:00")
  diary.power.cuts.push(Span { from: monday, to: monday + 1 + days_cut * 500 })
  if is_staffed {
    diary.presence.absences.push(Span { from: monday, to: monday + 1 + days_away * 500 })
  }

  far = make_plan(diary, monday + now).advice_for("0") else panic("it's wanted")
  expect far.stick_reason() == make_plan(alone, monday).advice[0].stick_reason()
}

const rounding = 0.000001

// Returns the plan's verdicts, once they've been checked.
fn check_against_model(diary: Diary) -> List<Verdict> {
  (now, hours) = (at(0, "00:00"), hours_from(diary.attempts))
  (plan, asked) = (make_plan(diary, now), F64(diary.caution.percent) / 100.0)
  for Advice { need: wish, verdict } in plan.advice {
    usable = usable_times(diary.power, hours, now, wish.due)
    sittings = plan.timetable.sittings_of(wish.file.id)
    fate = play_out(wish.remaining, wish.file.can_resume, sittings, hours, diary.presence)
    expect (verdict == :stick(:no_hours)) == usable.is_empty()
    expect sittings.all(it => usable.any(run => run.from <= it.from and it.to <= run.to))
    expect sittings.all(it => can_start(diary.presence, it.from))
    if verdict is :last_try(_, outlook) { check_outlook(outlook, wish, fate) }
    match verdict {
      :download(outlook) => {
        expect fate.chance >= asked - rounding and fate.retries >= 1
        check_outlook(outlook, wish, fate)
      }
      :stick(reason) | :last_try(reason, _) => {
        runs = from_first_starts(usable, diary.presence)
        for run in runs {
          check_reason(reason, play_out(wish.remaining, false, [run], hours, diary.presence), asked)
        }

        // With no more stretches than a file may have sittings, it could have had them all.
        if runs.size <= 5 {
          check_reason(reason, play_out(wish.remaining, false, runs, hours, diary.presence), asked)
          best = play_out(wish.remaining, wish.file.can_resume, runs, hours, diary.presence)
          if best.retries >= 0 { expect reason != :too_big }
        }
      }
      else => panic("no lesson is far off, and nothing is running")
    }
  }

  plan.advice.map(it => it.verdict)
}

// The figures are exact for a file that starts over, and may be low for one that resumes.
fn check_outlook(outlook: Outlook, wish: Need, fate: model.Fate) {
  expect F64(outlook.percent) <= fate.chance * 100.0 + rounding and outlook.retries <= fate.retries
  expect outlook.unbroken_finish == fate.unbroken_finish
  if not wish.file.can_resume {
    expect F64(outlook.percent + 1) > fate.chance * 100.0 - rounding
    expect outlook.retries == fate.retries
  }
}

// `alone` is the file's fate in some stretches of time, with the line to itself and no resuming.
fn check_reason(reason: Reason, alone: model.Fate, asked: F64) {
  if alone.retries >= 0 { expect reason != :too_big }
  if alone.retries >= 1 and alone.chance >= asked + rounding { expect reason == :crowded_out }
  if reason is :too_risky(percent) { expect F64(percent) < asked * 100.0 }
}

test "a plan's chances, retries and reasons agree with playing its downloads out" (seed: u32) {
  _ = check_against_model(made_up_school(seed))
}

test "a plan agrees with playing its downloads out when a drop has to wait for somebody" (
  seed: u32,
) {
  _ = check_against_model(staffed_school(seed))
}

// In each of these, starting just before somebody left once seemed better than starting earlier.
test "a file that resumes isn't called too big for want of the first minutes of its hours" {
  _ = check_against_model(staffed_school(each(9349, 15963, 25474)))
}

test "a file is told that nobody's there just if it can't be planned alone, but else could be" (
  seed: u32,
) {
  diary = staffed_school(seed)
  for item in make_plan(diary, at(0, "07:00")).advice {
    alone = Diary { ..diary, lessons: diary.lessons.filter(it => it.id == item.need.file.id) }
    fits = verdicts_in(alone) is [:download(_)]
    would_fit = verdicts_in(Diary { ..alone, presence: Presence {} }) is [:download(_)]
    if item.stick_reason() is some(reason) {
      expect (reason == :nobody_there) == (would_fit and not fits)
    }
  }
}

test "however cuts break up a morning, a file's verdict agrees with playing it out" (
  cuts: [(Small, Small); 3],
  size: Small,
  can_resume: Bool,
) {
  megabytes = if can_resume { 240 + size * 5 } else { 20 + size * 4 }
  var diary =
    school(steady_mondays(), [lesson("a", megabytes, at(2, "09:00"), can_resume: can_resume)])
  for (when, length) in cuts {
    from = at(0, "08:00") + when * 5 / 2
    diary.power.cuts.push(Span { from, to: from + 1 + length / 4 })
  }

  _ = check_against_model(diary)
}

test "the made-up schools that the model checks have every verdict" {
  seen =
    List.filled_by(60, seed => seed).flat_map(seed => check_against_model(made_up_school(seed)))
  expect seen.count(it => it is :download(_)) * 3 > seen.size
  expect seen.any(it => it is :stick(:too_risky(_))) and seen.any(it => it is :last_try(_, _))
  for reason in [Reason.no_hours, :too_big, :no_retry, :crowded_out] {
    expect seen.has(:stick(reason))
  }
}

test "the staffed schools that the model checks have files that wait, and files that can't" {
  schools = List.filled_by(60, seed => staffed_school(seed))
  seen = schools.flat_map(diary => check_against_model(diary))
  expect seen.count(it => it is :download(_)) * 4 > seen.size
  expect seen.count(it => it == :stick(:nobody_there)) > 5 and seen.any(it => it is :last_try(_, _))
}

// A copy may have been edited by hand, and a computer's clock may be set to anything.
test "the plan stops where the calendar does" {
  var diary = school(steady_mondays(), [lesson("a", 20, week.last_minute)])
  edge = week.last_minute - each(1, 3, 20)
  diary.timer = Timer { file_id: none, start: edge, until: edge }
  plan = make_plan(diary, each(at(0, "07:00"), edge))
  expect plan.advice.map(it => it.verdict) == [:stick(:no_hours)]
}
