import ./backup { read_backup, write_backup }
import ./model { hours_from }
import ./planner { make_plan }
import ./power { Power }
import ./readout { timed_arrival, warning }
import ./samples {
  Small, at, break_of, lesson, period, school, span, staffed_school, steady_mondays,
}
import ./verdicts { Advice }
import ./week { Span }

// Returns the diary once its first file has been tried anyway.
fn tried(diary: Diary, now: Minute) -> Diary {
  plan = make_plan(diary, now)
  Diary { ..diary, timer: try_anyway(plan.advice[0].need, plan.timetable.conditions, now) }
}

// When the line is held until, when the file should be here, and whether the stopwatch warns.
fn stopwatch(diary: Diary, now: Minute) -> (Minute?, Minute?, Bool) {
  plan = make_plan(diary, now)
  (diary.timer?.until, timed_arrival(diary, plan.timetable.conditions), warning(plan) is not none)
}

// The 300 MB take 75 minutes, and so are here at 09:17.
test "a file that's tried anyway is late if its rounded arrival is after the lesson's start" {
  (starts, is_late) = each(("09:16", true), ("09:19", true), ("09:20", false))
  now = at(0, "08:02")
  diary = tried(school(steady_mondays(), [lesson("a", 300, at(0, starts))]), now)
  expect stopwatch(diary, now) == (at(0, "09:20"), at(0, "09:20"), is_late)
}

test "a file that's here just before the power goes still has its time rounded up" {
  now = at(0, "08:02")
  var diary = school(steady_mondays(), [lesson("a", 300, at(0, "11:00"))])
  is_in_time = each(true, false)
  diary.power.cuts.push(span(0, if is_in_time { "09:17" } else { "09:16" }, "09:18"))
  expect stopwatch(tried(diary, now), now)
    == if is_in_time {
      (at(0, "09:20"), at(0, "09:20"), false)
    } else {
      (at(0, "09:16"), none, true)
    }
}

test "a file that the known hours can't finish holds the line until the power goes" {
  (pressed, until) = each(("08:50", "16:00"), ("10:00", "16:00"), ("07:50", "07:50"))
  now = at(0, pressed)
  wanted = lesson("a", 300, at(9, "09:00"), can_resume: each(false, true))
  expect stopwatch(tried(school(steady_mondays(), [wanted]), now), now)
    == (at(0, until), none, true)
}

test "with power that never goes, the line is held for three days at most, and the diary opens" {
  now = at(0, each("08:00", "08:04"))
  var diary = school(steady_mondays(), [lesson("a", 1_000_000, at(9, "09:00"))])
  diary.power = Power { periods: [period([0, 1, 2, 3, 4, 5, 6], "00:00", "00:00")] }
  running = tried(diary, now)
  expect stopwatch(running, now) == (at(3, "08:00"), none, true)
  expect read_backup(write_backup(running)) == running
}

test "the held time stops where the calendar does" {
  var diary = school(steady_mondays(), [lesson("a", 20, last_minute)])
  diary.power = Power { periods: [period([0, 1, 2, 3, 4, 5, 6], "00:00", "00:00")] }
  expect stopwatch(tried(diary, last_minute - 3), last_minute - 1) == (last_minute, none, true)
}

test "the held time, the arrival and the warning agree with the model, and the file stays flagged" (
  seed: u32,
  choice: Small,
  day: Small,
  delay: Small,
  waited: Small,
  cut: Small,
) {
  var diary = staffed_school(seed)
  pressed = at(day % 3, "00:00") + diary.power.periods[0].from - 5 + delay * 3
  before = make_plan(diary, pressed)
  sticks = before.advice.filter(it => it.verdict is :stick(_))
  if sticks.is_empty() { return }
  wanted = sticks[choice % sticks.size].need
  hours = hours_from(diary.attempts)
  (until, arrival) = model.run_anyway(wanted.remaining, pressed, diary.power, hours)

  diary.timer = try_anyway(wanted, before.timetable.conditions, pressed)
  expect stopwatch(diary, pressed) == (until, arrival, arrival is none or until > wanted.due)

  // A cut that's announced afterward can take the arrival back, but moves nothing.
  diary.power.cuts.push(Span { from: pressed + cut * 2, to: pressed + cut * 2 + 1 })
  still = model.run_anyway(wanted.remaining, pressed, diary.power, hours).1
  now = pressed + waited * 5
  is_wanted = now < wanted.due
  expect stopwatch(diary, now)
    == (until, still, is_wanted and (still is none or until > wanted.due))

  plan = make_plan(diary, now)
  expect plan.sticks().any(it => it.need == wanted) == is_wanted
  expect plan.timetable.bookings.all(it => it.file_id != wanted.file.id and until <= it.span.from)
}

test "once a break is logged, the arrival and the warning count only on the held time after it" (
  seed: u32,
  choice: Small,
  delay: Small,
  logged: (Small, Small, Small?),
) {
  var diary = staffed_school(seed)
  pressed = at(0, "00:00") + diary.power.periods[0].from + delay * 2
  before = make_plan(diary, pressed)
  sticks = before.advice.filter(it => it.verdict is :stick(_))
  if sticks.is_empty() { return }
  tried_file = sticks[choice % sticks.size].need
  timer = try_anyway(tried_file, before.timetable.conditions, pressed)
  if timer.until == pressed { return }

  (when, length, progress) = logged
  diary.timer = copy timer
  diary.attempts.push(
    break_of(tried_file.file, pressed - 30 + when, 1 + length, progress.map(it => 50 + it))
  )
  now = pressed + length
  Advice { need: wanted, verdict } =
    make_plan(diary, now).advice_for(tried_file.file.id) else return
  held = Span { from: pressed, to: timer.until }
  (counted, hours) =
    (model.still_counted([held], wanted.file.id, diary.attempts), hours_from(diary.attempts))

  // The held time may end between the marks, so the model's run is stopped there, and not rounded.
  until_end = Power {
    ..diary.power,
    cuts: diary.power.cuts + [Span { from: held.to, to: held.to + 1 }],
  }

  is_here = counted.any(
    rest => model.run_anyway(wanted.remaining, rest.from, until_end, hours).1 is not none
  )
  is_late = not is_here or held.to > wanted.due
  expect stopwatch(diary, now) == (held.to, if is_here { some(held.to) } else { none }, is_late)
  expect (verdict == :running(:warned(:falls_short)))
    == (is_late and model.is_all_known(counted, wanted, diary.power, hours))
}
