import ./attempts { Attempt }
import ./diary { Diary }
import ./lessons { Lesson }
import ./model { from_first_starts, hours_from, play_out, usable_times }
import ./planner { Plan, make_plan }
import ./power { Power }
import ./samples {
  Small, at, broken, lesson, made_up_school, school, span, staffed_school, steady_mondays,
  verdicts_in,
}

// A pause on a Sunday, which has no power, so all that it changes is that the file has been tried.
fn false_start(file_id: Str) -> Attempt {
  Attempt { ..broken(at(-1, "15:00"), 1, 0), id: file_id, file_id, outcome: :stopped }
}

fn school_that_tried(take diary: Diary, is_tried: [Bool]) -> Diary {
  for index, lesson in copy diary.lessons {
    if index > 0 and is_tried[index] { diary.attempts.push(false_start(lesson.files[0].id)) }
  }

  diary
}

// The usable time before the lesson, less what other files have whose lessons are no later.
fn left_for(need: Need, diary: Diary, plan: Plan) -> List<Span> {
  others = plan.timetable.bookings.filter(it => it.due <= need.due and it.file_id != need.file.id)
  power = Power { ..diary.power, cuts: diary.power.cuts + others.map(it => it.span) }
  usable = usable_times(power, hours_from(diary.attempts), at(0, "00:00"), need.due)
  from_first_starts(usable, diary.presence)
}

const rounding = 0.000001

// Returns how many last tries there were, once they've been checked.
fn check_last_tries(diary: Diary) -> Int {
  (plan, hours) = (make_plan(diary, at(0, "00:00")), hours_from(diary.attempts))
  var count = 0
  for Advice { need, .. } in plan.sticks() {
    sittings = plan.timetable.sittings_of(need.file.id)
    if not diary.attempts.any(it => it.file_id == need.file.id) {
      expect sittings.is_empty()
    } else if sittings.is_empty() {
      left = left_for(need, diary, plan)
      for run in left {
        expect play_out(need.remaining, false, [run], hours, diary.presence).chance < 0.5 + rounding
      }

      if left.size <= 5 {
        expect play_out(need.remaining, false, left, hours, diary.presence).chance < 0.5 + rounding
      }
    } else {
      expect play_out(need.remaining, need.file.can_resume, sittings, hours, diary.presence).chance
        > 0.5 - rounding
      count += 1
    }
  }

  count
}

test "a file for the stick has sittings if it was tried, and earlier lessons leave it even odds" (
  seed: u32,
  is_tried: [Bool; 4],
) {
  _ = check_last_tries(school_that_tried(made_up_school(seed), is_tried))
}

test "with somebody there only at times, a tried file has sittings if it's left even odds" (
  seed: u32,
  is_tried: [Bool; 4],
) {
  _ = check_last_tries(school_that_tried(staffed_school(seed), is_tried))
}

test "the made-up schools have last tries to check" {
  is_staffed = each(false, true)
  schools =
    List.filled_by(60, seed => if is_staffed { staffed_school(seed) } else { made_up_school(seed) })
  expect schools.sum(diary => check_last_tries(school_that_tried(diary, [true; 4]))) > 10
}

test "that a file has been tried takes nothing from earlier lessons" (
  seed: u32,
  is_tried: [Bool; 4],
) {
  var diary = school_that_tried(made_up_school(seed), is_tried)
  before = make_plan(diary, at(0, "00:00"))
  last = copy diary.lessons[diary.lessons.size - 1]
  diary.attempts.push(false_start(last.files[0].id))
  after = make_plan(diary, at(0, "00:00"))
  for item in before.advice.filter(it => it.need.due < last.start and it.outlook() is not none) {
    id = item.need.file.id
    expect after.advice_for(id) == item
    expect after.timetable.sittings_of(id) == before.timetable.sittings_of(id)
  }
}

fn tried_on_monday(attempts: [Attempt], wanted: [Lesson]) -> Plan {
  diary = school(attempts + [false_start("tried")], wanted)
  make_plan(diary, at(0, "07:00"))
}

// An hour with two drops in its 30 minutes, and 240 MB an hour to count on.
test "a last try needs a chance of 50%" {
  attempts = [broken(at(-7, "08:00"), 15, 75), broken(at(-7, "08:15"), 15, 75)]
  due = at(0, "08:20")
  expect tried_on_monday(attempts, [lesson("tried", 60, due)]).advice[0].outlook()?.percent == 53
  expect tried_on_monday(attempts, [lesson("tried", 61, due)]).advice[0].verdict is :stick(_)
}

// Both later files would fit if they chose first, and one file on the stick would beat two.
test "a tried file that later lessons would crowd out keeps its time" {
  wanted = [
    lesson("tried", 420, at(1, "09:00"), can_resume: true),
    lesson("a", 100, at(2, "09:00")),
    lesson("b", 100, at(2, "10:00")),
  ]

  expect verdicts_in(school(steady_mondays(), wanted))
    is [:stick(:crowded_out), :download(_), :download(_)]
  expect tried_on_monday(steady_mondays(), wanted).advice.map(it => it.verdict)
    is [:download(_), :stick(:crowded_out), :stick(:crowded_out)]
}

// Untried, the plan gives up the first two files so that the last two fit.
test "time that a last try wins back from later lessons goes to an earlier lesson first" {
  wanted = [
    lesson("first", 420, at(1, "08:00"), can_resume: true),
    lesson("tried", 400, at(1, "09:00")),
    lesson("a", 100, at(2, "09:00")),
    lesson("b", 100, at(2, "10:00")),
  ]

  expect verdicts_in(school(steady_mondays(), wanted))
    is [:stick(_), :stick(_), :download(_), :download(_)]
  expect tried_on_monday(steady_mondays(), wanted).timetable.bookings.map(it => it.file_id)
    == ["first"]
}

test "no file is on the stick list for want of time that a later lesson's last try has" (
  sizes: [Small; 4],
) {
  wanted = [
    lesson("first", 240 + sizes[0] * 4, at(1, "08:00"), can_resume: true),
    lesson("tried", 240 + sizes[1] * 5, at(1, "09:00")),
    lesson("a", 20 + sizes[2] * 2, at(2, "09:00")),
    lesson("b", 20 + sizes[3] * 2, at(2, "10:00")),
  ]

  plan = tried_on_monday(steady_mondays(), wanted)
  others = plan.timetable.bookings.filter(it => it.file_id == "a" or it.file_id == "b")
  var alone = school(steady_mondays(), wanted[..1])
  alone.power.cuts = others.map(it => it.span)
  expect (plan.advice[0].verdict is :download(_)) == (verdicts_in(alone) is [:download(_)])
}

test "a file that's left for later has no last try" {
  var diary =
    school(steady_mondays() + [false_start("tried")], [lesson("tried", 400, at(40, "09:00"))])
  diary.power.cuts.push(span(7, "08:00", "10:00"))
  expect verdicts_in(diary) == [:later]
}
