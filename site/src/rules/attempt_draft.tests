import ./lessons { LessonFile }
import ./power { Power }
import ./presence { Presence }
import ./samples { at, broken, period, span, staffed_school }

type Few = Int where 1 <= it <= 30

// One go at the file: its minutes, whether it's paused or breaks, and whether anyone sees how far.
data Go { minutes: Few, is_paused: Bool, is_watched: Bool }

const course = LessonFile { id: "course", name: "Course", size: 400_000, can_resume: true }
const true_speed = 5000

fn draft_on(day: Int, minutes: Int) -> AttemptDraft {
  start = at(day, "08:00")
  AttemptDraft {
    id: "{day}",
    date: Draft.of(date_of(start)),
    clock: Draft.of(clock_of(start)),
    length: LengthDraft.of(minutes),
  }
}

// The teacher leaves whatever the form filled in, and types only what she saw.
test "however a file is fetched in pieces, each gives the line's true speed or none" (
  goes: [Go; 6],
) {
  var attempts = List<Attempt>(), fetched = 0, was_watched = true
  for day, go in goes {
    minutes = min(go.minutes, (course.size - fetched) / true_speed)
    fetched += minutes * true_speed
    is_finished = fetched == course.size

    var draft = draft_on(day, minutes)
    draft.choose_file(course, attempts)
    if not is_finished {
      draft.outcome = if go.is_paused { :stopped } else { :broken }
      if go.is_watched { draft.reached.set(in_megabytes(fetched)) }
    }

    attempt = draft.to_attempt(at(9, "08:00"))
    are_both_ends_known = was_watched and (go.is_watched or is_finished)
    expect attempt.speed() == if are_both_ends_known { some(true_speed) } else { none }
    if is_finished { return }

    attempts.push(attempt)
    was_watched = go.is_watched
    expect course.kept(attempts) <= fetched
    if was_watched { expect course.kept(attempts) == fetched }
  }
}

test "a break at the very end leaves it unknown where the file resumes, if it can" {
  can_resume = each(true, false)
  at_the_end = Attempt { ..broken(at(0, "08:00"), 80, 400), file_id: course.id }
  var draft = draft_on(1, 5)
  draft.choose_file(LessonFile { ..course, can_resume }, [at_the_end])
  expect draft.is_resumed_unseen == can_resume
}

test "what the form fills in doesn't depend on what happened afterward" (
  logged: [(Few, Few?); 5],
  day: Few,
) {
  attempts = logged.map(((its_day, reached)) => Attempt {
    ..broken(at(its_day, "09:00"), 10, reached.map(it => Int(it))),
    file_id: course.id,
  })

  var then = draft_on(day, 10), afterward = draft_on(day, 10)
  then.choose_file(course, attempts.filter(it => it.start < at(day, "08:00")))
  afterward.choose_file(course, attempts)
  expect afterward == then
}

fn timed_on_monday(start: Str, held_until: Str, now: Minute) -> AttemptDraft {
  diary = Diary {
    power: Power { periods: [period([0], "08:00", "12:00")], cuts: [span(0, "11:00", "11:01")] },
    presence: Presence { periods: [period([0], "07:00", "10:00"), period([0], "10:30", "14:00")] },
  }

  timer = Timer { file_id: none, start: at(0, start), until: at(0, held_until) }
  AttemptDraft.timed("timed", timer, diary, now)
}

test "the form doesn't ask if somebody was there throughout, and the power didn't go" {
  (start, end) =
    each(("07:50", "10:00"), ("10:30", "11:00"), ("11:00", "12:00"), ("12:00", "13:00"))
  expect timed_on_monday(start, start, at(0, end)).question is none
}

test "a seen end offers the whole run or none, and an unseen one stops with the power or the hold" {
  (start, held_until, now, if_seen, if_unseen) = each<(Str, Str, Minute, Int?, Int)>(
    ("09:00", "09:00", at(0, "10:01"), 61, 61),
    ("09:00", "09:30", at(0, "10:01"), 61, 30),
    ("09:00", "10:30", at(0, "10:01"), 61, 61),
    ("10:30", "10:30", at(0, "11:01"), none, 30),
    ("10:30", "11:30", at(0, "13:00"), none, 30),
    ("07:50", "07:50", at(9, "08:00"), none, 190),
    ("12:00", "12:00", at(4, "08:00"), 3 * 1440, 3 * 1440),
    ("10:10", "10:10", at(0, "10:10"), 1, 1),
  )

  var draft = timed_on_monday(start, held_until, now)
  draft.size.set(5)
  expect draft.to_attempt(now) fails Problem.no_answer
  for was_seen in [false, true, false] {
    draft.answer(was_seen)
    if was_seen and if_seen is none {
      expect draft.to_attempt(now) fails Problem.bad_length
      continue
    }

    attempt = draft.to_attempt(now)
    expect attempt.is_end_unseen == not was_seen
    expect attempt.minutes == if was_seen { if_seen } else { some(if_unseen) }
  }
}

test "an answer leaves a length that was typed, and allows for a start that was corrected" {
  var typed = timed_on_monday("09:00", "09:30", at(0, "10:30")), corrected = copy typed
  typed.length.minutes.set(5)
  typed.length.note_typing()
  corrected.clock.set(clock_of(at(0, "09:10")))
  typed.answer(false)
  corrected.answer(false)
  expect (typed.length.read(), corrected.length.read()) == (65, 20)
}

test "in any school, no run of answers offers a length in which the power goes" (
  seed: u32,
  delay: u8,
  held: u8,
  ran: (Few, u8),
  answers: [Bool; 3],
) {
  diary = staffed_school(seed)
  start = at(0, "00:00") + diary.power.periods[0].from - 20 + delay
  now = start + if ran.0 > 15 { (ran.0 - 15) * ran.1 } else { ran.0 * 4 }
  timer = Timer { file_id: none, start, until: start + held }
  var draft = AttemptDraft.timed("timed", timer, diary, now)
  draft.size.set(5)
  for was_seen in answers {
    draft.answer(was_seen)
    for minute in start + 1..start + draft.length.read() {
      expect diary.power.is_on(minute) or not diary.power.is_on(minute - 1)
    }

    // With nothing on offer it can't be saved, and only a yes leaves it so.
    if draft.length.read() == 0 {
      expect was_seen and diary.power.goes_in(Span { from: start, to: now }) is not none
      expect draft.to_attempt(now) fails Problem.bad_length
    } else {
      expect draft.to_attempt(now).minutes == draft.length.read()
    }
  }
}
