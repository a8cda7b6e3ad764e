import ./lessons { LessonFile }
import ./samples { at, broken }

type Few = Int where 1 <= it <= 30

// One go at the file: its minutes, whether it's paused or breaks, and whether anyone sees how far.
data Go { minutes: Few, is_paused: Bool, is_watched: Bool }

const course = LessonFile { id: "course", name: "Course", size: 400_000, can_resume: true }
const true_speed = 5000

fn draft_on(day: Int, minutes: Int) -> AttemptDraft {
  start = at(day, "08:00")
  AttemptDraft { id: "{day}", date: date_of(start), clock: clock_of(start), minutes: u16(minutes) }
}

// The teacher leaves whatever the form filled in, and types only what she saw.
test "however a file is fetched in pieces, each gives the line's true speed or none" (
  goes: [Go; 6],
) {
  var attempts = List<Attempt>(), fetched = 0, was_watched = true
  for day, go in goes {
    minutes = min(go.minutes, (course.size - fetched) / true_speed)
    fetched += minutes * true_speed
    is_finished = fetched == course.size

    var draft = draft_on(day, minutes)
    draft.choose_file(course, attempts)
    if not is_finished {
      draft.outcome = if go.is_paused { :stopped } else { :broken }
      if go.is_watched { draft.reached = in_megabytes(fetched) }
    }

    attempt = draft.to_attempt(at(9, "08:00"))
    are_both_ends_known = was_watched and (go.is_watched or is_finished)
    expect attempt.speed() == if are_both_ends_known { some(true_speed) } else { none }
    if is_finished { return }

    attempts.push(attempt)
    was_watched = go.is_watched
    expect course.kept(attempts) <= fetched
    if was_watched { expect course.kept(attempts) == fetched }
  }
}

test "a break at the very end leaves it unknown where the file resumes, if it can" {
  can_resume = each(true, false)
  at_the_end = Attempt { ..broken(at(0, "08:00"), 80, 400), file_id: course.id }
  var draft = draft_on(1, 5)
  draft.choose_file(LessonFile { ..course, can_resume }, [at_the_end])
  expect draft.is_resumed_unseen == can_resume
}

test "what the form fills in doesn't depend on what happened afterward" (
  logged: [(Few, Few?); 5],
  day: Few,
) {
  attempts = logged.map(((its_day, reached)) => Attempt {
    ..broken(at(its_day, "09:00"), 10, reached.map(it => Int(it))),
    file_id: course.id,
  })

  var then = draft_on(day, 10), afterward = draft_on(day, 10)
  then.choose_file(course, attempts.filter(it => it.start < at(day, "08:00")))
  afterward.choose_file(course, attempts)
  expect afterward == then
}
