import ./diary { Diary }
import ./model { can_start, hours_from, most_fetched }
import ./planner { make_plan }
import ./power { Power }
import ./readout { warning }
import ./samples {
  Small, at, break_of, lesson, made_up_school, period, span, staffed_school, steady_weeks,
}

// Each weekday has one known hour, which carries 240 MB, so most files need several sittings.
fn crowded_school(files: [(Small, Bool)]) -> Diary {
  lessons = List.filled_by(files.size, i => {
    (size, can_resume) = files[i]
    megabytes = if can_resume { 250 + size * 9 } else { 50 + size * 4 }
    lesson("{i}", megabytes, at(4, "09:00") + i * 60, can_resume: can_resume)
  })

  Diary {
    attempts: [0, 1, 2, 3, 4].flat_map(day => steady_weeks(span(day, "08:00", "09:00"), 5)),
    lessons,
    power: Power { periods: [period([0, 1, 2, 3, 4], "08:00", "12:00")] },
  }
}

test "whichever file is started, and however long it runs, its later sittings stay its own" (
  files: [(Small, Bool); 3],
  choice: Small,
  waited: (Small, Small),
  cut: (Small, Small),
  absences: [(Small, Small, Small); 3],
) {
  var diary = crowded_school(files)
  pressed = at(0, "08:00")
  before = make_plan(diary, pressed)
  firsts = sittings_in(before).filter(it => it.number == 1)
  started = firsts[choice % firsts.size]
  id = started.need.file.id

  // There's power all morning, so the line is held for the whole length of the first sitting.
  is_early = pressed + started.span.minutes() <= started.span.from
  later = sittings_in(before).filter(it => it.need.file.id == id and (it.number > 1 or is_early))

  diary.timer = started.start(before, pressed)
  cut_from = at(cut.0 % 5, "08:00") + cut.1 * 2
  diary.power.cuts.push(Span { from: cut_from, to: cut_from + 3 })
  for (day, when, length) in absences[..each(0, 3)] {
    from = at(day % 5, "07:40") + when
    diary.presence.absences.push(Span { from, to: from + 1 + length })
  }

  now = at(waited.0 % 3, "08:00") + waited.1
  shown = sittings_in(make_plan(diary, now))

  // What's left of each sitting, from the first five-minute mark that's a quarter of an hour off,
  // and has somebody there.
  var expected = List<Span>()
  for sitting in later {
    var from = sitting.span.from
    while from < now + 15 or not can_start(diary.presence, from) { from += 5 }
    if from >= sitting.span.to or from - 3 < cut_from < sitting.span.to { continue }
    expected.push(Span { from, to: sitting.span.to })
  }

  expect shown.filter(it => it.need.file.id == id).map(it => it.span) == expected
  for other in shown.filter(it => it.need.file.id != id) {
    expect not later.any(it => it.span.overlaps(other.span))
  }
}

test "a running file is on the stick list just if it was there, or its time couldn't finish it" (
  seed: u32,
  choice: Small,
  early: Small,
  waited: Small,
  cut: (Small, Small),
  brought_forward: Small,
  absence: (Small, Small),
  logged: [(Small, Small, Small?); 2],
) {
  is_staffed = each(false, true)
  var diary = if is_staffed { staffed_school(seed) } else { made_up_school(seed) }
  before = make_plan(diary, at(0, "00:00"))
  firsts = sittings_in(before).filter(it => it.number == 1)
  if firsts.is_empty() { return }
  started = firsts[choice % firsts.size]
  id = started.need.file.id
  timer = started.start(before, started.span.from - early * early / 8)
  var times = copy timer.later
  if timer.start < timer.until { times.push(Span { from: timer.start, to: timer.until }) }

  diary.timer = copy timer
  cut_from = times[cut.0 % times.size].from + cut.0
  diary.power.cuts.push(Span { from: cut_from, to: cut_from + 1 + cut.1 })
  for edit lesson in diary.lessons { lesson.start -= brought_forward * 7 }
  if is_staffed {
    from = times[absence.0 % times.size].from
    diary.presence.absences.push(Span { from, to: from + 1 + absence.1 * 2 })
  }

  // Deleted attempts can leave a kept sitting in an unknown hour.
  if brought_forward % 4 == 1 { diary.attempts.remove_range(0, diary.attempts.size / 2) }

  // Each break is of this file or of any, and may end before its times, in them or after them.
  for (when, length, progress) in logged[..each(0..3)] {
    file = if length % 4 == 0 { diary.lessons[0].files[0] } else { started.need.file }
    from = times[when % times.size].from - 40 + when
    diary.attempts.push(break_of(file, from, 1 + length * 2, progress.map(it => it * 2)))
  }

  // The held time counts whoever is there, and a kept sitting once somebody could start it.
  var counted = timer.later.filter_map(it => model.startable_part(it, diary.power, diary.presence))
  counted = model.still_counted(counted + times[timer.later.size..], id, diary.attempts)
  hours = hours_from(diary.attempts)
  plan = make_plan(diary, timer.start + waited * 40)
  Advice { need: wanted, verdict } = plan.advice_for(id) else return
  falls_short = most_fetched(counted, wanted, diary.power, hours) < wanted.remaining
  was_listed = before.sticks().any(it => it.need.file.id == id)
  expect plan.sticks().any(it => it.need.file.id == id) == (was_listed or falls_short)
  expect (warning(plan) is not none) == falls_short
  expect (verdict == :running(:warned(:falls_short)))
    == (falls_short and model.is_all_known(counted, wanted, diary.power, hours))

  // Its rows count on the held time that has power, and then on themselves.
  rows = sittings_in(plan).filter(it => it.need.file.id == id)
  ahead = model.still_counted(held_time(plan) + rows.map(it => it.span), id, diary.attempts)
  for row in rows {
    expect row.unbroken_finish() == model.fetched_by(ahead, wanted, hours)
  }
}
