import ./agenda { sittings_in }
import ./planner { make_plan }
import ./readout { warning }
import ./samples { at, lesson, school, span, steady_mondays }

// Each half hour carries 120 MB.
test "held time that touches a kept sitting is one run for the warning, and two for the rows" {
  var diary = school(steady_mondays(), [lesson("a", 240, at(2, "09:00"))])
  (start, later) = (at(0, "08:00"), span(0, "08:30", "09:00"))
  diary.timer = Timer { file_id: "a", start, until: later.from, later: [later] }
  plan = make_plan(diary, start)
  expect warning(plan) is none
  expect sittings_in(plan).map(it => it.prospect) == [:kept(none)]
}

test "a kept sitting that's past has no row, and still counts for the warning" {
  var diary = school(steady_mondays(), [lesson("a", 240, at(2, "09:00"), can_resume: true)])
  later = span(0, "09:00", "09:30")
  diary.timer = Timer { file_id: "a", start: at(0, "08:00"), until: at(0, "08:30"), later: [later] }
  plan = make_plan(diary, later.to)
  expect sittings_in(plan).is_empty() and warning(plan) is none
}

// The two hours carry 480 MB, less 20 for the cut.
test "a file that resumes counts on the minutes after a cut, unless it's tried anyway" {
  is_tried_anyway = each(false, true)
  var diary = school(steady_mondays(), [lesson("a", 460, at(2, "09:00"), can_resume: true)])
  diary.power.cuts.push(span(0, "09:00", "09:05"))
  diary.timer = Timer {
    file_id: "a",
    start: at(0, "08:00"),
    until: at(0, "10:00"),
    is_tried_anyway,
  }

  expect (warning(make_plan(diary, at(0, "08:00"))) == :falls_short) == is_tried_anyway
}
