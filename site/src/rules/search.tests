import ./attempts { Attempt }
import ./forecast
import ./power { Power }
import ./samples { at, broken, need, period, span, steady_weeks }

fn sittings_for(wanted: Need, attempts: [Attempt]) -> List<Span>? {
  target = Target { chance: 0.9 }
  power = Power { periods: [period([0, 1, 2, 3, 4, 5, 6], "00:00", "00:00")] }
  line = Line(Conditions { power, forecast: forecast.learn(attempts), opens: at(0, "00:00") })
  proposal = line.propose(wanted, target)
  if is_enough(proposal.odds, target) { proposal.sittings } else { none }
}

// A logged 5 MB a minute is planned as 4, so 120 MB takes half an hour.
test "a retry needs a whole second run, unless the file resumes" {
  attempts = steady_weeks(span(1, "08:00", "12:00"), 5)
  due = at(4, "09:00")
  expect sittings_for(need("a", 120, due), attempts) == some([span(1, "08:00", "09:05")])
  expect sittings_for(need("a", 120, due, can_resume: true), attempts)
    == some([span(1, "08:00", "08:40")])
}

test "a fast morning is worth waiting for, unless the lesson comes first" {
  attempts =
    steady_weeks(span(0, "08:00", "12:00"), 5) + steady_weeks(span(2, "08:00", "12:00"), 15)
  expect sittings_for(need("a", 120, at(4, "09:00")), attempts) == some([span(2, "08:00", "08:25")])
  expect sittings_for(need("a", 120, at(2, "08:04")), attempts) == some([span(0, "08:00", "09:05")])
}

test "broken attempts move a download to a day that's no faster, but steadier" {
  even = steady_weeks(span(0, "08:00", "10:00"), 5) + steady_weeks(span(1, "08:00", "10:00"), 5)
  drops = List.filled_by(60, i => broken(at(-7, "08:00") + i * 2, 1, 5))
  wanted = need("a", 120, at(4, "09:00"))
  expect sittings_for(wanted, even) == some([span(0, "08:00", "09:05")])
  expect sittings_for(wanted, even + drops) == some([span(1, "08:00", "09:05")])
}

test "a file that's too large for one morning is split only if it resumes" {
  attempts = [0, 1, 2].flat_map(day => steady_weeks(span(day, "08:00", "09:00"), 5))
  due = at(4, "09:00")
  expect sittings_for(need("a", 300, due), attempts) is none
  expect sittings_for(need("a", 300, due, can_resume: true), attempts)
    == some([span(0, "08:00", "09:00"), span(1, "08:00", "08:25")])
}

test "a sitting can run past midnight" {
  attempts = steady_weeks(Span { from: at(0, "23:00"), to: at(1, "01:00") }, 5)
  expect sittings_for(need("a", 120, at(4, "09:00")), attempts)
    == some([Span { from: at(0, "23:00"), to: at(1, "00:05") }])
}

test "a little more speed isn't worth waiting for the lesson's own morning" {
  attempts = steady_weeks(span(0, "08:00", "10:00"), 5) + steady_weeks(span(1, "08:00", "10:00"), 6)
  expect sittings_for(need("a", 120, at(2, "09:00")), attempts) == some([span(1, "08:00", "08:55")])
  expect sittings_for(need("a", 120, at(1, "09:00")), attempts) == some([span(0, "08:00", "09:05")])
}
