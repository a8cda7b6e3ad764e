import ./samples { at, period, span }

test "somebody is there in the weekly hours, which may run past midnight" {
  presence = Presence { periods: [period([0], "09:00", "10:00"), period([6], "22:00", "02:00")] }
  expect presence.is_there(each(at(0, "09:00"), at(7, "09:59"), at(6, "22:00"), at(7, "01:59")))
  expect not presence.is_there(each(at(0, "08:59"), at(0, "10:00"), at(1, "09:00")))
}

test "an absence overrules the weekly hours, and with none of those is the only time alone" {
  var presence = Presence { absences: [span(0, "09:00", "10:00")] }
  if each(false, true) { presence.periods.push(period([0], "08:00", "12:00")) }
  expect not presence.is_there(each(at(0, "09:00"), at(0, "09:59")))
  expect presence.is_there(each(at(0, "08:59"), at(0, "10:00"), at(7, "09:30")))
  expect presence.is_there(at(5, "03:00")) == presence.periods.is_empty()
}

test "a download can start only at a five-minute mark, with somebody there for the next five" {
  presence = Presence {
    periods: [period([0], "08:01", "08:29")],
    absences: [span(0, "08:17", "08:18")],
  }

  minutes = List.filled_by(60, minute => minute)
  expect minutes.filter(it => presence.can_start_at(at(0, "08:00") + it)) == [5, 10, 20]
}

test "a sitting is left running unless somebody is there for all of its last five minutes" {
  presence = Presence { periods: [period([0, 1], "08:02", "09:59")] }
  expect presence.ending_of(span(0, "08:00", each("08:10", "09:55"))) == :attended
  expect presence.ending_of(span(0, "08:00", "10:00")) == :left_running(at(1, "08:02"))
  expect presence.ending_of(span(1, "07:00", "08:05")) == :left_running(at(1, "08:05"))
}

test "somebody is next there after every absence, however long, or else never" {
  var presence = Presence { periods: [period([0], "08:00", "09:00")] }
  sitting = span(0, "08:00", "10:00")
  presence.absences = [
    Span { from: at(14, "08:30"), to: at(70_000, "08:10") },
    Span { from: at(1, "00:00"), to: at(14, "08:30") },
  ]

  expect presence.ending_of(sitting) == :left_running(at(70_000, "08:10"))
  if each(false, true) {
    presence.absences[0].to = last_minute
  } else {
    presence.periods[0].days = []
  }

  expect presence.ending_of(sitting) == :left_running(none)
}
