import ./presence { Presence }
import ./samples { at, finished, period, span }

test "a timetable takes sittings that touch, and refuses any that break a rule" {
  var timetable = Timetable(Conditions {
    power: Power { periods: [period([0, 1], "07:00", "11:30")] },
    presence: Presence { absences: [span(0, "10:04", "10:30")] },
    forecast: forecast.learn([finished(at(-7, "08:00"), 240, 240)]),
    opens: at(0, "08:30"),
  })

  booking = Booking { file_id: "a", span: span(0, "09:00", "10:00"), due: at(7, "09:00") }
  expect timetable.book(booking)

  overlapping = span(0, "08:30", "09:01")
  past = span(0, "08:25", "09:00")
  unpowered = span(0, "11:00", "11:31")
  untried = span(1, "09:00", "10:00")
  alone = span(0, "10:00", "11:00")
  off_the_marks = span(0, "10:31", "11:00")
  late = span(7, "08:00", "09:01")
  expect not timetable.book(Booking {
    ..booking,
    span: each(overlapping, past, unpowered, untried, alone, off_the_marks, late),
  })

  expect timetable.book(Booking { ..booking, span: span(0, "08:30", "09:00") })
  expect timetable.sittings_of("a") == [span(0, "08:30", "09:00"), span(0, "09:00", "10:00")]
}
