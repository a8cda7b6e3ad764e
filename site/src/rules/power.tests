import ./samples { at, period, span }

test "the power is on from the first minute of a period until its end" {
  power = Power { periods: [period([0, 2], "07:30", "12:00")] }
  expect power.lasts_through(span(0, "07:30", "12:00")) and power.is_on(at(9, "08:00"))
  expect not power.is_on(each(at(0, "07:29"), at(0, "12:00"), at(1, "08:00")))
}

test "a period can run past Sunday's midnight" {
  power = Power { periods: [period([6], "22:00", "02:00")] }
  expect power.lasts_through(Span { from: at(6, "22:00"), to: at(7, "02:00") })
  expect not power.is_on(each(at(6, "01:00"), at(6, "21:59"), at(7, "02:00"), at(7, "23:00")))
}

test "midnight to midnight is the whole day" {
  power = Power { periods: [period([1], "00:00", "00:00")] }
  expect power.lasts_through(Span { from: at(1, "00:00"), to: at(2, "00:00") })
  expect not power.is_on(each(at(0, "23:59"), at(2, "00:00")))
}

test "a cut takes the power away just once" {
  power = Power { periods: [period([0], "08:00", "12:00")], cuts: [span(0, "09:00", "10:00")] }
  expect not power.lasts_through(span(0, "08:00", "09:01"))
  expect power.is_on(each(at(0, "08:59"), at(0, "10:00"), at(7, "09:30")))
}
