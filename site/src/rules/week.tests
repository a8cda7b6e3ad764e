import ./samples { at }

expect weekday(at(0, "00:00")) == 0 and weekday(at(6, "23:59")) == 6
expect hour_of_week(at(1, "08:59")) == 32 and hour_of_week(at(7, "00:00")) == 0
expect minute_at(Date { year: 202, month: 3, day: 1 }, clock_of(0)) is none

test "a minute reads back from its date and its time" (minute: Minute) {
  expect minute_at(date_of(minute), clock_of(minute)) == minute
}
