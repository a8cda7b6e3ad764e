// The two ways in which sittings can have room for a retry.
part of room

pub proof fn carried_adds_up(forecast: Forecast, from: Int, middle: Int, to: Int) {
  require from <= middle <= to
  claim carried(forecast, from, to)
    == carried(forecast, from, middle) + carried(forecast, middle, to)
}

// Five minutes from a mark are all in one hour.
pub proof fn slot_is_even(forecast: Forecast, from: Int) {
  require from >= 0, from % 5 == 0
  claim every minute in from..from + 5 { speed_at(forecast, minute) == speed_at(forecast, from) }
  claim carried(forecast, from, from + 5) == 5 * speed_at(forecast, from)
}

// One drop can spoil only one of two whole runs.
pub proof fn two_runs_are_room(need: Need, sittings: [Span], forecast: Forecast) {
  require sittings.all(is_on_marks), has_two_runs(need.remaining, sittings, forecast)
  claim has_room_for_retry(need, sittings, forecast)

  prove every hit, sitting in sittings {
    every drop in sitting.from..sitting.to { arrives_despite(hit, drop, need, sittings, forecast) }
  } by {
    one_run_is_left(hit, drop, need, sittings, forecast)
  }
}

proof fn one_run_is_left(hit: Int, drop: Int, need: Need, sittings: [Span], forecast: Forecast) {
  require sittings.all(is_on_marks), has_two_runs(need.remaining, sittings, forecast)
  require 0 <= hit < sittings.size, sittings[hit].from <= drop < sittings[hit].to
  claim arrives_despite(hit, drop, need, sittings, forecast)

  (from, to) = (sittings[hit].from, sittings[hit].to)
  lost_from = drop - drop % 5
  lost_to = min(lost_from + 10, to)
  carried_adds_up(forecast, from, lost_from, lost_to)
  carried_adds_up(forecast, from, lost_to, to)

  // Wherever two runs meet, the lost time leaves either the first or the second alone.
  prove every middle in from..to {
    if middle % 5 == 0 {
      carried(forecast, from, middle) <= carried(forecast, from, lost_from)
        or carried(forecast, middle + 5, to) <= carried(forecast, lost_to, to)
    }
  }

  prove every sitting in sittings {
    if fits_twice(need.remaining, sitting, forecast) {
      fits_once(need.remaining, sitting, forecast)
    }
  }
}

// One drop costs a file that resumes no more than its best ten minutes.
pub proof fn spare_time_is_room(need: Need, sittings: [Span], forecast: Forecast, top: Int) {
  require need.file.can_resume,
    sittings.all(is_on_marks),
    top >= 0,
    is_top_slot(top, sittings, forecast)
  require carried_by_all(forecast, sittings) - 2 * top >= need.remaining
  claim has_room_for_retry(need, sittings, forecast)

  prove every sitting in sittings {
    every drop in sitting.from..sitting.to {
      carried(forecast, drop - drop % 5, min(drop - drop % 5 + 10, sitting.to)) <= 2 * top
    }
  } by {
    lost_from = drop - drop % 5
    slot_is_even(forecast, lost_from)
    carried_adds_up(forecast, lost_from, lost_from + 5, lost_from + 10)
  }
}
