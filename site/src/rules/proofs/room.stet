// The two ways in which sittings can have room for a retry.
part of room

pub proof fn carried_adds_up(forecast: Forecast, from: Int, middle: Int, to: Int) {
  require from <= middle <= to
  claim carried(forecast, from, to)
    == carried(forecast, from, middle) + carried(forecast, middle, to)
}

// Five minutes from a mark are all in one hour.
pub proof fn slot_is_even(forecast: Forecast, from: Int) {
  require from >= 0, from % 5 == 0
  claim every minute in from..from + 5 { speed_at(forecast, minute) == speed_at(forecast, from) }
  claim carried(forecast, from, from + 5) == 5 * speed_at(forecast, from)
}

// One drop can spoil only one of two whole runs.
pub proof fn two_runs_are_room(need: Need, sittings: [Span], conditions: Conditions) {
  require sittings.all(is_on_marks), has_two_runs(need.remaining, sittings, conditions)
  claim has_room_for_retry(need, sittings, conditions)

  prove every hit, sitting in sittings {
    every drop in sitting.from..sitting.to {
      arrives_despite(hit, drop, need, sittings, conditions)
    }
  } by {
    one_run_is_left(hit, drop, need, sittings, conditions)
  }
}

proof fn one_run_is_left(
  hit: Int,
  drop: Int,
  need: Need,
  sittings: [Span],
  conditions: Conditions,
) {
  require sittings.all(is_on_marks), has_two_runs(need.remaining, sittings, conditions)
  require 0 <= hit < sittings.size, sittings[hit].from <= drop < sittings[hit].to
  claim arrives_despite(hit, drop, need, sittings, conditions)

  (from, to) = (sittings[hit].from, sittings[hit].to)
  lost_from = drop - drop % 5
  lost_to = min(lost_from + 10, to)
  carried_adds_up(conditions.forecast, from, lost_from, lost_to)
  carried_adds_up(conditions.forecast, from, lost_to, to)

  // Wherever two runs meet, the lost time leaves either the first or the second alone.
  prove every middle in from..to {
    if middle % 5 == 0 {
      carried(conditions.forecast, from, middle) <= carried(conditions.forecast, from, lost_from)
        or carried(conditions.forecast, middle + 5, to) <= carried(conditions.forecast, lost_to, to)
    }
  }

  prove every sitting in sittings {
    if fits_twice(need.remaining, sitting, conditions) {
      fits_once(need.remaining, sitting, conditions.forecast)
    }
  }
}

// One drop costs a file that resumes no more than its best ten minutes.
pub proof fn spare_time_is_room(need: Need, sittings: [Span], conditions: Conditions, top: Int) {
  require need.file.can_resume,
    sittings.all(is_on_marks),
    top >= 0,
    is_top_slot(top, sittings, conditions.forecast)
  require carried_by_all(conditions.forecast, sittings) - 2 * top >= need.remaining
  claim has_room_for_retry(need, sittings, conditions)

  prove every sitting in sittings {
    every drop in sitting.from..sitting.to {
      carried(conditions.forecast, drop - drop % 5, min(drop - drop % 5 + 10, sitting.to))
        <= 2 * top
    }
  } by {
    lost_from = drop - drop % 5
    slot_is_even(conditions.forecast, lost_from)
    carried_adds_up(conditions.forecast, lost_from, lost_from + 5, lost_from + 10)
  }
}
