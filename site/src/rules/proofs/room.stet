// The two ways in which sittings can have room for a retry.
part of room

pub proof fn carried_adds_up(forecast: Forecast, from: Int, middle: Int, to: Int) {
  require from <= middle <= to
  claim carried(forecast, from, to)
    == carried(forecast, from, middle) + carried(forecast, middle, to)
}

// Five minutes from a mark are all in one hour.
pub proof fn slot_is_even(forecast: Forecast, from: Int) {
  require from >= 0, from % 5 == 0
  claim every minute in from..from + 5 { speed_at(forecast, minute) == speed_at(forecast, from) }
  claim carried(forecast, from, from + 5) == 5 * speed_at(forecast, from)
}

// The sitting gets five minutes longer, and every drop before the one at `since` has been mended.
pub proof fn top_loss_grows(top: Int, from: Int, since: Int, end: Int, conditions: Conditions) {
  require from % 5 == 0, since % 5 == 0, end % 5 == 0, from <= since <= end
  require since == from or (since + 5 <= end and can_restart(conditions.presence, since + 5))
  require is_top_loss(top, from, end, conditions)

  spec next_top = max(top, carried(conditions.forecast, since, end + 5))
  claim is_top_loss(next_top, from, end + 5, conditions)
}

// One drop can spoil only one of two whole runs.
pub proof fn two_runs_are_room(need: Need, sittings: [Span], conditions: Conditions) {
  require sittings.all(is_on_marks), has_two_runs(need.remaining, sittings, conditions)
  claim has_room_for_retry(need, sittings, conditions)

  prove every hit, sitting in sittings {
    every drop in sitting.from..sitting.to {
      arrives_despite(hit, drop, need, sittings, conditions)
    }
  } by {
    one_run_is_left(hit, drop, need, sittings, conditions)
  }
}

proof fn one_run_is_left(
  hit: Int,
  drop: Int,
  need: Need,
  sittings: [Span],
  conditions: Conditions,
) {
  require sittings.all(is_on_marks), has_two_runs(need.remaining, sittings, conditions)
  require 0 <= hit < sittings.size, sittings[hit].from <= drop < sittings[hit].to
  claim arrives_despite(hit, drop, need, sittings, conditions)

  (from, to) = (sittings[hit].from, sittings[hit].to)
  lost_from = drop - drop % 5
  lost_to = goes_again(conditions.presence, lost_from + 10, to)
  carried_adds_up(conditions.forecast, from, lost_from, lost_to)
  carried_adds_up(conditions.forecast, from, lost_to, to)

  // Wherever two runs meet, the lost time leaves either the first or the second alone.
  prove every middle in from..to {
    if middle % 5 == 0 {
      carried(conditions.forecast, from, middle) <= carried(conditions.forecast, from, lost_from)
        or carried(conditions.forecast, goes_again(conditions.presence, middle + 5, to), to)
          <= carried(conditions.forecast, lost_to, to)
    }
  }

  prove every sitting in sittings {
    if fits_twice(need.remaining, sitting, conditions) {
      fits_once(need.remaining, sitting, conditions.forecast)
    }
  }
}

// A file that resumes can spare what the worst drop would lose.
pub proof fn spare_time_is_room(need: Need, sittings: [Span], conditions: Conditions, top: Int) {
  require need.file.can_resume, sittings.all(is_on_marks), top >= 0
  require every sitting in sittings { is_top_loss(top, sitting.from, sitting.to, conditions) }
  require carried_by_all(conditions.forecast, sittings) - top >= need.remaining
  claim has_room_for_retry(need, sittings, conditions)
}
