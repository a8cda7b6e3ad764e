// What it means for a file to have room for a retry. It's all said in minutes and kilobytes, and
// none of it uses the planner's odds, which are proved against it.
import ./forecast { Forecast }
import ./lessons { Need }
import ./week { Span }

// The kilobytes that a plan may count on in this minute.
pub spec fn speed_at(forecast: Forecast, minute: Int) -> Int {
  claim result >= 0

  hour = forecast.hours[minute.floor_div(60).floor_mod(168)]
  if hour.timed_minutes == 0 { 0 } else { hour.kilobytes / max(hour.timed_minutes, 20) * 4 / 5 }
}

// The same for all the minutes from `from` until `to`.
pub spec fn carried(forecast: Forecast, from: Int, to: Int) -> Int {
  decreases to - from
  claim result >= 0

  if to <= from { 0 } else { carried(forecast, from, to - 1) + speed_at(forecast, to - 1) }
}

pub spec fn carried_by_all(forecast: Forecast, sittings: [Span]) -> Int {
  sittings.sum(it => carried(forecast, it.from, it.to))
}

// The connection drops in this minute of this sitting, which loses ten minutes from the last
// five-minute mark. A file that can't resume then needs a whole run somewhere else.
pub spec fn arrives_despite(
  hit: Int,
  drop: Int,
  need: Need,
  sittings: [Span],
  forecast: Forecast,
) -> Bool {
  sitting = sittings.get(hit) else return false
  lost_from = drop - drop % 5
  lost_to = min(lost_from + 10, sitting.to)
  if need.file.can_resume {
    return carried_by_all(forecast, sittings) - carried(forecast, lost_from, lost_to)
      >= need.remaining
  }

  carried(forecast, sitting.from, lost_from) >= need.remaining
    or carried(forecast, lost_to, sitting.to) >= need.remaining
    or any index, other in sittings {
      index != hit and carried(forecast, other.from, other.to) >= need.remaining
    }
}

// The file has a sitting, and it arrives whichever minute the connection drops in.
pub spec fn has_room_for_retry(need: Need, sittings: [Span], forecast: Forecast) -> Bool {
  sittings.size > 0 and every hit, sitting in sittings {
    every drop in sitting.from..sitting.to { arrives_despite(hit, drop, need, sittings, forecast) }
  }
}

// It starts and ends on five-minute marks.
pub spec fn is_on_marks(span: Span) -> Bool { span.from % 5 == 0 and span.to % 5 == 0 }

pub spec fn fits_once(size: Int, sitting: Span, forecast: Forecast) -> Bool {
  carried(forecast, sitting.from, sitting.to) >= size
}

// Two whole runs, with five minutes between them for starting again.
pub spec fn fits_twice(size: Int, sitting: Span, forecast: Forecast) -> Bool {
  any middle in sitting.from..sitting.to {
    middle % 5 == 0
      and carried(forecast, sitting.from, middle) >= size
      and carried(forecast, middle + 5, sitting.to) >= size
  }
}

pub spec fn has_two_runs(size: Int, sittings: [Span], forecast: Forecast) -> Bool {
  any later, sitting in sittings {
    fits_twice(size, sitting, forecast)
      or (fits_once(size, sitting, forecast)
        and any earlier in 0..later { fits_once(size, sittings[earlier], forecast) })
  }
}

// No five minutes of these sittings carry more than this.
pub spec fn is_top_slot(kilobytes: Int, sittings: [Span], forecast: Forecast) -> Bool {
  every sitting in sittings {
    every minute in sitting.from..sitting.to { 5 * speed_at(forecast, minute) <= kilobytes }
  }
}

pub proof fn carried_adds_up(forecast: Forecast, from: Int, middle: Int, to: Int) {
  require from <= middle <= to
  claim carried(forecast, from, to)
    == carried(forecast, from, middle) + carried(forecast, middle, to)
}

// Five minutes from a mark are all in one hour.
pub proof fn slot_is_even(forecast: Forecast, from: Int) {
  require from >= 0, from % 5 == 0
  claim every minute in from..from + 5 { speed_at(forecast, minute) == speed_at(forecast, from) }
  claim carried(forecast, from, from + 5) == 5 * speed_at(forecast, from)
}

pub proof fn more_time_carries_more(
  forecast: Forecast,
  from: Int,
  to: Int,
  wider_from: Int,
  wider_to: Int,
) {
  require wider_from <= from, to <= wider_to
  claim carried(forecast, from, to) <= carried(forecast, wider_from, wider_to)

  if from < to {
    carried_adds_up(forecast, wider_from, from, to)
    carried_adds_up(forecast, wider_from, to, wider_to)
  }
}

// One drop can spoil only one of two whole runs.
pub proof fn two_runs_are_room(need: Need, sittings: [Span], forecast: Forecast) {
  require sittings.all(is_on_marks), has_two_runs(need.remaining, sittings, forecast)
  claim has_room_for_retry(need, sittings, forecast)

  prove every hit, sitting in sittings {
    every drop in sitting.from..sitting.to { arrives_despite(hit, drop, need, sittings, forecast) }
  } by {
    one_run_is_left(hit, drop, need, sittings, forecast)
  }
}

proof fn one_run_is_left(hit: Int, drop: Int, need: Need, sittings: [Span], forecast: Forecast) {
  require sittings.all(is_on_marks), has_two_runs(need.remaining, sittings, forecast)
  require 0 <= hit < sittings.size, sittings[hit].from <= drop < sittings[hit].to
  claim arrives_despite(hit, drop, need, sittings, forecast)

  (from, to) = (sittings[hit].from, sittings[hit].to)
  lost_from = drop - drop % 5
  lost_to = min(lost_from + 10, to)
  carried_adds_up(forecast, from, lost_from, lost_to)
  carried_adds_up(forecast, from, lost_to, to)
  prove every middle in from..to {
    if middle % 5 == 0 {
      carried(forecast, from, middle) <= carried(forecast, from, lost_from)
        or carried(forecast, middle + 5, to) <= carried(forecast, lost_to, to)
    }
  } by {
    if middle <= lost_from {
      more_time_carries_more(forecast, from, middle, from, lost_from)
    } else {
      more_time_carries_more(forecast, middle + 5, to, lost_to, to)
    }
  }

  prove every sitting in sittings {
    if fits_twice(need.remaining, sitting, forecast) {
      fits_once(need.remaining, sitting, forecast)
    }
  } by {
    twice_is_once(need.remaining, sitting, forecast)
  }

  prove every other in 0..sittings.size {
    if other != hit {
      carried(forecast, from, to) + carried(forecast, sittings[other].from, sittings[other].to)
        <= carried_by_all(forecast, sittings)
    }
  } by {
    parts_of_all(forecast, sittings, hit, other)
  }

  parts_of_all(forecast, sittings, hit, hit)
}

proof fn twice_is_once(size: Int, sitting: Span, forecast: Forecast) {
  require fits_twice(size, sitting, forecast)
  claim fits_once(size, sitting, forecast)

  prove every middle in sitting.from..sitting.to {
    carried(forecast, sitting.from, middle) <= carried(forecast, sitting.from, sitting.to)
  } by {
    carried_adds_up(forecast, sitting.from, middle, sitting.to)
  }
}

pub proof fn parts_of_all(forecast: Forecast, sittings: [Span], one: Int, other: Int) {
  require 0 <= one < sittings.size, 0 <= other < sittings.size
  claim carried(forecast, sittings[one].from, sittings[one].to)
      + (if one == other { 0 } else { carried(forecast, sittings[other].from, sittings[other].to) })
    <= carried_by_all(forecast, sittings)
}

// One drop costs a file that resumes no more than its best ten minutes.
pub proof fn spare_time_is_room(need: Need, sittings: [Span], forecast: Forecast, top: Int) {
  require need.file.can_resume,
    sittings.all(is_on_marks),
    top >= 0,
    is_top_slot(top, sittings, forecast)
  require carried_by_all(forecast, sittings) - 2 * top >= need.remaining
  claim has_room_for_retry(need, sittings, forecast)

  prove every sitting in sittings {
    every drop in sitting.from..sitting.to {
      carried(forecast, drop - drop % 5, min(drop - drop % 5 + 10, sitting.to)) <= 2 * top
    }
  } by {
    lost_from = drop - drop % 5
    slot_is_even(forecast, lost_from)
    slot_is_even(forecast, lost_from + 5)
    carried_adds_up(forecast, lost_from, lost_from + 5, lost_from + 10)
  }
}
