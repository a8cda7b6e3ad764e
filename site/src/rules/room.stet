// What it means for a file to have room for a retry. It's all said in minutes and kilobytes, and
// none of it uses the planner's odds, which are proved against it.
import ./forecast { Forecast }
import ./lessons { Need }
import ./presence { Presence }
import ./timetable { Conditions }
import ./week { Span, last_minute }

part proofs/room

// The kilobytes that a plan may count on in this minute.
pub spec fn speed_at(forecast: Forecast, minute: Int) -> Int {
  claim result >= 0

  hour = forecast.hours[minute.floor_div(60).floor_mod(168)]
  if hour.timed_minutes == 0 { 0 } else { hour.kilobytes / max(hour.timed_minutes, 20) * 4 / 5 }
}

// The same for all the minutes from `from` until `to`.
pub spec fn carried(forecast: Forecast, from: Int, to: Int) -> Int {
  decreases to - from
  claim result >= 0

  if to <= from { 0 } else { carried(forecast, from, to - 1) + speed_at(forecast, to - 1) }
}

pub spec fn carried_by_all(forecast: Forecast, sittings: [Span]) -> Int {
  sittings.sum(it => carried(forecast, it.from, it.to))
}

// It's a five-minute mark at which a sitting could start.
pub spec fn can_restart(presence: Presence, minute: Int) -> Bool {
  0 <= minute <= last_minute and presence.can_start_at(minute)
}

// The first five-minute mark from `from` on that has somebody there to restart a download, or
// `end` if that comes sooner.
pub spec fn goes_again(presence: Presence, from: Int, end: Int) -> Int {
  decreases end - from
  claim min(from, end) <= result <= end
  claim result == end or can_restart(presence, result)
  claim every minute in from..result { not can_restart(presence, minute) }

  if from >= end { return end }
  if can_restart(presence, from) { from } else { goes_again(presence, from + 1, end) }
}

// The connection drops in this minute of this sitting, which loses ten minutes from the last
// five-minute mark, and then the wait for somebody. A file that can't resume then needs a whole run
// somewhere else.
pub spec fn arrives_despite(
  hit: Int,
  drop: Int,
  need: Need,
  sittings: [Span],
  conditions: Conditions,
) -> Bool {
  forecast = conditions.forecast
  sitting = sittings.get(hit) else return false
  lost_from = drop - drop % 5
  lost_to = goes_again(conditions.presence, lost_from + 10, sitting.to)
  if need.file.can_resume {
    return carried_by_all(forecast, sittings) - carried(forecast, lost_from, lost_to)
      >= need.remaining
  }

  carried(forecast, sitting.from, lost_from) >= need.remaining
    or carried(forecast, lost_to, sitting.to) >= need.remaining
    or any index, other in sittings {
      index != hit and carried(forecast, other.from, other.to) >= need.remaining
    }
}

// The file has a sitting, and it arrives whichever minute the connection drops in.
pub spec fn has_room_for_retry(need: Need, sittings: [Span], conditions: Conditions) -> Bool {
  sittings.size > 0 and every hit, sitting in sittings {
    every drop in sitting.from..sitting.to {
      arrives_despite(hit, drop, need, sittings, conditions)
    }
  }
}

// It starts and ends on five-minute marks.
pub spec fn is_on_marks(span: Span) -> Bool { span.from % 5 == 0 and span.to % 5 == 0 }

pub spec fn fits_once(size: Int, sitting: Span, forecast: Forecast) -> Bool {
  carried(forecast, sitting.from, sitting.to) >= size
}

// Two whole runs, with five minutes between them, and then the wait for somebody to start again.
pub spec fn fits_twice(size: Int, sitting: Span, conditions: Conditions) -> Bool {
  any middle in sitting.from..sitting.to {
    again = goes_again(conditions.presence, middle + 5, sitting.to)
    middle % 5 == 0
      and carried(conditions.forecast, sitting.from, middle) >= size
      and carried(conditions.forecast, again, sitting.to) >= size
  }
}

pub spec fn has_two_runs(size: Int, sittings: [Span], conditions: Conditions) -> Bool {
  forecast = conditions.forecast
  any later, sitting in sittings {
    fits_twice(size, sitting, conditions)
      or (fits_once(size, sitting, forecast)
        and any earlier in 0..later { fits_once(size, sittings[earlier], forecast) })
  }
}

// No drop in a sitting from `from` until `to` loses more than this, its wait included.
pub spec fn is_top_loss(kilobytes: Int, from: Int, to: Int, conditions: Conditions) -> Bool {
  every mark in from..to {
    mark % 5 != 0
      or carried(conditions.forecast, mark, goes_again(conditions.presence, mark + 10, to))
        <= kilobytes
  }
}
