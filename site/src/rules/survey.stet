// An ordinary week at a glance: each hour's evidence, beside whether it has power.
import ./attempts { Attempt }
import ./forecast { Evidence, learn }
import ./power { Power }
import ./week { hours_a_week }

const all_hours: List<Int> = List.filled_by(hours_a_week, hour => hour)

pub data Survey { hours: List<Evidence>, is_powered: List<Bool>, top_speed: Int }

pub fn Survey.new(attempts: [Attempt], power: Power) -> Survey {
  hours = learn(attempts).hours
  Survey {
    hours,
    is_powered: all_hours.map(hour => power.is_usually_on_in(hour)),
    top_speed: hours.filter_map(evidence => evidence.speed()).max() else 0,
  }
}

// Which fifth of the top speed this is in, from 0 to 4.
pub fn Survey.shade_of(self, speed: Int) -> Int { speed * 5 / (@top_speed + 1) }

// The part of the day that's worth drawing, from the first hour with power or evidence to the last.
pub fn Survey.hours_of_day(self) -> List<Int> {
  used = all_hours.filter(it => @is_powered[it] or @hours[it].is_tried()).map(hour => hour % 24)
  (some(first), some(last)) = (used.min(), used.max()) else return []
  List.filled_by(last - first + 1, index => first + index)
}

pub fn Survey.powered_hours(self) -> List<Int> { all_hours.filter(hour => @is_powered[hour]) }

// This, and the two below, leave out the hours that have no power.
pub fn Survey.tried_hours(self) -> List<Int> {
  @powered_hours().filter(it => @hours[it].is_tried())
}

pub fn Survey.fastest(self) -> Int? {
  timed = @tried_hours().filter(hour => @hours[hour].speed() is not none)
  timed.max_by(hour => @hours[hour].safe_speed())
}

pub fn Survey.shakiest(self) -> Int? {
  dropped = @tried_hours().filter(hour => @hours[hour].drops > 0)
  dropped.max_by(hour => @hours[hour].expected_drops(60))
}
