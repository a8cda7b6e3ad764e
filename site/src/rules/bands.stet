// The backdrop of one day on the plan's timeline.
import ./odds { slot_minutes }
import ./timetable { Conditions }
import ./week { Span }

pub type Ground = unpowered | unknown | known(speed: Int)
pub data Band { span: Span, ground: Ground }

spec fn Band.is_true_of(self, conditions: Conditions) -> Bool {
  every minute in @span.from..@span.to {
    match @ground {
      :known(speed) =>
        conditions.power.is_on(minute) and conditions.forecast.at(minute).speed() == speed
      :unknown => conditions.forecast.at(minute).speed() is none
      :unpowered => true
    }
  }
}

// Cuts a span into the stretches over which the ground stays the same.
pub fn bands_in(whole: Span, conditions: Conditions) -> List<Band> {
  // No minute is drawn with a speed unless it has power, and that's its own hour's speed.
  claim if whole.from % 5 == 0 {
    every band in result { band.is_true_of(conditions) }
  }

  var bands = List<Band>()
  for from in whole.from..whole.to by slot_minutes {
    invariant if bands.last() is some(last) { last.span.to == from }

    span = Span { from, to: from + slot_minutes }
    ground = ground_of(span, conditions)
    if bands.last()?.ground == ground {
      bands[bands.size - 1].span.to = span.to
    } else {
      bands.push(Band { span, ground })
    }
  }

  bands
}

fn ground_of(slot: Span, conditions: Conditions) -> Ground {
  claim if slot.from % 5 == 0 and slot.to == slot.from + 5 {
    Band { span: slot, ground: result }.is_true_of(conditions)
  }

  if not conditions.power.lasts_through(slot) { return :unpowered }
  :known(conditions.forecast.at(slot.from).speed() else return :unknown)
}
