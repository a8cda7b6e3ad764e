// The backdrop of one day on the plan's timeline.
import ./odds { slot_minutes }
import ./timetable { Conditions }
import ./week { Span }

pub type Ground = unpowered | unknown | known(speed: Int)
pub data Band { span: Span, ground: Ground }

// Cuts a span into the stretches over which the ground stays the same.
pub fn bands_in(whole: Span, conditions: Conditions) -> List<Band> {
  var bands = List<Band>()
  for from in whole.from..whole.to by slot_minutes {
    span = Span { from, to: from + slot_minutes }
    ground = ground_of(span, conditions)
    if bands.last()?.ground == ground {
      bands[bands.size - 1].span.to = span.to
    } else {
      bands.push(Band { span, ground })
    }
  }

  bands
}

fn ground_of(slot: Span, conditions: Conditions) -> Ground {
  if not conditions.power.lasts_through(slot) { return :unpowered }
  :known(conditions.forecast.at(slot.from).speed() else return :unknown)
}
