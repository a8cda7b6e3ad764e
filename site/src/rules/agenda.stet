// A plan as someone follows it: one sitting after another.
import ./diary { Timer }
import ./lessons { Need }
import ./outlook { Outlook }
import ./planner { Advice, Plan }
import ./timetable { Booking }
import ./week { Minute, Span }

// `number` counts from 1, among the file's `count` sittings, which include one that's running.
pub data Sitting { span: Span, need: Need, outlook: Outlook, number: Int, count: Int }

// If nothing breaks, a sitting fetches a part of its file, finishes it, or isn't needed.
pub type Purpose = part | finish(by: Minute) | spare

pub fn Sitting.purpose(self) -> Purpose {
  finish = @outlook.unbroken_finish else return :part
  if finish <= @span.from { :spare } else if finish <= @span.to { :finish(finish) } else { :part }
}

// From this minute on, the sitting is room for retries.
pub fn Sitting.spare_from(self) -> Minute {
  (@outlook.unbroken_finish else @span.to).clamp(@span.from, @span.to)
}

// The timer for a file's first sitting, which may be started sooner than the plan says.
pub fn Sitting.start(self, plan: Plan, now: Minute) -> Timer {
  Timer {
    file_id: @need.file.id,
    start: now,
    until: plan.timetable.conditions.power.lasts_until(now, now + @span.minutes()),
    later: plan.timetable.sittings_of(@need.file.id).filter(span => span.from >= @span.to),
    should_pause: @purpose() == :part,
  }
}

pub spec fn Sitting.shows(self, booking: Booking) -> Bool {
  @need.file.id == booking.file_id and @span == booking.span and @need.due == booking.due
}

pub fn sittings_in(plan: Plan) -> List<Sitting> {
  spec bookings = plan.timetable.bookings

  // The sittings listed are the timetable's: all of them, no others, and each once, in order.
  claim every booking in bookings {
    any sitting in result { sitting.shows(booking) }
  }

  claim if plan.has_distinct_files() {
    every sitting in result {
      any booking in bookings { sitting.shows(booking) }
    }
  }

  claim if plan.has_distinct_files() {
    every later in 0..result.size {
      every earlier in 0..later { result[earlier].span.to <= result[later].span.from }
    }
  }

  // No file that's for the stick, or for later, is listed.
  claim every sitting in result {
    any item in plan.advice { item.need == sitting.need and item.is_planned() }
  }

  var sittings = List<Sitting>()
  for done, advice in plan.advice {
    invariant every sitting in sittings {
      any item in plan.advice[..done] { item.need == sitting.need and item.is_planned() }
    }

    invariant every sitting in sittings {
      any booking in bookings {
        booking.file_id == sitting.need.file.id and booking.span == sitting.span
      }
    }

    invariant every item in plan.advice[..done] {
      every booking in bookings {
        if item.accounts_for(booking) {
          any sitting in sittings { sitting.shows(booking) }
        }
      }
    }

    invariant if plan.has_distinct_files() { are_apart(sittings) }

    sittings.append(sittings_for(advice, plan))
  }

  sittings.sorted_by(sitting => sitting.span.from)
}

spec fn are_apart(sittings: [Sitting]) -> Bool {
  every later in 0..sittings.size {
    every earlier in 0..later { not sittings[earlier].span.overlaps(sittings[later].span) }
  }
}

fn sittings_for(advice: Advice, plan: Plan) -> List<Sitting> {
  spec booked = plan.timetable.sittings_of(advice.need.file.id)
  claim result.size == if advice.is_planned() { booked.size } else { 0 }
  claim every index, sitting in result {
    sitting.span == booked[index] and sitting.need == advice.need
  }

  spans = plan.timetable.sittings_of(advice.need.file.id)
  (outlook, begun) = match advice.verdict {
    :download(planned) => (planned, 0)
    :running if not spans.is_empty() => {
      (Outlook(advice.need, plan.held_time() + spans, plan.timetable.conditions.forecast), 1)
    }
    else => return []
  }

  List.filled_by(spans.size, index => Sitting {
    span: spans[index],
    need: advice.need,
    outlook,
    number: begun + index + 1,
    count: begun + spans.size,
  })
}
