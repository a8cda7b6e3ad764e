// The planned downloads. The planner may propose what it likes, but nothing gets onto a Timetable
// unless it keeps the school's rules, and the page shows only what's on one.
import ./forecast { Forecast }
import ./power { Power }
import ./presence { Presence }
import ./week { Minute, Span, are_one_after_another }

// One sitting of one file's download. `due` is when its lesson starts.
pub data Booking { file_id: Text, span: Span, due: Minute }

// A sitting that's kept for its file is no use to it once the lesson has started.
pub fn Booking.kept_until(self) -> Minute { min(@span.to, @due) }

pub fn Booking.shuts_out(self, other: Booking) -> Bool {
  other.file_id != @file_id and max(@span.from, other.span.from) < min(@kept_until(), other.span.to)
}

// The facts that a plan has to respect. Nothing may start before `opens`, and the sittings that are
// `kept` go to no other file, whether or not they can be booked themselves.
pub data Conditions {
  power: Power,
  presence: Presence = Presence {},
  forecast: Forecast,
  opens: Minute,
  kept: List<Booking> = [],
}

// What's left of a kept sitting, from the first mark at which it could still be started.
pub fn Conditions.rest_of(self, kept: Span) -> Span? {
  spec earliest = max(kept.from, @opens)
  claim every minute in earliest..(result?.from else kept.to) { not @presence.can_start_at(minute) }
  claim if result is some(rest) {
    earliest <= rest.from and @presence.can_start_at(rest.from) and rest.to == kept.to
  }

  Span { from: try @presence.first_start(max(kept.from, @opens), kept.to), to: kept.to }
}

pub spec fn Booking.is_rest_of(self, kept: Booking, conditions: Conditions) -> Bool {
  @file_id == kept.file_id and @due == kept.due and conditions.rest_of(kept.span) == @span
}

pub fn Conditions.allow(self, span: Span) -> Bool {
  claim result == (@opens <= span.from and @are_good_through(span))

  @forecast.has_speeds_through(span) and @opens <= span.from and @power.lasts_through(span)
}

// Every minute has power, and falls in an hour whose speed is known.
pub spec fn Conditions.are_good_through(self, span: Span) -> Bool {
  every minute in span.from..span.to {
    @power.is_on(minute) and @forecast.at(minute).speed() is not none
  }
}

pub type Timetable { pub readonly conditions: Conditions, pub readonly bookings: List<Booking> }
  // No two downloads overlap.
  claim every later in 0..@bookings.size {
    every earlier in 0..later { not @bookings[earlier].span.overlaps(@bookings[later].span) }
  }
  // None runs without power, or in an unknown hour.
  claim every booking in @bookings { @conditions.are_good_through(booking.span) }
  // None starts when nobody is there.
  claim every booking in @bookings { @conditions.presence.can_start_at(booking.span.from) }
  // None starts in the past, or ends after its lesson has begun.
  claim every booking in @bookings {
    @conditions.opens <= booking.span.from and booking.span.to <= booking.due
  }
  // None takes time that's kept for another file.
  claim every booking in @bookings {
    every kept in @conditions.kept { not kept.shuts_out(booking) }
  }

pub fn Timetable.new(conditions: Conditions) -> Timetable { Timetable { conditions, bookings: [] } }

// Returns false, and books nothing, if that would break a rule.
pub fn Timetable.book(edit self, booking: Booking) -> Bool {
  spec is_free = (every other in old @bookings { not other.span.overlaps(booking.span) })
    and (every kept in (old @conditions).kept { not kept.shuts_out(booking) })
  claim result
    == (is_free
      and booking.span.to <= booking.due
      and @conditions.allow(booking.span)
      and @conditions.presence.can_start_at(booking.span.from))

  claim @bookings == if result { old @bookings + [booking] } else { old @bookings }
  claim identical(@conditions, old @conditions)

  if booking.span.to > booking.due or not @conditions.allow(booking.span) { return false }
  if not @conditions.presence.can_start_at(booking.span.from) { return false }
  if @bookings.any(other => other.span.overlaps(booking.span)) { return false }
  if @conditions.kept.any(kept => kept.shuts_out(booking)) { return false }
  @bookings.push(booking)
  true
}

// What's left of the kept sitting is booked for its file, unless that would break a rule.
pub spec fn Timetable.honors(self, kept: Booking) -> Bool {
  rest = @conditions.rest_of(kept.span) else return true
  kept.span.to > kept.due
    or not @conditions.are_good_through(rest)
    or any booking in @bookings { booking.file_id == kept.file_id and booking.span == rest }
}

// A file's sittings, in the order that they were booked.
pub spec fn Timetable.spans_of(self, file_id: Str) -> [Span] {
  @bookings.filter(it => it.file_id == file_id).map(it => it.span)
}

// A file's sittings, from first to last.
pub fn Timetable.sittings_of(self, file_id: Str) -> List<Span> {
  claim every span in result {
    any booking in @bookings { booking.file_id == file_id and booking.span == span }
  }

  claim every booking in @bookings {
    if booking.file_id == file_id { result.has(booking.span) }
  }

  claim are_one_after_another(result)
  claim if are_one_after_another(@spans_of(file_id)) { result == @spans_of(file_id) }

  @bookings.filter(it => it.file_id == file_id).map(it => it.span).sorted_by(span => span.from)
}
