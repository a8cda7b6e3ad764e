// When the school has electricity.
import json { Json }
import ./week { HourOfWeek, Minute, Period, Span }

// `cuts` are the one-off exceptions, such as announced repairs or a holiday.
pub data Power is Json { periods: List<Period> = [], cuts: List<Span> = [] }

fn Power.is_usually_on(self, minute: Minute) -> Bool {
  @periods.any(period => period.covers(minute))
}

pub fn Power.is_on(self, minute: Minute) -> Bool {
  spec is_cut = any cut in @cuts { cut.from <= minute < cut.to }
  claim result == (not is_cut and any period in @periods { period.covers(minute) })

  @is_usually_on(minute) and not @cuts.any(cut => cut.has(minute))
}

pub fn Power.lasts_through(self, span: Span) -> Bool {
  claim result == every minute in span.from..span.to { @is_on(minute) }

  for minute in span.from..span.to {
    if not @is_on(minute) { return false }
  }

  true
}

// Whether any part of this hour has power in an ordinary week.
pub fn Power.is_usually_on_in(self, hour: HourOfWeek) -> Bool {
  for minute in hour * 60..hour * 60 + 60 {
    if @is_usually_on(minute) { return true }
  }

  false
}

// The first minute from `from` on that has no power, or `limit` if that comes sooner.
pub fn Power.lasts_until(self, from: Minute, limit: Minute) -> Minute {
  claim min(from, limit) <= result <= limit
  claim every minute in from..result { @is_on(minute) }
  claim result == limit or not @is_on(result)

  for minute in from..limit {
    if not @is_on(minute) { return minute }
  }

  limit
}

// The first minute of the span that has no power though its previous minute had.
pub fn Power.goes_in(self, span: Span) -> Minute? {
  claim every minute in span.from + 1..(result else span.to) {
    @is_on(minute) or not @is_on(minute - 1)
  }

  claim if result is some(minute) {
    span.from < minute < span.to and @is_on(minute - 1) and not @is_on(minute)
  }

  for minute in span.from + 1..span.to {
    if @is_on(minute - 1) and not @is_on(minute) { return minute }
  }

  none
}

// The unbroken stretches of power between these two times.
pub fn Power.stretches_in(self, from: Minute, to: Minute) -> List<Span> {
  claim every span in result {
    from <= span.from and span.to <= to and every minute in span.from..span.to { @is_on(minute) }
  }

  claim every minute in from..to {
    if @is_on(minute) {
      any span in result { span.has(minute) }
    }
  }

  var stretches = List<Span>(), start = from
  while start < to {
    end = @lasts_until(start, to)
    if start < end { stretches.push(Span { from: start, to: end }) }
    start = min(end + 1, to)
  }

  stretches
}
