// When somebody is at the computer, to start a download or to restart one.
import json { Json }
import ./week { Minute, Period, Span, last_minute }

// `absences` are the one-off exceptions, which overrule the weekly hours.
pub data Presence is Json { periods: List<Period> = [], absences: List<Span> = [] }

fn Presence.is_usually_there(self, minute: Minute) -> Bool {
  @periods.is_empty() or @periods.any(period => period.covers(minute))
}

pub fn Presence.is_there(self, minute: Minute) -> Bool {
  spec is_absent = any absence in @absences { absence.from <= minute < absence.to }
  spec is_in_hours = any period in @periods { period.covers(minute) }
  claim result == (not is_absent and (is_in_hours or @periods.size == 0))

  @is_usually_there(minute) and not @absences.any(absence => absence.has(minute))
}

// The first minute from `from` until `to` when nobody is there.
pub fn Presence.first_alone(self, from: Minute, to: Minute) -> Minute? {
  claim every minute in from..(result else to) { @is_there(minute) }
  claim if result is some(minute) { from <= minute < to and not @is_there(minute) }

  for minute in from..to {
    if not @is_there(minute) { return minute }
  }

  none
}

// The unbroken stretches of this span in which nobody is there.
pub fn Presence.times_alone(self, whole: Span) -> List<Span> {
  claim every minute: Minute {
    (any span in result { span.has(minute) }) == (whole.has(minute) and not @is_there(minute))
  }

  var times = List<Span>()
  for minute in whole.from..whole.to {
    if @is_there(minute) { continue }
    if times.last()?.to == minute {
      times[times.size - 1].to += 1
    } else {
      times.push(Span { from: minute, to: minute + 1 })
    }
  }

  times
}

// Whether a download could be started, or restarted, in this minute.
pub fn Presence.can_start_at(self, mark: Int) -> Bool {
  claim result
    == (mark % 5 == 0
      and 0 <= mark <= last_minute - 5
      and every minute in mark..mark + 5 { @is_there(minute) })

  mark % 5 == 0 and 0 <= mark <= last_minute - 5 and @first_alone(mark, mark + 5) is none
}

// The first minute from `from` until `to` in which a download could be started.
pub fn Presence.first_start(self, from: Minute, to: Minute) -> Minute? {
  claim every minute in from..(result else to) { not @can_start_at(minute) }
  claim if result is some(mark) { from <= mark < to and @can_start_at(mark) }

  for minute in from..to {
    if @can_start_at(minute) { return minute }
  }

  none
}

// The first minute from `from` on when somebody is there, or none if nobody ever will be.
fn Presence.next_there(self, from: Minute) -> Minute? {
  claim every minute in from..(result else last_minute) { not @is_there(minute) }
  claim if result is some(minute) { from <= minute and @is_there(minute) }

  // The form refuses hours with no days, but a copy may have been edited by hand.
  if not @periods.is_empty() and @periods.all(period => period.days.is_empty()) { return none }

  var minute = from
  while minute < last_minute {
    if @is_usually_there(minute) {
      minute = @absences.first_where(absence => absence.has(minute))?.to else return minute
    } else {
      minute += 1
    }
  }

  none
}

// A download whose time ends with nobody to pause it is left running until somebody is `back`.
pub type Ending = attended | left_running(back: Minute?)

pub fn Presence.ending_of(self, span: Span) -> Ending {
  claim (result is :attended)
    == every minute in span.from..span.to { minute < span.to - 5 or @is_there(minute) }

  claim if result is :left_running(back) {
    (every minute in span.to..(back else last_minute) { not @is_there(minute) })
      and if back is some(minute) { span.to <= minute and @is_there(minute) }
  }

  if @first_alone(max(span.from, span.to - 5), span.to) is none { return :attended }
  :left_running(@next_there(span.to))
}
