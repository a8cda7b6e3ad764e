// When somebody is at the computer, to start a download or to restart one.
import json { Json }
import ./power { Period }
import ./week { Minute, Span, last_minute }

// `absences` are the one-off exceptions, which overrule the weekly hours.
pub data Presence is Json { periods: List<Period> = [], absences: List<Span> = [] }

fn Presence.is_usually_there(self, minute: Minute) -> Bool {
  @periods.is_empty() or @periods.any(period => period.covers(minute))
}

pub fn Presence.is_there(self, minute: Minute) -> Bool {
  spec is_absent = any absence in @absences { absence.from <= minute < absence.to }
  spec is_in_hours = any period in @periods { period.covers(minute) }
  claim result == (not is_absent and (is_in_hours or @periods.size == 0))

  @is_usually_there(minute) and not @absences.any(absence => absence.has(minute))
}

// The first minute from `from` until `to` when nobody is there.
pub fn Presence.first_alone(self, from: Minute, to: Minute) -> Minute? {
  claim every minute in from..(result else to) { @is_there(minute) }
  claim if result is some(minute) { from <= minute < to and not @is_there(minute) }

  for minute in from..to {
    if not @is_there(minute) { return minute }
  }

  none
}

// Whether a download could be started, or restarted, in this minute.
pub fn Presence.can_start_at(self, mark: Int) -> Bool {
  claim result
    == (mark % 5 == 0
      and 0 <= mark <= last_minute - 5
      and every minute in mark..mark + 5 { @is_there(minute) })

  mark % 5 == 0 and 0 <= mark <= last_minute - 5 and @first_alone(mark, mark + 5) is none
}

// The first minute from `from` until `to` in which a download could be started.
pub fn Presence.first_start(self, from: Minute, to: Minute) -> Minute? {
  claim every minute in from..(result else to) { not @can_start_at(minute) }
  claim if result is some(mark) { from <= mark < to and @can_start_at(mark) }

  for minute in from..to {
    if @can_start_at(minute) { return minute }
  }

  none
}
