// When somebody is at the computer, to start a download or to restart one.
import json { Json }
import ./power { Period }
import ./week { Minute, Span }

// `absences` are the one-off exceptions, which overrule the weekly hours.
pub data Presence is Json { periods: List<Period> = [], absences: List<Span> = [] }

fn Presence.is_usually_there(self, minute: Minute) -> Bool {
  @periods.is_empty() or @periods.any(period => period.covers(minute))
}

pub fn Presence.is_there(self, minute: Minute) -> Bool {
  spec is_absent = any absence in @absences { absence.from <= minute < absence.to }
  spec is_in_hours = any period in @periods { period.covers(minute) }
  claim result == (not is_absent and (is_in_hours or @periods.size == 0))

  @is_usually_there(minute) and not @absences.any(absence => absence.has(minute))
}
