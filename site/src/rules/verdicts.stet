// What a plan can say of a file.
import ./lessons { Need }
import ./outlook { Outlook }
import ./room { has_room_for_retry }
import ./timetable { Booking, Timetable, are_in_turn }

// Why a file is better brought on a memory stick.
pub type Reason =
  | no_hours  // No hour before the lesson has both power and a known speed.
  | too_big   // It wouldn't finish even if nothing broke.
  | no_retry  // It would only finish if nothing broke.
  | too_risky(percent: Int)
  | crowded_out  // It would fit if other files didn't need the same hours.

// A file is left for `later` if its lesson is beyond the days planned, and it doesn't fit in them
// but would in a usual fortnight.
pub type Verdict = download(Outlook) | stick(Reason) | later | running

pub data Advice { need: Need, verdict: Verdict }

pub spec fn Advice.is_planned(self) -> Bool { @verdict is :download(_) | :running }

// The booking is for this planned file, with its lesson's start as the deadline.
pub spec fn Advice.accounts_for(self, booking: Booking) -> Bool {
  @need.file.id == booking.file_id and @need.due == booking.due and @is_planned()
}

pub spec fn Advice.reaches(self, percent: Int) -> Bool {
  :download(outlook) = @verdict else return true
  outlook.percent >= percent and outlook.retries >= 1
}

// If it's to be downloaded, the file's sittings leave room for a retry, and its outlook is theirs.
pub spec fn Advice.is_backed_by(self, timetable: Timetable) -> Bool {
  :download(outlook) = @verdict else return true
  sittings = timetable.spans_of(@need.file.id)
  outlook.retries >= 1
    and are_in_turn(sittings)
    and has_room_for_retry(@need, sittings, timetable.conditions.forecast)
    and outlook.is_true_of(@need, sittings, timetable.conditions.forecast)
}
