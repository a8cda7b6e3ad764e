// What a plan can say of a file.
import ./lessons { Need }
import ./outlook { Outlook }
import ./room { has_room_for_retry }
import ./timetable { Booking, Timetable }
import ./week { are_one_after_another }

// Why a file is better brought on a memory stick.
pub type Reason =
  | no_hours  // No hour before the lesson has both power and a known speed.
  | too_big   // It wouldn't finish even if nothing broke.
  | no_retry  // It would only finish if nothing broke.
  | too_risky(percent: Int)
  | crowded_out   // It would fit if other files didn't need the same hours.
  | nobody_there  // It would fit by itself if somebody were always there.
  | being_tried   // It was on the list when its last try was started.
  | tried_anyway  // It was on the list with no sitting, and was started all the same.
  | warned(Warning)

// Why a running file can't be counted on to arrive before its lesson.
pub type Warning =
  | falls_short    // The time that it has couldn't finish it.
  | speed_unknown  // It would fall short, but some of that time has no known speed.

// What's to be done about a file that a coming lesson is waiting for.
pub type Verdict =
  // It has sittings, with room for a retry and the chance that was asked for.
  | download(Outlook)
  // It has no sittings, and is on the stick list.
  | stick(Reason)
  // It's on the stick list too. But it has been tried before, so it gets sittings with even odds.
  | last_try(Reason, Outlook)
  // Its lesson is over two weeks off. It doesn't fit in these two weeks, but would in usual ones.
  | later
  // It's on the stopwatch. If there's a reason, it's on the stick list as well.
  | running(Reason?)

pub data Advice { need: Need, verdict: Verdict }

// Why the file is on the stick list, or none if it isn't.
pub fn Advice.stick_reason(self) -> Reason? {
  match @verdict {
    :stick(reason) | :last_try(reason, _) => reason
    :running(reason) => reason
    :download(_) | :later => none
  }
}

// The outlook of the sittings that somebody is to start, or none if there aren't any.
pub fn Advice.outlook(self) -> Outlook? {
  match @verdict {
    :download(outlook) | :last_try(_, outlook) => outlook
    :stick(_) | :later | :running(_) => none
  }
}

pub spec fn Advice.is_planned(self) -> Bool {
  @verdict is :download(_) | :last_try(_, _) | :running(_)
}

// The booking is for this planned file, with its lesson's start as the deadline.
pub spec fn Advice.accounts_for(self, booking: Booking) -> Bool {
  @need.file.id == booking.file_id and @need.due == booking.due and @is_planned()
}

pub spec fn Advice.reaches(self, percent: Int) -> Bool {
  match @verdict {
    :download(outlook) => outlook.percent >= percent and outlook.retries >= 1
    :last_try(_, outlook) => outlook.percent >= 50 and @need.was_tried
    else => true
  }
}

// If it's to be started, the file has sittings, and its outlook is theirs. Unless they're a last
// try, they leave room for a retry.
pub spec fn Advice.is_backed_by(self, timetable: Timetable) -> Bool {
  outlook = @outlook() else return true
  (sittings, conditions) = (timetable.spans_of(@need.file.id), timetable.conditions)
  outlook.unbroken_finish is not none
    and are_one_after_another(sittings)
    and outlook.is_true_of(@need, sittings, conditions)
    and (@verdict is :last_try(_, _)
      or (outlook.retries >= 1 and has_room_for_retry(@need, sittings, conditions)))
}
