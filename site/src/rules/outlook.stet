// What to tell a teacher about the sittings that a file has been given.
import ./lessons { Need }
import ./odds { Odds, retries_are_room }
import ./room { fits_once, has_room_for_retry, is_on_marks }
import ./timetable { Conditions }
import ./week { Minute, Span, are_one_after_another }

pub data Outlook {
  percent: Int,  // The chance that it arrives in time.
  retries: Int,
  unbroken_finish: Minute?,  // When it arrives if nothing breaks.
}

// The sittings have to be in order.
pub fn Outlook.new(need: Need, sittings: [Span], conditions: Conditions) -> Outlook {
  claim if sittings.all(is_on_marks) { result.is_true_of(need, sittings, conditions) }

  var odds = Odds(need.remaining, need.file.can_resume), unbroken_finish: Minute? = none
  for done, sitting in sittings {
    invariant if sittings.all(is_on_marks) { odds.are_of(need, sittings[..done], conditions) }
    invariant unbroken_finish is not none or not odds.can_finish()
    invariant if done == 0 { unbroken_finish is none }
    invariant if done > 0 and sittings.all(is_on_marks) and are_one_after_another(sittings) {
      finishes_in(sittings[0], unbroken_finish)
        == fits_once(need.remaining, sittings[0], conditions.forecast)
    }

    finish = odds.add_sitting(sitting, conditions)
    if unbroken_finish is none { unbroken_finish = finish }
  }

  retries = odds.retries() else 0
  prove if sittings.all(is_on_marks) and retries >= 1 {
    has_room_for_retry(need, sittings, conditions)
  } by {
    retries_are_room(odds, need, sittings, conditions)
  }

  Outlook { percent: percent_of(odds.chance()), retries, unbroken_finish }
}

pub fn carries_it_all(need: Need, sitting: Span, conditions: Conditions) -> Bool {
  claim if is_on_marks(sitting) {
    result == fits_once(need.remaining, sitting, conditions.forecast)
  }

  Outlook(need, [sitting], conditions).unbroken_finish is some(finish) and finish <= sitting.to
}

spec fn finishes_in(sitting: Span, finish: Minute?) -> Bool {
  finish is some(time) and time <= sitting.to
}

// A retry that it counts is really there, and it has the file finish in the first sitting just if
// that carries enough. It never has the file finish with no sittings.
pub spec fn Outlook.is_true_of(self, need: Need, sittings: [Span], conditions: Conditions) -> Bool {
  (@retries < 1
      or (@unbroken_finish is not none and has_room_for_retry(need, sittings, conditions)))
    and if sittings.first() is some(first) and are_one_after_another(sittings) {
      finishes_in(first, @unbroken_finish) == fits_once(need.remaining, first, conditions.forecast)
    } else {
      sittings.size > 0 or @unbroken_finish is none
    }
}

// This rounds down, and never promises a certainty.
pub fn percent_of(chance: F64) -> Int { (chance * 100.0).floor().to_int_clamped(0, 99) }
