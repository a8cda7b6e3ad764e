// A plan as someone follows it: one sitting after another.
import ./diary { Diary, Timer }
import ./lessons { LessonFile, Need, have_distinct_files }
import ./outlook { Outlook, carries_it_all }
import ./planner { Plan, is_left_to, make_plan }
import ./readout { held_time }
import ./room { fits_once, has_room_for_retry, is_on_marks }
import ./running { arrival_in }
import ./timetable { Booking }
import ./verdicts { Advice }
import ./week { Minute, Span, are_one_after_another }

part proofs/agenda

// A running file's sittings are kept whatever its odds have become, so those aren't worked out.
pub type Prospect = planned(Outlook) | kept(unbroken_finish: Minute?)

// `number` counts from 1, among the file's `count` sittings, which include one that's running.
pub data Sitting {
  span: Span,
  need: Need,
  prospect: Prospect,
  number: Int,
  count: Int,
  carries_it_all: Bool,  // Whether the file would finish in this sitting alone.
  is_last_try: Bool,
}

// When its file arrives if nothing breaks, in this sitting or another.
fn Sitting.unbroken_finish(self) -> Minute? {
  match @prospect {
    :planned(outlook) => outlook.unbroken_finish
    :kept(finish) => finish
  }
}

spec fn Sitting.is_measured_by(self, plan: Plan) -> Bool {
  not is_on_marks(@span)
    or @carries_it_all == fits_once(@need.remaining, @span, plan.timetable.conditions.forecast)
}

// If nothing breaks, a sitting fetches a part of its file, finishes it, or isn't needed. A running
// file's sittings aren't planned afresh, so what's left of one may also fall short.
pub type Purpose = part | finish(by: Minute) | spare | short

pub fn Sitting.purpose(self) -> Purpose {
  // Nobody is told to pause a file that would then have to start over.
  claim if result is :part { @need.file.can_resume }

  if not (@need.file.can_resume or @carries_it_all) { return :short }
  finish = @unbroken_finish() else return :short
  if finish <= @span.from { return :spare }
  if finish <= @span.to { return :finish(finish) }
  if @need.file.can_resume { :part } else { :short }
}

// From this minute on, the sitting is room for retries.
pub fn Sitting.spare_from(self) -> Minute {
  (@unbroken_finish() else @span.to).clamp(@span.from, @span.to)
}

// Its file has no other sitting until this one is over.
pub spec fn Sitting.is_first_in(self, plan: Plan) -> Bool {
  every booking in plan.timetable.bookings {
    if booking.file_id == @need.file.id { booking.span == @span or @span.to <= booking.span.from }
  }
}

// The timer for a file's first sitting, which may be started sooner than the plan says.
pub fn Sitting.start(self, plan: Plan, now: Minute) -> Timer {
  spec power = plan.timetable.conditions.power
  spec planned_end = now + @span.to - @span.from
  claim result.file_id == @need.file.id and result.start == now

  // The line is held for as long as the sitting was planned to last, or until the power goes.
  claim now <= result.until <= planned_end
  claim every minute in now..result.until { power.is_on(minute) }
  claim result.until == planned_end or not power.is_on(result.until)

  // All of the file's other sittings are saved, in order, and so is this one if the held time
  // doesn't reach it. Nothing else is.
  spec is_ahead = result.until <= @span.from
  claim if @is_first_in(plan) {
    every booking in plan.timetable.bookings {
      if booking.file_id == @need.file.id and (booking.span != @span or is_ahead) {
        result.later.has(booking.span)
      }
    }
  }

  claim every span in result.later {
    (span != @span or is_ahead) and any booking in plan.timetable.bookings {
      booking.file_id == @need.file.id and booking.span == span
    }
  }

  claim are_one_after_another(result.later)

  // The held time can't run into them, however early it's started.
  claim if now <= @span.from {
    every span in result.later { result.until <= span.from }
  }

  until = plan.timetable.conditions.power.lasts_until(now, now + @span.minutes())
  kept_from = if until <= @span.from { @span.from } else { @span.to }
  Timer {
    file_id: @need.file.id,
    start: now,
    until,
    later: plan.timetable.sittings_of(@need.file.id).filter(span => span.from >= kept_from),
    should_pause: @purpose() == :part,
    is_last_try: @is_last_try,
  }
}

pub spec fn Sitting.shows(self, booking: Booking) -> Bool {
  @need.file.id == booking.file_id and @span == booking.span and @need.due == booking.due
}

pub spec fn Sitting.is_offer_of(self, advice: Advice) -> Bool {
  @need == advice.need
    and @prospect is :planned(outlook)
    and advice.outlook() == outlook
    and @is_last_try == (advice.verdict is :last_try(_, _))
}

pub fn sittings_in(plan: Plan) -> List<Sitting> {
  spec bookings = plan.timetable.bookings

  // The sittings listed are the timetable's: all of them, no others, and each once, in order.
  claim every booking in bookings {
    any sitting in result { sitting.shows(booking) }
  }

  claim if plan.has_distinct_files() {
    every sitting in result {
      any booking in bookings { sitting.shows(booking) }
    }
  }

  claim if plan.has_distinct_files() {
    every later in 0..result.size {
      every earlier in 0..later { result[earlier].span.to <= result[later].span.from }
    }
  }

  // Number 1, which has the button that starts the stopwatch, is its file's first.
  claim every sitting in result {
    if sitting.number == 1 {
      sitting.is_first_in(plan) and plan.timer?.file_id != sitting.need.file.id
    }
  }

  // A file's chance and retries, and whether it's a last try, are shown as the plan has them.
  claim every sitting in result {
    if plan.timer?.file_id != sitting.need.file.id {
      any item in plan.advice { sitting.is_offer_of(item) }
    }
  }

  // Each file that's to be downloaded, or has a last try, is listed.
  claim if plan.has_distinct_files() {
    every item in plan.advice {
      if item.outlook() is not none {
        any sitting in result { sitting.need == item.need and sitting.number == 1 }
      }
    }
  }

  // No other file is listed, unless it's running.
  claim every sitting in result {
    any item in plan.advice { item.need == sitting.need and item.is_planned() }
  }

  claim every sitting in result { sitting.is_measured_by(plan) }

  var sittings = List<Sitting>()
  for done, advice in plan.advice {
    invariant every sitting in sittings {
      any item in plan.advice[..done] { item.need == sitting.need and item.is_planned() }
    }

    invariant every sitting in sittings {
      any booking in bookings {
        booking.file_id == sitting.need.file.id and booking.span == sitting.span
      }
    }

    invariant every item in plan.advice[..done] {
      every booking in bookings {
        if item.accounts_for(booking) {
          any sitting in sittings { sitting.shows(booking) }
        }
      }
    }

    invariant if plan.has_distinct_files() { are_apart(sittings) }
    invariant if plan.has_distinct_files() {
      every item in plan.advice[..done] {
        if item.outlook() is not none {
          any sitting in sittings { sitting.need == item.need and sitting.number == 1 }
        }
      }
    }

    sittings.append(sittings_for(advice, plan))
  }

  sittings.sorted_by(sitting => sitting.span.from)
}

fn sittings_for(advice: Advice, plan: Plan) -> List<Sitting> {
  spec booked = plan.timetable.sittings_of(advice.need.file.id)
  claim result.size == if advice.is_planned() { booked.size } else { 0 }
  claim every index, sitting in result {
    sitting.span == booked[index] and sitting.need == advice.need
  }

  claim every index, sitting in result {
    sitting.number == index + (if advice.verdict is :running(_) { 2 } else { 1 })
      and sitting.count == result[result.size - 1].number
  }

  claim if advice.outlook() is not none {
    every sitting in result { sitting.is_offer_of(advice) }
  }

  claim every sitting in result { sitting.is_measured_by(plan) }

  conditions = plan.timetable.conditions
  spans = plan.timetable.sittings_of(advice.need.file.id)
  (prospect, begun, is_last_try) = match advice.verdict {
    :download(outlook) => (Prospect.planned(outlook), 0, false)
    :last_try(_, outlook) => (Prospect.planned(outlook), 0, true)
    :running(_) if not spans.is_empty() => (
      Prospect.kept(arrival_in(held_time(plan) + spans, advice.need, conditions.forecast)),
      1,
      plan.timer?.is_last_try == true,
    )
    else => return []
  }

  List.filled_by(spans.size, index => Sitting {
    span: spans[index],
    need: advice.need,
    prospect,
    number: begun + index + 1,
    count: begun + spans.size,
    carries_it_all: carries_it_all(advice.need, spans[index], conditions),
    is_last_try,
  })
}

// Time it was pressed on `started`, and the plan has been made again, at any time and whatever else
// has changed in the diary. While the file is missing, no other has a minute that it was promised,
// except in a first sitting that the held time has run into.
pub proof fn timing_gives_nothing_away(
  before: Plan,
  started: Sitting,
  pressed: Minute,
  diary: Diary,
  now: Minute,
) {
  require sittings_in(before).has(started), started.number == 1
  require diary.timer == started.start(before, pressed)

  claim if diary.timer is some(timer) and make_plan(diary, now) returns plan {
    every lesson in diary.lessons {
      every file in lesson.files {
        if file.id == started.need.file.id and not file.is_here(diary.attempts) {
          every promised in before.timetable.bookings {
            if promised.file_id == file.id
                and (promised.span != started.span or timer.until <= promised.span.from) {
              is_left_to(file.id, promised.span, lesson.start, plan.timetable.bookings)
            }
          }
        }
      }
    }
  }
}

// A file that was on the stick list when Time it was pressed is still there, whatever has changed.
pub proof fn timing_clears_no_flag(
  before: Plan,
  started: Sitting,
  pressed: Minute,
  diary: Diary,
  now: Minute,
) {
  require before.has_distinct_files(), sittings_in(before).has(started), started.number == 1
  require any item in before.sticks() { item.need.file.id == started.need.file.id }
  require diary.timer == started.start(before, pressed)

  claim if make_plan(diary, now) returns plan {
    every item in plan.advice {
      if item.need.file.id == started.need.file.id { plan.sticks().has(item) }
    }
  }
}

// The stopwatch says to pause just when the file resumes, and its first sitting can't carry it all.
pub proof fn pauses_only_if_unfinished(plan: Plan, started: Sitting, pressed: Minute) {
  require plan.has_distinct_files(), sittings_in(plan).has(started), started.number == 1

  claim if started.start(plan, pressed) returns timer {
    timer.should_pause
      == (started.need.file.can_resume
        and not fits_once(started.need.remaining, started.span, plan.timetable.conditions.forecast))
  }
}

// A file that starts over is only sent to a sitting that can carry all of it, or else is warned.
pub proof fn no_false_chances(plan: Plan, sitting: Sitting) {
  require sittings_in(plan).has(sitting), is_on_marks(sitting.span)

  claim if not sitting.need.file.can_resume and sitting.purpose() != :short {
    fits_once(sitting.need.remaining, sitting.span, plan.timetable.conditions.forecast)
  }
}

// No listed sitting starts when nobody is there, whether it's planned, a last try or kept.
pub proof fn no_sitting_starts_alone(diary: Diary, now: Minute) {
  require have_distinct_files(diary.lessons)

  claim if make_plan(diary, now) returns plan and sittings_in(plan) returns listed {
    every sitting in listed {
      every minute in sitting.span.from..sitting.span.from + 5 { diary.presence.is_there(minute) }
    }
  }
}

// Nobody is offered a sitting that's short of a retry, or of the chance that was asked for, unless
// its file is running or on the stick list.
pub proof fn no_risk_goes_unflagged(diary: Diary, now: Minute) {
  require have_distinct_files(diary.lessons)

  claim if make_plan(diary, now) returns plan and sittings_in(plan) returns listed {
    every sitting in listed {
      plan.timer?.file_id == sitting.need.file.id
        or (any item in plan.sticks() { item.need == sitting.need })
        or (sitting.prospect is :planned(outlook)
          and outlook.percent >= diary.caution.percent
          and has_room_for_retry(
            sitting.need,
            plan.timetable.spans_of(sitting.need.file.id),
            plan.timetable.conditions,
          ))
    }
  }
}

// How many of these the file is: running or listed for more than a last try, on the stick list and
// not running, left for later.
spec fn places_of(file: LessonFile, plan: Plan, listed: [Sitting]) -> Int {
  is_running = plan.timer?.file_id == file.id
  Int(is_running or any sitting in listed { sitting.need.file == file and not sitting.is_last_try })
    + Int(not is_running and any item in plan.sticks() { item.need.file == file })
    + Int(any item in plan.left_for_later() { item.need.file == file })
}

// No file that's wanted can drop out of the plan's lists, or be in two of them.
pub proof fn no_file_drops_out(diary: Diary, now: Minute) {
  require have_distinct_files(diary.lessons)

  claim if make_plan(diary, now) returns plan and sittings_in(plan) returns listed {
    every lesson in diary.lessons {
      every file in lesson.files {
        if lesson.wants(file, diary.attempts, now) { places_of(file, plan, listed) == 1 }
      }
    }
  }

  if make_plan(diary, now) returns plan { advice_has_one_place(plan) }
}
