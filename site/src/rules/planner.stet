// Makes the plan: it has the connection shared among the coming lessons' files, and books each
// share.
import ./diary { Diary, Timer }
import ./forecast { is_timed, learn }
import ./lessons { Need, have_distinct_files, needs }
import ./odds { slot_minutes }
import ./sharing { Goal, Share, share_out }
import ./timetable { Booking, Conditions, Timetable }
import ./verdicts { Advice }
import ./week {
  Minute, Span, are_one_after_another, are_sorted_by_start, hour_of_week, last_minute,
}

pub type Plan {
  pub readonly timetable: Timetable,
  pub readonly advice: List<Advice>,
  pub readonly timer: Timer?,
}
  // No file that's for the stick, or for later, has a sitting, unless that's a last try.
  claim every booking in @timetable.bookings {
    any item in @advice { item.accounts_for(booking) }
  }
  // Each file that's to be started has sittings, with room for a retry unless they're a last try.
  claim if @has_distinct_files() {
    every item in @advice { item.is_backed_by(@timetable) }
  }
  // A file is called running just when it's the one on the stopwatch.
  claim every item in @advice {
    (item.verdict is :running(_)) == (@timer?.file_id == item.need.file.id)
  }
  // A last try, or a file that's tried anyway, stays on the stick list while it's timed.
  claim every item in @advice {
    if item.verdict is :running(none) { @timer is some(timer) and not timer.was_on_stick_list() }
  }
  // A file is only left for later if its lesson is over two weeks off.
  claim every item in @advice {
    if item.verdict is :later { item.need.due > @timetable.conditions.opens + 14 * 24 * 60 }
  }

pub spec fn Plan.has_distinct_files(self) -> Bool { @advice.all_distinct(it => it.need.file.id) }

pub fn make_plan(diary: Diary, now: Minute) -> Plan {
  spec bookings = result.timetable.bookings

  // Every planned minute is still to come, has power, and is in an hour in which somebody saw the
  // progress of a download.
  claim every booking in bookings {
    every minute in booking.span.from..booking.span.to {
      now <= minute and diary.power.is_on(minute) and is_timed(diary.attempts, hour_of_week(minute))
    }
  }

  // Every sitting starts at a five-minute mark, with somebody there for all of the next five.
  claim every booking in bookings {
    booking.span.from % 5 == 0 and every minute in booking.span.from..booking.span.from + 5 {
      diary.presence.is_there(minute)
    }
  }

  // Every sitting is for a file that's still wanted, and ends by the start of that file's lesson.
  claim every booking in bookings {
    any lesson in diary.lessons {
      any file in lesson.files {
        file.id == booking.file_id
          and lesson.wants(file, diary.attempts, now)
          and booking.due == lesson.start
          and booking.span.to <= lesson.start
      }
    }
  }

  // Each file that's wanted gets one verdict, and nothing else gets any.
  claim is_permutation(result.advice.map(it => it.need), needs(diary.lessons, diary.attempts, now))
  claim every lesson in diary.lessons {
    every file in lesson.files {
      if lesson.wants(file, diary.attempts, now) {
        any item in result.advice { item.need.is_for(lesson, file, diary.attempts) }
      }
    }
  }

  claim if have_distinct_files(diary.lessons) { result.has_distinct_files() }

  // Only a last try has no retry, or less than the chance that was asked for. It has even odds, and
  // is for a file that has been tried.
  claim every item in result.advice { item.reaches(diary.caution.percent) }

  // The plan is made from this diary, and no other.
  claim result.timer == diary.timer and result.timetable.conditions.power == diary.power
  claim result.timetable.conditions.presence == diary.presence
  claim result.timetable.conditions.forecast == learn(diary.attempts)

  // Sittings may start from the first five-minute mark at which the line is free.
  spec free = match diary.timer {
    none => now
    some(held) if held.start < held.until and now < held.until => held.until
    some(spent) => max(spent.until, now + 15)
  }

  claim min(free, last_minute) <= result.timetable.conditions.opens < free + 5

  // Nothing is planned in the time that's held for the download that's running.
  claim if diary.timer is some(timer) {
    every booking in bookings { timer.until <= booking.span.from }
  }

  // No other file is planned in the running file's later sittings, while it could still use them.
  claim if diary.timer is some(timer) {
    every lesson in diary.lessons {
      every file in lesson.files {
        if timer.file_id == file.id and not file.is_here(diary.attempts) {
          every span in timer.later { is_left_to(file.id, span, lesson.start, bookings) }
        }
      }
    }
  }

  // What's left of each is still booked, if it keeps the rules and the saved ones don't overlap.
  claim if diary.timer is some(timer) and are_one_after_another(timer.later) {
    every lesson in diary.lessons {
      every file in lesson.files {
        if timer.file_id == file.id and not file.is_here(diary.attempts) {
          every span in timer.later {
            result.timetable.honors(Booking { file_id: file.id, span, due: lesson.start })
          }
        }
      }
    }
  }

  // No time is kept but those sittings, and only while their file is in a lesson and isn't here.
  claim every kept in result.timetable.conditions.kept { is_owed(kept, diary) }

  // While the stopwatch runs, nobody is told to start a download this minute.
  claim if diary.timer is not none {
    every booking in bookings { now < booking.span.from }
  }

  // With no time held, or none of it left, the next quarter of an hour stays clear.
  claim if diary.timer is some(timer) and (timer.until <= timer.start or timer.until <= now) {
    every booking in bookings { now + 15 <= booking.span.from }
  }

  free_from = diary.timer.map(timer => timer.frees_line_at(now)) else now
  opens = min(free_from.ceil_div(slot_minutes) * slot_minutes, last_minute)
  kept = kept_sittings(diary)
  forecast = learn(diary.attempts)
  conditions = Conditions { power: diary.power, presence: diary.presence, forecast, opens, kept }
  wanted = needs(diary.lessons, diary.attempts, now)
  goal = Goal(conditions, diary.caution.percent, diary.timer)
  book_shares(share_out(wanted, goal), goal)
}

// No other file has a minute of the span that comes before the lesson starts.
pub spec fn is_left_to(
  file_id: Str,
  span: Span,
  lesson_start: Minute,
  bookings: [Booking],
) -> Bool {
  every booking in bookings {
    every minute in booking.span.from..booking.span.to {
      if span.has(minute) and minute < lesson_start { booking.file_id == file_id }
    }
  }
}

// It was saved with the stopwatch, for a file that's still in a lesson and isn't here.
spec fn is_owed(kept: Booking, diary: Diary) -> Bool {
  diary.timer is some(timer)
    and timer.file_id == kept.file_id
    and timer.later.has(kept.span)
    and any lesson in diary.lessons {
      any file in lesson.files {
        file.id == kept.file_id and not file.is_here(diary.attempts) and kept.due == lesson.start
      }
    }
}

// They're all for one file, and no two different ones overlap.
spec fn can_all_be_kept(kept: [Booking]) -> Bool {
  every one in kept {
    every other in kept {
      one.file_id == other.file_id and (one.span == other.span or not one.span.overlaps(other.span))
    }
  }
}

// The later sittings of the running file, unless it has been deleted or is here.
fn kept_sittings(diary: Diary) -> List<Booking> {
  claim if diary.timer is some(running) {
    every lesson in diary.lessons {
      every file in lesson.files {
        if running.file_id == file.id and not file.is_here(diary.attempts) {
          every span in running.later {
            result.has(Booking { file_id: file.id, span, due: lesson.start })
          }
        }
      }
    }
  }

  claim every booking in result { is_owed(booking, diary) }

  timer = diary.timer else return []
  var kept = List<Booking>()
  for lesson in diary.lessons {
    for file in lesson.files {
      if timer.file_id != file.id or file.is_here(diary.attempts) { continue }
      for span in timer.later {
        kept.push(Booking { file_id: file.id, span, due: lesson.start })
      }
    }
  }

  kept
}

fn book_shares(shares: [Share], goal: Goal) -> Plan {
  proved require every share in shares { share.meets(goal) }
  proved require every kept in goal.conditions.kept {
    goal.timer?.file_id == kept.file_id
      and (kept.due <= goal.conditions.opens or any share in shares { share.is_for(kept) })
  }

  claim identical(result.timetable.conditions, goal.conditions) and result.timer == goal.timer
  claim result.advice == shares.map(it => it.advice)
  claim if can_all_be_kept(goal.conditions.kept) {
    every kept in goal.conditions.kept { result.timetable.honors(kept) }
  }

  var timetable = book_kept(goal.conditions)
  advice = shares.map(it => it.advice)
  for done, share in shares {
    invariant if advice.all_distinct(it => it.need.file.id) {
      (every item in advice[..done] { item.is_backed_by(timetable) })
        and every item in advice[done..] {
          item.verdict is :running(_) or timetable.spans_of(item.need.file.id).size == 0
        }
    }

    book(edit timetable, share.advice.need, share.sittings)
  }

  Plan { timetable, advice, timer: goal.timer }
}

// Books what's left of each kept sitting, unless a new cut or a changed lesson rules that out.
fn book_kept(conditions: Conditions) -> Timetable {
  claim identical(result.conditions, conditions)
  claim every booking in result.bookings {
    any kept in conditions.kept { booking.is_rest_of(kept, conditions) }
  }

  claim if can_all_be_kept(conditions.kept) {
    every kept in conditions.kept { result.honors(kept) }
  }

  var timetable = Timetable(conditions)
  for kept in conditions.kept {
    rest = conditions.rest_of(kept.span) else continue
    _ = timetable.book(Booking { ..kept, span: rest })
  }

  timetable
}

fn book(edit timetable: Timetable, need: Need, sittings: [Span]) {
  claim identical(timetable.conditions, old timetable.conditions)
  claim timetable.bookings
    == old timetable.bookings
      + sittings.map(it => Booking { file_id: need.file.id, span: it, due: need.due })

  claim every id: Text {
    id == need.file.id or timetable.spans_of(id) == (old timetable).spans_of(id)
  }

  claim timetable.spans_of(need.file.id) == (old timetable).spans_of(need.file.id) + sittings
  claim if are_sorted_by_start(sittings) { are_one_after_another(sittings) }

  for span in sittings {
    if not timetable.book(Booking { file_id: need.file.id, span, due: need.due }) {
      panic("the search proposed a sitting that breaks a rule")
    }
  }
}

pub fn Plan.sticks(self) -> List<Advice> {
  claim every item in @advice { result.has(item) == (item.stick_reason() is not none) }
  claim every item in result { @advice.has(item) }
  claim result.size == @advice.count(it => it.stick_reason() is not none)

  @advice.filter(it => it.stick_reason() is not none)
}

pub fn Plan.left_for_later(self) -> List<Advice> {
  claim every item in @advice { result.has(item) == (item.verdict is :later) }
  claim every item in result { @advice.has(item) }

  @advice.filter(it => it.verdict is :later)
}

pub fn Plan.advice_for(self, file_id: Str) -> Advice? {
  @advice.first_where(it => it.need.file.id == file_id)
}
