// Ties the odds' count of retries to what room.stet says that a retry is.
part of odds

// The odds' whole numbers are true of this file and these sittings, the last of which has ended.
pub spec fn Odds.are_of(self, need: Need, sittings: [Span], conditions: Conditions) -> Bool {
  forecast = conditions.forecast
  @size == need.remaining
    and @can_resume == need.file.can_resume
    and @total.kilobytes == carried_by_all(forecast, sittings)
    and @stalls.are_between_sittings()
    and (not @can_resume or every sitting in sittings {
      is_top_loss(@stalls.worst, sitting.from, sitting.to, conditions)
    })
    and @whole_tries.are_between_sittings()
    and (@whole_tries.count >= 1)
      == (any sitting in sittings { fits_once(@size, sitting, forecast) })
    and (@whole_tries.count < 2 or has_two_runs(@size, sittings, conditions))
}

spec fn WholeTries.are_between_sittings(self) -> Bool {
  @count >= 0 and @kilobytes == 0 and @phase == :running
}

spec fn Stalls.are_between_sittings(self) -> Bool {
  @worst >= 0 and @current_kilobytes == 0 and @last.kilobytes == 0
}

// The sitting began at `from`, and the earliest drop that could still be standing came at `since`.
spec fn Stalls.have_got_to(
  self,
  minute: Int,
  since: Int,
  from: Int,
  conditions: Conditions,
) -> Bool {
  from <= since <= minute
    and since % 5 == 0
    and (since == from or (since + 5 < minute and can_restart(conditions.presence, since + 5)))
    and @current_kilobytes == carried(conditions.forecast, since, minute)
    and @last.kilobytes == carried(conditions.forecast, max(from, minute - 5), minute)
    and is_top_loss(@worst, from, minute, conditions)
}

pub spec fn Odds.can_finish(self) -> Bool {
  if @can_resume { @total.kilobytes >= @size } else { @whole_tries.count >= 1 }
}

// The sitting began at `from` with `before` tries counted, and its first one ended at `first_end`.
spec fn WholeTries.have_got_to(
  self,
  minute: Int,
  before: Int,
  first_end: Int,
  size: Int,
  from: Int,
  conditions: Conditions,
) -> Bool {
  forecast = conditions.forecast
  if @count == before {
    return @phase == :running
      and @kilobytes == carried(forecast, from, minute)
      and @kilobytes < size
  }

  again = goes_again(conditions.presence, first_end + 5, minute)
  from < first_end <= minute
    and first_end % 5 == 0
    and carried(forecast, from, first_end) >= size
    and carried(forecast, from, minute) >= size
    and if @count == before + 1 {
      (@phase == :just_dropped) == (first_end == minute)
        and (@phase == :running) == (again < minute)
        and @kilobytes == carried(forecast, again, minute)
    } else {
      carried(forecast, again, minute) >= size
    }
}

// The retries that the odds count are really there.
pub proof fn retries_are_room(odds: Odds, need: Need, sittings: [Span], conditions: Conditions) {
  require odds.are_of(need, sittings, conditions), sittings.all(is_on_marks)
  claim if odds.retries() returns some(count) {
    count < 1 or has_room_for_retry(need, sittings, conditions)
  }

  if odds.whole_tries.count >= 2 { room.two_runs_are_room(need, sittings, conditions) }

  // Short of two whole runs, only a file that resumes can have a retry, out of its spare time.
  if odds.can_resume and odds.total.kilobytes - odds.stalls.worst >= odds.size {
    room.spare_time_is_room(need, sittings, conditions, odds.stalls.worst)
  }
}
