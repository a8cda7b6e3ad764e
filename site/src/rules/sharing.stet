// Shares the connection among the files of the coming lessons, and says which to bring on a stick.
import ./diary { Timer }
import ./lessons { Need }
import ./outlook { Outlook, percent_of }
import ./running { why_flagged }
import ./search { Line, Target, days_planned, is_enough }
import ./timetable { Booking, Conditions }
import ./verdicts { Advice, Reason, Verdict }
import ./week { Span, are_sorted_by_start, last_minute, minutes_a_day }

const least_last_try_percent = 50

pub type Goal {
  pub readonly conditions: Conditions,
  pub readonly percent: Int,
  pub readonly timer: Timer?,
  whole_line: Line,  // As it is before any file has a sitting.
}

pub fn Goal.new(conditions: Conditions, percent: Int, timer: Timer?) -> Goal {
  proved require conditions.opens % 5 == 0

  Goal { conditions, percent, timer, whole_line: Line(conditions) }
}

fn Goal.target(self) -> Target { Target { chance: F64(@percent) / 100.0 } }

fn Goal.is_far_off(self, need: Need) -> Bool {
  need.due > @conditions.opens + days_planned * minutes_a_day
}

// A file's verdict, and the sittings that it's to be booked. A running file has its own already.
pub data Share { advice: Advice, sittings: List<Span> = [] }

fn Share.clashes_with(self, other: Share) -> Bool {
  @sittings.any(mine => other.sittings.any(theirs => mine.overlaps(theirs)))
}

fn Share.reserve_on(self, edit line: Line) {
  for span in @sittings { line.reserve(span.from, span.to) }
}

pub spec fn Share.is_for(self, booking: Booking) -> Bool {
  @advice.need.file.id == booking.file_id and @advice.need.due == booking.due
}

// The verdict is true of the sittings. It's the timetable that checks when they are.
pub spec fn Share.meets(self, goal: Goal) -> Bool {
  Advice { need, verdict } = @advice
  (verdict is :running(_)) == (goal.timer?.file_id == need.file.id)
    and @advice.reaches(goal.percent)
    and are_sorted_by_start(@sittings)
    and match verdict {
      :download(outlook) | :last_try(_, outlook) =>
        outlook.unbroken_finish is not none and outlook.is_true_of(need, @sittings, goal.conditions)
      :later => @sittings.is_empty() and goal.is_far_off(need)
      :stick(_) => @sittings.is_empty()
      :running(reason) => @sittings.is_empty()
        and (reason is not none or (goal.timer is some(timer) and not timer.was_on_stick_list()))
    }
}

// Each file has one share, and they meet the goal.
spec fn are_shares_of(wanted: [Need], shares: [Share], goal: Goal) -> Bool {
  is_permutation(shares.map(it => it.advice.need), wanted)
    and every share in shares { share.meets(goal) }
}

// The shares are in the order of their lessons.
pub fn share_out(wanted: [Need], goal: Goal) -> List<Share> {
  claim are_shares_of(wanted, result, goal)

  var free = copy goal.whole_line
  for kept in goal.conditions.kept { free.reserve(kept.span.from, kept.kept_until()) }
  var shares = in_best_order(wanted, free, goal)
  usual = Line.usual(goal.conditions)

  // Whichever order the files chose in, a last try comes after earlier lessons and before later
  // ones.
  for turn in 0..wanted.size {
    invariant are_shares_of(wanted, shares, goal)

    edit advice = shares[turn].advice
    if advice.verdict == :later { advice.verdict = later_or_stick(advice.need, usual, goal) }

    if last_try(shares[turn].advice, free, goal) is some(share) {
      if shares[turn + 1..].any(other => other.clashes_with(share)) {
        shares = win_back_time(shares, turn, edit free, goal)
      } else {
        shares[turn] = share
      }
    }

    shares[turn].reserve_on(edit free)
  }

  shares
}

// The files after this turn give up their sittings, and choose again last. The files that they
// crowded out have first call on that time, and then this turn's last try.
fn win_back_time(shares: [Share], turn: Size, edit free: Line, goal: Goal) -> List<Share> {
  proved require turn < shares.size, every share in shares { share.meets(goal) }
  claim are_shares_of(shares.map(it => it.advice.need), result, goal)

  var earlier: List<Share> = shares[..=turn]
  for edit share in earlier {
    if share.advice.verdict != :stick(:crowded_out) { continue }
    share = download(share.advice.need, free, goal) else continue
    share.reserve_on(edit free)
  }

  if last_try(earlier[turn].advice, free, goal) is some(share) {
    share.reserve_on(edit free)
    earlier[turn] = share
  }

  rest = shares[turn + 1..].map(it => it.advice.need)
  prove shares.map(it => it.advice.need) == earlier.map(it => it.advice.need) + rest
  earlier + in_best_order(rest, free, goal)
}

fn in_best_order(wanted: [Need], free: Line, goal: Goal) -> List<Share> {
  claim are_shares_of(wanted, result, goal)

  urgent = wanted.sorted_by(it => (it.due, it.remaining))
  urgent_first = in_order(urgent, free, goal)
  if not urgent_first.any(it => it.advice.verdict is :stick(:crowded_out)) { return urgent_first }

  // Files that resume can make do with the gaps, so more may fit if the awkward ones choose first.
  // Those that can wait for a later plan still choose last.
  awkward = wanted.sorted_by(it => (goal.is_far_off(it), it.file.can_resume, -it.remaining))
  awkward_first = in_order(awkward, free, goal)
  if sticks_in(awkward_first) >= sticks_in(urgent_first) { return urgent_first }
  awkward_first.sorted_by(it => it.advice.need.due)
}

fn sticks_in(shares: [Share]) -> Int { shares.count(it => it.advice.verdict is :stick(_)) }

fn in_order(wanted: [Need], take free: Line, goal: Goal) -> List<Share> {
  claim result.map(it => it.advice.need) == wanted
  claim every share in result { share.meets(goal) }

  var shares = List<Share>()
  for need in wanted {
    share = share_for(need, free, goal)
    share.reserve_on(edit free)
    shares.push(share)
  }

  shares
}

fn share_for(need: Need, free: Line, goal: Goal) -> Share {
  claim result.advice.need == need and result.meets(goal)

  verdict: Verdict = if goal.timer is some(timer) and timer.file_id == need.file.id {
    :running(why_flagged(need, timer, goal.conditions))
  } else if download(need, free, goal) is some(share) {
    return share
  } else if goal.is_far_off(need) {
    :later  // That's settled by `share_out`, which only has to search for it once.
  } else {
    :stick(why_not(need, goal.whole_line, goal))
  }

  Share { advice: Advice { need, verdict } }
}

// A file can only wait if it could be planned with a usual fortnight to itself.
fn later_or_stick(need: Need, usual: Line, goal: Goal) -> Verdict {
  reason = why_not(Need { ..need, due: last_minute }, usual, goal)
  if reason == :crowded_out { :later } else { :stick(reason) }
}

// Returns none if no sittings can be found that are enough.
fn download(need: Need, free: Line, goal: Goal) -> Share? {
  proved require goal.timer?.file_id != need.file.id
  claim if result is some(share) { share.advice.need == need and share.meets(goal) }

  proposal = free.propose(need, goal.target())
  if not is_enough(proposal.odds, goal.target()) { return none }

  // The search found its sittings in another order. It's the figures that are shown that decide.
  sittings = proposal.sittings.sorted_by(span => span.from)
  outlook = Outlook(need, sittings, goal.conditions)
  if outlook.percent < goal.percent or outlook.retries < 1 { return none }
  Share { advice: Advice { need, verdict: :download(outlook) }, sittings }
}

// Returns none unless the file is for the stick, has been tried, and could still have even odds.
fn last_try(advice: Advice, free: Line, goal: Goal) -> Share? {
  proved require (advice.verdict is :running(_)) == (goal.timer?.file_id == advice.need.file.id)
  claim if result is some(share) { share.advice.need == advice.need and share.meets(goal) }

  Advice { need, verdict: :stick(reason) } = advice else return none
  if not need.was_tried { return none }

  // Reaching for the chance that was asked for can add such shaky hours that the odds fall.
  for percent in [goal.percent, least_last_try_percent] {
    target = Target { chance: F64(percent) / 100.0, retries: 0 }
    sittings = free.propose(need, target).sittings.sorted_by(span => span.from)
    outlook = Outlook(need, sittings, goal.conditions)
    if outlook.unbroken_finish is none { break }
    if outlook.percent >= least_last_try_percent {
      return Share { advice: Advice { need, verdict: :last_try(reason, outlook) }, sittings }
    }
  }

  none
}

// Finds out what would happen if the file had the connection to itself.
fn why_not(need: Need, whole_line: Line, goal: Goal) -> Reason {
  if not whole_line.has_time_before(need.due) { return :no_hours }
  odds = whole_line.propose(need, goal.target()).odds
  if is_enough(odds, goal.target()) { return :crowded_out }
  if whole_line.has_time_alone_before(need.due)
      and is_enough(whole_line.never_alone().propose(need, goal.target()).odds, goal.target()) {
    return :nobody_there
  }

  match odds.retries() {
    none => :too_big
    some(0) => :no_retry
    some(_) => :too_risky(percent_of(odds.chance()))
  }
}
