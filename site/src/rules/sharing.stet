// Shares the connection among the files of the coming lessons, and says which to bring on a stick.
import ./diary { Timer }
import ./lessons { Need }
import ./outlook { Outlook, percent_of }
import ./search { Line, days_planned, is_enough }
import ./timetable { Booking, Conditions }
import ./verdicts { Advice, Reason, Verdict }
import ./week { Span, last_minute, minutes_a_day }

pub type Goal {
  pub readonly conditions: Conditions,
  pub readonly percent: Int,
  pub readonly timer: Timer?,
  whole_line: Line,  // As it is before any file has a sitting.
}

pub fn Goal.new(conditions: Conditions, percent: Int, timer: Timer?) -> Goal {
  proved require conditions.opens % 5 == 0

  Goal { conditions, percent, timer, whole_line: Line(conditions) }
}

fn Goal.chance(self) -> F64 { F64(@percent) / 100.0 }

fn Goal.is_far_off(self, need: Need) -> Bool {
  need.due > @conditions.opens + days_planned * minutes_a_day
}

// A file's verdict, and the sittings that it's to be booked. A running file has its own already.
pub data Share { advice: Advice, sittings: List<Span> = [] }

pub spec fn Share.is_for(self, booking: Booking) -> Bool {
  @advice.need.file.id == booking.file_id and @advice.need.due == booking.due
}

pub spec fn are_in_order(spans: [Span]) -> Bool {
  every later in 0..spans.size {
    every earlier in 0..later { spans[earlier].from <= spans[later].from }
  }
}

// The verdict is true of the sittings. It's the timetable that checks when they are.
pub spec fn Share.meets(self, goal: Goal) -> Bool {
  Advice { need, verdict } = @advice
  (verdict is :running) == (goal.timer?.file_id == need.file.id)
    and @advice.reaches(goal.percent)
    and are_in_order(@sittings)
    and match verdict {
      :download(outlook) => outlook.is_true_of(need, @sittings, goal.conditions.forecast)
      :later => @sittings.is_empty() and goal.is_far_off(need)
      :stick(_) | :running => @sittings.is_empty()
    }
}

// Each file has one share, and they meet the goal.
spec fn are_shares_of(wanted: [Need], shares: [Share], goal: Goal) -> Bool {
  is_permutation(shares.map(it => it.advice.need), wanted)
    and every share in shares { share.meets(goal) }
}

// The shares are in the order of their lessons.
pub fn share_out(wanted: [Need], goal: Goal) -> List<Share> {
  claim are_shares_of(wanted, result, goal)

  var free = copy goal.whole_line
  for kept in goal.conditions.kept { free.reserve(kept.span.from, kept.kept_until()) }
  in_best_order(wanted, free, goal).sorted_by(it => it.advice.need.due)
}

fn in_best_order(wanted: [Need], free: Line, goal: Goal) -> List<Share> {
  claim are_shares_of(wanted, result, goal)

  urgent = wanted.sorted_by(it => (it.due, it.remaining))
  urgent_first = in_order(urgent, free, goal)
  if not urgent_first.any(it => it.advice.verdict is :stick(:crowded_out)) { return urgent_first }

  // Files that resume can make do with the gaps, so more may fit if the awkward ones choose first.
  // Those that can wait for a later plan still choose last.
  awkward = wanted.sorted_by(it => (goal.is_far_off(it), it.file.can_resume, -it.remaining))
  awkward_first = in_order(awkward, free, goal)
  if sticks_in(awkward_first) < sticks_in(urgent_first) { awkward_first } else { urgent_first }
}

fn sticks_in(shares: [Share]) -> Int { shares.count(it => it.advice.verdict is :stick(_)) }

fn in_order(wanted: [Need], take free: Line, goal: Goal) -> List<Share> {
  claim result.map(it => it.advice.need) == wanted
  claim every share in result { share.meets(goal) }

  var shares = List<Share>()
  for need in wanted {
    share = share_for(need, free, goal)
    for span in share.sittings { free.reserve(span.from, span.to) }
    shares.push(share)
  }

  shares
}

fn share_for(need: Need, free: Line, goal: Goal) -> Share {
  claim result.advice.need == need and result.meets(goal)

  verdict: Verdict = if goal.timer?.file_id == need.file.id {
    :running
  } else if download(need, free, goal) is some(share) {
    return share
  } else if goal.is_far_off(need) {
    reason = why_not(Need { ..need, due: last_minute }, Line.usual(goal.conditions), goal)
    if reason == :crowded_out { :later } else { :stick(reason) }
  } else {
    :stick(why_not(need, goal.whole_line, goal))
  }

  Share { advice: Advice { need, verdict } }
}

// Returns none if no sittings can be found that are enough.
fn download(need: Need, free: Line, goal: Goal) -> Share? {
  proved require goal.timer?.file_id != need.file.id
  claim if result is some(share) { share.advice.need == need and share.meets(goal) }

  proposal = free.propose(need, goal.chance())
  if not is_enough(proposal.odds, goal.chance()) { return none }

  // The search found its sittings in another order. It's the figures that are shown that decide.
  sittings = proposal.sittings.sorted_by(span => span.from)
  outlook = Outlook(need, sittings, goal.conditions.forecast)
  if outlook.percent < goal.percent or outlook.retries < 1 { return none }
  Share { advice: Advice { need, verdict: :download(outlook) }, sittings }
}

// Finds out what would happen if the file had the connection to itself.
fn why_not(need: Need, whole_line: Line, goal: Goal) -> Reason {
  if not whole_line.has_time_before(need.due) { return :no_hours }
  odds = whole_line.propose(need, goal.chance()).odds
  if is_enough(odds, goal.chance()) { return :crowded_out }
  match odds.retries() {
    none => :too_big
    some(0) => :no_retry
    some(_) => :too_risky(percent_of(odds.chance()))
  }
}
