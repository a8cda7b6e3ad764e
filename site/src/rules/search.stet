// Looks for the least time on the connection that gets one file through.
import ./lessons { Need }
import ./odds { Odds, Slot, slot_at, slot_minutes }
import ./power { Power }
import ./presence { Presence }
import ./room { is_on_marks }
import ./timetable { Conditions }
import ./week { Minute, Span, last_minute, minutes_a_day }

pub const days_planned = 14
pub const most_sittings = 5

// Short sittings can keep to the best hours, and long ones need fewer visits, so each of these
// limits is tried.
const sitting_limits = [8 * 60, 4 * 60, 2 * 60, 60]

// Having to come back for another sitting counts as this many minutes on the connection.
const cost_of_sitting = 30

// A sitting that ends this close to its lesson leaves no time for another plan, so it costs more.
const close_call_minutes = 3 * 60
const cost_of_close_call = 30

// A file's sittings in one free stretch are at least this far apart, or they might as well be one.
const rest_minutes = 30

// The connection's slots from `opens` on. One that's taken, dark or unknown is none.
pub type Line { opens: Minute, slots: List<Slot?> }
  claim @opens % 5 == 0

pub fn Line.new(conditions: Conditions) -> Line {
  proved require conditions.opens % 5 == 0

  minutes = min(days_planned * minutes_a_day, last_minute - conditions.opens)
  slots = List.filled_by(minutes / slot_minutes, index => {
    usable_slot(conditions, conditions.opens + index * slot_minutes)
  })

  Line { opens: conditions.opens, slots }
}

// Any fortnight with no cuts or absences. It begins in a gap, if there is one, so as to split no
// free stretch.
pub fn Line.usual(conditions: Conditions) -> Line {
  power = Power { periods: conditions.power.periods }
  presence = Presence { periods: conditions.presence.periods }
  slots = Line(Conditions { power, presence, forecast: conditions.forecast, opens: 0 }).slots
  gap = slots.find_where(slot => slot is none) else 0
  Line { opens: gap * slot_minutes, slots: slots[gap..] + slots[..gap] }
}

fn usable_slot(conditions: Conditions, from: Minute) -> Slot? {
  if not conditions.allow(Span { from, to: from + slot_minutes }) { return none }
  slot_at(from, conditions)
}

fn Line.closes(self) -> Minute { @start_of(@slots.size) }

fn Line.start_of(self, index: Int) -> Minute { @opens + index * slot_minutes }

fn Line.slots_before(self, minute: Int) -> Size {
  ((minute - @opens) / slot_minutes).clamp(0, @slots.size)
}

pub fn Line.has_time_before(self, minute: Minute) -> Bool {
  @slots[..@slots_before(minute)].any(slot => slot is not none)
}

pub fn Line.has_time_alone_before(self, minute: Minute) -> Bool {
  @slots[..@slots_before(minute)].any(slot => slot?.is_alone == true)
}

// The line as it would be if somebody were always there.
pub fn Line.never_alone(self) -> Line {
  Line { ..self, slots: @slots.map(slot => slot.map(it => Slot { ..it, is_alone: false })) }
}

// A slot that's only partly in this time is taken too.
pub fn Line.reserve(edit self, from: Int, to: Int) {
  for index in @slots_before(from)..@slots_before(to + slot_minutes - 1) { @slots[index] = none }
}

// Takes a sitting and a rest on each side, which stops at the edges of the sitting's free stretch.
fn Line.reserve_with_rests(edit self, sitting: Span) {
  var from: Int = sitting.from, to: Int = sitting.to
  while sitting.from - from < rest_minutes and @is_free_at(from - 1) { from -= slot_minutes }
  while to - sitting.to < rest_minutes and @is_free_at(to) { to += slot_minutes }
  @reserve(from, to)
}

fn Line.is_free_at(self, minute: Int) -> Bool {
  @opens <= minute < @closes() and @slots[@slots_before(minute)] is not none
}

// A sitting starts with somebody there: on a quarter of an hour, as soon as it can, or just before
// they leave.
fn Line.is_good_start(self, index: Size) -> Bool {
  if not @can_start_in(index) { return false }
  is_last_chance = index + 1 < @slots.size and @slots[index + 1]?.is_alone == true
  index == 0 or not @can_start_in(index - 1) or is_last_chance or @start_of(index) % 15 == 0
}

fn Line.can_start_in(self, index: Size) -> Bool { @slots[index]?.is_alone == false }

pub data Proposal { sittings: List<Span>, odds: Odds }

// However steady the connection has been, only a last try goes without room for a retry.
pub data Target { chance: F64, retries: Int = 1 }

pub fn is_enough(odds: Odds, target: Target) -> Bool {
  odds.retries() is some(retries) and retries >= target.retries and odds.chance() >= target.chance
}

// Each day of waiting costs a slot, since an early start leaves time to make another plan.
fn Line.cost(self, sittings: [Span], due: Minute) -> Int {
  sittings.sum(span => {
    waiting = (span.from - @opens) / minutes_a_day * slot_minutes
    close_call = if due - span.to < close_call_minutes { cost_of_close_call } else { 0 }
    span.minutes() + cost_of_sitting + waiting + close_call
  })
}

// Returns the cheapest proposal found that's enough, or else the likeliest of those that aren't.
pub fn Line.propose(self, need: Need, target: Target) -> Proposal {
  claim result.sittings.all(is_on_marks)

  var proposals = List<Proposal>()
  for limit in sitting_limits {
    // A limit changes nothing unless it cuts one of the last proposal's sittings short.
    if proposals.last() is some(last) and last.sittings.all(it => it.minutes() <= limit) {
      continue
    }

    proposals.push(@gather_sittings(need, target, limit))
  }

  enough = proposals.filter(proposal => is_enough(proposal.odds, target))
  if enough.min_by(proposal => @cost(proposal.sittings, need.due)) is some(cheapest) {
    return cheapest
  }

  proposals.max_by(proposal => proposal.odds.chance()) else panic("the first limit is always tried")
}

fn Line.gather_sittings(self, need: Need, target: Target, limit: Int) -> Proposal {
  claim result.sittings.all(is_on_marks)

  var free = copy self
  var proposal = Proposal { sittings: [], odds: Odds(need.remaining, need.file.can_resume) }
  while proposal.sittings.size < most_sittings and not is_enough(proposal.odds, target) {
    span = free.best_sitting(proposal.odds, need.due, target, limit) else break
    for slot in @slots[@slots_before(span.from)..@slots_before(span.to)] {
      proposal.odds.add(slot else panic("a sitting has only free slots"))
    }

    proposal.odds.end_sitting()
    proposal.sittings.push(span)
    free.reserve_with_rests(span)
  }

  proposal
}

// The cheapest sitting that would make the odds enough, or else the one that helps them most.
fn Line.best_sitting(self, so_far: Odds, due: Minute, target: Target, limit: Int) -> Span? {
  claim if result is some(span) { is_on_marks(span) }

  var cheapest: Span? = none, lowest_cost = Int.max_value()
  var most_helpful: Span? = none, most_headway = so_far.headway()
  end = @slots_before(due)
  for first in 0..end {
    if not @is_good_start(first) { continue }
    var odds = copy so_far
    for last in first..min(end, first + limit / slot_minutes) {
      odds.add(@slots[last] else break)
      span = Span { from: @start_of(first), to: @start_of(last + 1) }
      if odds.headway() > most_headway { (most_helpful, most_headway) = (span, odds.headway()) }
      if is_enough(odds, target) {
        cost = @cost([span], due)
        if cost < lowest_cost { (cheapest, lowest_cost) = (span, cost) }
        break
      }
    }
  }

  cheapest else most_helpful
}
