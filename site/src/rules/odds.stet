// The chance that a file arrives, as its download is given more and more time. Time comes in slots.
// A drop wastes the slot that it falls in, and the next one goes on noticing and starting again.
// The download then stands still until a slot in which somebody is there.
import ./attempts { FileSize }
import ./lessons { Need }
import ./room {
  can_restart, carried, carried_by_all, fits_once, fits_twice, has_room_for_retry, has_two_runs,
  is_on_marks, goes_again, is_top_loss,
}
import ./timetable { Conditions }
import ./week { Minute, Span }

part proofs/odds

pub const slot_minutes = 5

// What a slot should carry if the connection holds, and how many drops to expect in it. If it
// `is_alone`, nobody is there to start a download as it begins.
pub data Slot { kilobytes: Int, drops: F64, is_alone: Bool = false }

pub fn slot_at(from: Minute, conditions: Conditions) -> Slot {
  hour = conditions.forecast.at(from)
  Slot {
    kilobytes: hour.safe_speed() * slot_minutes,
    drops: hour.expected_drops(slot_minutes),
    is_alone: not conditions.presence.can_start_at(from),
  }
}

// A try from the first byte: the chance that it began, and the running totals when it did.
type Try { chance: F64, before: Slot }

// The odds for a file that loses everything at a drop. The four chances add up to one.
type StartingOver {
  arrived: F64 = 0.0,
  running: F64 = 0.0,
  just_dropped: F64 = 0.0,
  starting: F64 = 1.0,
  tries: List<Try> = [],
  oldest_running: Int = 0,
}

fn StartingOver.add(edit self, size: FileSize, before: Slot, after: Slot, is_alone: Bool) {
  // A sitting's first try needs nobody, since Time it may be pressed at any time.
  if not is_alone or @tries.is_empty() {
    @tries.push(Try { chance: @starting, before })
    @running += replace(edit @starting, 0.0)
  }

  @starting += @just_dropped
  @just_dropped = @running * (1.0 - (before.drops - after.drops).exp())
  @running -= @just_dropped

  while @tries.get(@oldest_running) is some(oldest) {
    if after.kilobytes - oldest.before.kilobytes < size { break }
    unbroken = oldest.chance * (oldest.before.drops - after.drops).exp()
    @arrived += unbroken
    @running -= unbroken
    @oldest_running += 1
  }
}

// How many tries fit end to end, if each one breaks at the last moment.
type WholeTries { count: Int = 0, kilobytes: Int = 0, phase: Phase = :running }
type Phase = running | just_dropped | waiting

fn WholeTries.add(edit self, size: FileSize, slot: Slot) {
  if @phase == :just_dropped or (@phase == :waiting and slot.is_alone) {
    @phase = :waiting
    return
  }

  @phase = :running
  @kilobytes += slot.kilobytes
  if @kilobytes >= size {
    self = WholeTries { count: @count + 1, phase: :just_dropped }
  }
}

// What drops would cost a file that resumes. A drop is `long` if it has to wait for somebody.
type Stalls {
  worst: Int = 0,         // The most kilobytes that any one drop costs.
  all_long: Int = 0,      // The most that long drops can cost together, since each wait comes once.
  long_drops: F64 = 0.0,  // How many long drops to expect.
  // The rest are about the sitting so far. `current` is the longest stall that reaches its end.
  current_kilobytes: Int = 0,
  drops_alone: F64 = 0.0,  // How many to expect since somebody was last there.
  last: Slot = no_slot,
  drops_before_last: F64 = 0.0,
}

const no_slot = Slot { kilobytes: 0, drops: 0.0 }

fn Stalls.add(edit self, slot: Slot) {
  if slot.is_alone {
    @all_long += slot.kilobytes + (if @last.is_alone { 0 } else { @current_kilobytes })
    @long_drops += @drops_before_last
    @drops_alone += slot.drops
  } else {
    (@current_kilobytes, @drops_alone) = (@last.kilobytes, 0.0)
  }

  @current_kilobytes += slot.kilobytes
  @worst = max(@worst, @current_kilobytes)
  @drops_before_last = @last.drops
  @last = slot
}

pub type Odds {
  size: FileSize,
  can_resume: Bool,
  total: Slot = no_slot,
  fastest_slot: Int = 0,
  lost_kilobytes: F64 = 0.0,
  starting_over: StartingOver = StartingOver {},
  whole_tries: WholeTries = WholeTries {},
  stalls: Stalls = Stalls {},
}

pub fn Odds.new(size: FileSize, can_resume: Bool) -> Odds { Odds { size, can_resume } }

pub fn Odds.add(edit self, slot: Slot) {
  after = Slot { kilobytes: @total.kilobytes + slot.kilobytes, drops: @total.drops + slot.drops }
  @starting_over.add(@size, @total, after, slot.is_alone)
  @whole_tries.add(@size, slot)
  @total = after
  @fastest_slot = max(@fastest_slot, slot.kilobytes)
  if not @can_resume { return }

  @stalls.add(slot)

  // This ignores how the sitting began, or a late start could seem to make more headway than an
  // early one.
  drops_that_waste_it = 2.0 * slot.drops + @stalls.drops_alone
  @lost_kilobytes += F64(slot.kilobytes) * (1.0 - (-drops_that_waste_it).exp())
}

// A file that can't resume begins its next sitting from nothing.
pub fn Odds.end_sitting(edit self) {
  arrived = @starting_over.arrived
  @starting_over = StartingOver { arrived, starting: 1.0 - arrived }
  @whole_tries = WholeTries { count: @whole_tries.count }
  @stalls = Stalls {
    worst: @stalls.worst,
    all_long: @stalls.all_long,
    long_drops: @stalls.long_drops,
  }
}

// Adds all of a sitting. Returns the first time in it by which the file could have come.
pub fn Odds.add_sitting(edit self, sitting: Span, conditions: Conditions) -> Minute? {
  spec forecast = conditions.forecast
  spec is_sound = is_on_marks(sitting)
    and (old @whole_tries).are_between_sittings()
    and (old @stalls).are_between_sittings()
  spec earlier = (old @whole_tries).count
  claim @size == old @size
    and @can_resume == old @can_resume
    and @stalls.worst >= (old @stalls).worst
  claim @whole_tries.count >= earlier

  // The totals grow by what the sitting carries, no drop loses more than the worst stall, and a try
  // is only counted if it fits.
  claim if is_sound {
    @whole_tries.are_between_sittings()
      and @total.kilobytes == (old @total).kilobytes + carried(forecast, sitting.from, sitting.to)
      and @stalls.are_between_sittings()
      and (not @can_resume or is_top_loss(@stalls.worst, sitting.from, sitting.to, conditions))
      and (@whole_tries.count > earlier) == fits_once(@size, sitting, forecast)
      and (@whole_tries.count < earlier + 2 or fits_twice(@size, sitting, conditions))
  }

  claim if is_on_marks(sitting) and result is some(finish) { sitting.from < finish <= sitting.to }
  claim (result is none) == not @can_finish()

  var finish: Minute? = none, minute: Int = sitting.from
  spec var first_end = sitting.from
  spec var since = sitting.from
  while minute < sitting.to {
    invariant sitting.from <= minute
      and (minute - sitting.from) % 5 == 0
      and minute < sitting.to + 5
    invariant (finish is none) == (minute == sitting.from or not @can_finish())
    invariant if is_sound {
      @total.kilobytes == (old @total).kilobytes + carried(forecast, sitting.from, minute)
    }

    invariant if is_sound {
      @whole_tries.have_got_to(minute, earlier, first_end, @size, sitting.from, conditions)
    }

    invariant if is_sound and @can_resume {
      @stalls.have_got_to(minute, since, sitting.from, conditions)
    }

    spec had = @whole_tries.count
    slot = slot_at(minute, conditions)

    // The slot carries what its five minutes do.
    prove if is_sound { carried(forecast, minute, minute + 5) == slot.kilobytes } by {
      room.slot_is_even(forecast, minute)
    }

    proof room.carried_adds_up(forecast, sitting.from, minute, minute + 5)

    // A second try gains the slot too, unless it's still waiting for somebody.
    spec again = goes_again(conditions.presence, first_end + 5, minute)
    proof if is_sound and had > earlier {
      room.carried_adds_up(forecast, again, minute, minute + 5)
    }

    // With somebody there, only a drop in this slot or the last is still standing.
    spec since = if slot.is_alone { since } else { max(sitting.from, minute - 5) }
    proof if is_sound and @can_resume {
      room.carried_adds_up(forecast, since, minute, minute + 5)
      room.top_loss_grows(@stalls.worst, sitting.from, since, minute, conditions)
    }

    @add(slot)
    minute += slot_minutes
    spec first_end = if had == earlier { minute } else { first_end }
    if finish is none and @retries() is not none { finish = minute }
  }

  @end_sitting()
  finish
}

// How many drops a resumed download could bear if they all came at the worst moments, or none if it
// couldn't finish even without any.
fn Odds.spare_drops(self) -> Int? {
  if @total.kilobytes < @size { return none }
  (spare, short) = (@total.kilobytes - @size, 2 * @fastest_slot)
  worst = max(short, @stalls.worst)
  if spare < worst { 0 } else { max(spare / worst, (spare - @stalls.all_long) / short) }
}

// This is exact for a file that starts over, and errs on the low side for one that resumes.
pub fn Odds.chance(self) -> F64 {
  if not @can_resume { return @starting_over.arrived }
  if @total.kilobytes < @size { return 0.0 }
  max(@starting_over.arrived, @chance_of_bearing_drops())
}

// Each long drop is charged the worst stall, until there are no more waits to lose, and each other
// drop the two fastest slots.
fn Odds.chance_of_bearing_drops(self) -> F64 {
  var sum = 0.0, long = 0, exactly = (-@stalls.long_drops).exp(), at_least = 1.0
  loop {
    lost = min(long * @stalls.worst, @stalls.all_long)
    spare = @total.kilobytes - @size - lost
    if spare < 0 { return sum }
    bears_rest = chance_of_at_most(spare / (2 * @fastest_slot), @total.drops - @stalls.long_drops)
    if lost == @stalls.all_long { return sum + at_least * bears_rest }

    sum += exactly * bears_rest
    at_least -= exactly
    long += 1
    exactly *= @stalls.long_drops / F64(long)
  }
}

// How many times the download can break, at the worst moments, and still finish. It's none if it
// can't finish at all.
pub fn Odds.retries(self) -> Int? {
  whole = @whole_tries.count - 1
  if @can_resume { return max(whole, try @spare_drops()) }
  if whole >= 0 { whole } else { none }
}

// A number for comparing sittings that aren't enough by themselves. Higher is better.
pub fn Odds.headway(self) -> F64 {
  if @can_resume { F64(@total.kilobytes) - @lost_kilobytes } else { @starting_over.arrived }
}

// Drops are taken to come independently, so their number has a Poisson distribution.
fn chance_of_at_most(drops: Int, expected: F64) -> F64 {
  var exactly = (-expected).exp(), sum = exactly
  for count in 1..=drops {
    exactly *= expected / F64(count)
    sum += exactly
  }

  sum
}
