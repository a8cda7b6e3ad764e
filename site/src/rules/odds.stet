// The chance that a file arrives, as its download is given more and more time. Time comes in slots.
// A drop wastes the slot that it falls in, and the next one goes on noticing and starting again.
import ./attempts { FileSize }
import ./forecast { Evidence }

pub const slot_minutes = 5

// What a slot should carry if the connection holds, and how many drops to expect in it.
pub data Slot { kilobytes: Int, drops: F64 }

pub fn slot_in(hour: Evidence) -> Slot {
  Slot { kilobytes: hour.safe_speed() * slot_minutes, drops: hour.expected_drops(slot_minutes) }
}

// A try from the first byte: the chance that it began, and the running totals when it did.
type Try { chance: F64, before: Slot }

// The odds for a file that loses everything at a drop. The four chances add up to one.
type StartingOver {
  arrived: F64 = 0.0,
  running: F64 = 0.0,
  just_dropped: F64 = 0.0,
  starting: F64 = 1.0,
  tries: List<Try> = [],
  oldest_running: Int = 0,
}

fn StartingOver.add(edit self, size: FileSize, before: Slot, after: Slot) {
  @tries.push(Try { chance: @starting, before })
  @running += @starting
  @starting = @just_dropped
  @just_dropped = @running * (1.0 - (before.drops - after.drops).exp())
  @running -= @just_dropped

  while @tries.get(@oldest_running) is some(oldest) {
    if after.kilobytes - oldest.before.kilobytes < size { break }
    unbroken = oldest.chance * (oldest.before.drops - after.drops).exp()
    @arrived += unbroken
    @running -= unbroken
    @oldest_running += 1
  }
}

// How many tries fit end to end, if each one breaks at the last moment.
type WholeTries { count: Int = 0, kilobytes: Int = 0, is_restarting: Bool = false }

fn WholeTries.add(edit self, size: FileSize, slot: Slot) {
  if replace(edit @is_restarting, false) { return }
  @kilobytes += slot.kilobytes
  if @kilobytes >= size { self = WholeTries { count: @count + 1, is_restarting: true } }
}

pub type Odds {
  size: FileSize,
  can_resume: Bool,
  total: Slot = Slot { kilobytes: 0, drops: 0.0 },
  fastest_slot: Int = 0,
  lost_kilobytes: F64 = 0.0,
  starting_over: StartingOver = StartingOver {},
  whole_tries: WholeTries = WholeTries {},
}

pub fn Odds.new(size: FileSize, can_resume: Bool) -> Odds { Odds { size, can_resume } }

pub fn Odds.add(edit self, slot: Slot) {
  after = Slot { kilobytes: @total.kilobytes + slot.kilobytes, drops: @total.drops + slot.drops }
  @starting_over.add(@size, @total, after)
  @whole_tries.add(@size, slot)
  @total = after
  @fastest_slot = max(@fastest_slot, slot.kilobytes)
  @lost_kilobytes += F64(slot.kilobytes) * (1.0 - (-2.0 * slot.drops).exp())
}

// A file that can't resume begins its next sitting from nothing.
pub fn Odds.end_sitting(edit self) {
  arrived = @starting_over.arrived
  @starting_over = StartingOver { arrived, starting: 1.0 - arrived }
  @whole_tries = WholeTries { count: @whole_tries.count }
}

// How many drops a resumed download could bear if they all came at its fastest, or none if it
// couldn't finish even without any.
fn Odds.spare_drops(self) -> Int? {
  if @total.kilobytes < @size { return none }
  (@total.kilobytes - @size) / (2 * @fastest_slot)
}

// This is exact for a file that starts over, and errs on the low side for one that resumes.
pub fn Odds.chance(self) -> F64 {
  if not @can_resume { return @starting_over.arrived }
  spare = @spare_drops() else return 0.0
  max(@starting_over.arrived, chance_of_at_most(spare, @total.drops))
}

// How many times the download can break, at the worst moments, and still finish. It's none if it
// can't finish at all.
pub fn Odds.retries(self) -> Int? {
  whole = @whole_tries.count - 1
  if @can_resume { return max(whole, try @spare_drops()) }
  if whole >= 0 { whole } else { none }
}

// A number for comparing sittings that aren't enough by themselves. Higher is better.
pub fn Odds.headway(self) -> F64 {
  if @can_resume { F64(@total.kilobytes) - @lost_kilobytes } else { @starting_over.arrived }
}

// Drops are taken to come independently, so their number has a Poisson distribution.
fn chance_of_at_most(drops: Int, expected: F64) -> F64 {
  var exactly = (-expected).exp(), sum = exactly
  for count in 1..=drops {
    exactly *= expected / F64(count)
    sum += exactly
  }

  sum
}
