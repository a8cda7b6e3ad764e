// The chance that a file arrives, as its download is given more and more time. Time comes in slots.
// A drop wastes the slot that it falls in, and the next one goes on noticing and starting again.
import ./attempts { FileSize }
import ./forecast { Evidence, Forecast }
import ./lessons { Need }
import ./room {
  carried, carried_by_all, fits_once, fits_twice, has_room_for_retry, has_two_runs, is_on_marks,
  is_top_slot, speed_at,
}
import ./week { Minute, Span }

part proofs/odds

pub const slot_minutes = 5

// What a slot should carry if the connection holds, and how many drops to expect in it. If it
// `is_alone`, nobody is there to start a download as it begins.
pub data Slot { kilobytes: Int, drops: F64, is_alone: Bool = false }

pub fn slot_in(hour: Evidence, is_alone: Bool = false) -> Slot {
  kilobytes = hour.safe_speed() * slot_minutes
  Slot { kilobytes, drops: hour.expected_drops(slot_minutes), is_alone }
}

// A try from the first byte: the chance that it began, and the running totals when it did.
type Try { chance: F64, before: Slot }

// The odds for a file that loses everything at a drop. The four chances add up to one.
type StartingOver {
  arrived: F64 = 0.0,
  running: F64 = 0.0,
  just_dropped: F64 = 0.0,
  starting: F64 = 1.0,
  tries: List<Try> = [],
  oldest_running: Int = 0,
}

fn StartingOver.add(edit self, size: FileSize, before: Slot, after: Slot) {
  @tries.push(Try { chance: @starting, before })
  @running += @starting
  @starting = @just_dropped
  @just_dropped = @running * (1.0 - (before.drops - after.drops).exp())
  @running -= @just_dropped

  while @tries.get(@oldest_running) is some(oldest) {
    if after.kilobytes - oldest.before.kilobytes < size { break }
    unbroken = oldest.chance * (oldest.before.drops - after.drops).exp()
    @arrived += unbroken
    @running -= unbroken
    @oldest_running += 1
  }
}

// How many tries fit end to end, if each one breaks at the last moment.
type WholeTries { count: Int = 0, kilobytes: Int = 0, is_restarting: Bool = false }

fn WholeTries.add(edit self, size: FileSize, slot: Slot) {
  if replace(edit @is_restarting, false) { return }
  @kilobytes += slot.kilobytes
  if @kilobytes >= size { self = WholeTries { count: @count + 1, is_restarting: true } }
}

pub type Odds {
  size: FileSize,
  can_resume: Bool,
  total: Slot = Slot { kilobytes: 0, drops: 0.0 },
  fastest_slot: Int = 0,
  lost_kilobytes: F64 = 0.0,
  starting_over: StartingOver = StartingOver {},
  whole_tries: WholeTries = WholeTries {},
}

pub fn Odds.new(size: FileSize, can_resume: Bool) -> Odds { Odds { size, can_resume } }

pub fn Odds.add(edit self, slot: Slot) {
  after = Slot { kilobytes: @total.kilobytes + slot.kilobytes, drops: @total.drops + slot.drops }
  @starting_over.add(@size, @total, after)
  @whole_tries.add(@size, slot)
  @total = after
  @fastest_slot = max(@fastest_slot, slot.kilobytes)
  @lost_kilobytes += F64(slot.kilobytes) * (1.0 - (-2.0 * slot.drops).exp())
}

// A file that can't resume begins its next sitting from nothing.
pub fn Odds.end_sitting(edit self) {
  arrived = @starting_over.arrived
  @starting_over = StartingOver { arrived, starting: 1.0 - arrived }
  @whole_tries = WholeTries { count: @whole_tries.count }
}

// Adds all of a sitting. Returns the first time in it by which the file could have come.
pub fn Odds.add_sitting(edit self, sitting: Span, forecast: Forecast) -> Minute? {
  spec is_sound = is_on_marks(sitting) and (old @whole_tries).are_between_sittings()
  spec earlier = (old @whole_tries).count
  claim @size == old @size and @can_resume == old @can_resume and @fastest_slot >= old @fastest_slot
  claim @whole_tries.count >= earlier

  // The totals grow by what the sitting carries, and a try is only counted if it fits.
  claim if is_sound {
    @whole_tries.are_between_sittings()
      and @total.kilobytes == (old @total).kilobytes + carried(forecast, sitting.from, sitting.to)
      and (every minute in sitting.from..sitting.to {
        5 * speed_at(forecast, minute) <= @fastest_slot
      })
      and (@whole_tries.count > earlier) == fits_once(@size, sitting, forecast)
      and (@whole_tries.count < earlier + 2 or fits_twice(@size, sitting, forecast))
  }

  claim if is_on_marks(sitting) and result is some(finish) { sitting.from < finish <= sitting.to }
  claim (result is none) == not @can_finish()

  var finish: Minute? = none, minute: Int = sitting.from
  spec var first_end = sitting.from
  while minute < sitting.to {
    invariant sitting.from <= minute
      and (minute - sitting.from) % 5 == 0
      and minute < sitting.to + 5
    invariant (finish is none) == (minute == sitting.from or not @can_finish())
    invariant if is_sound {
      @total.kilobytes == (old @total).kilobytes + carried(forecast, sitting.from, minute)
        and (every past in sitting.from..minute { 5 * speed_at(forecast, past) <= @fastest_slot })
    }

    invariant if is_sound {
      @whole_tries.have_got_to(minute, earlier, first_end, @size, sitting.from, forecast)
    }

    spec had = @whole_tries.count
    slot = slot_in(forecast.at(minute))

    // The slot carries what its five minutes do.
    prove if is_sound {
      carried(forecast, minute, minute + 5) == slot.kilobytes and every next in minute..minute + 5 {
        speed_at(forecast, next) == speed_at(forecast, minute)
      }
    } by {
      room.slot_is_even(forecast, minute)
    }

    proof room.carried_adds_up(forecast, sitting.from, minute, minute + 5)
    prove if first_end + 5 <= minute {
      carried(forecast, first_end + 5, minute + 5)
        == carried(forecast, first_end + 5, minute) + carried(forecast, minute, minute + 5)
    }

    @add(slot)
    minute += slot_minutes
    spec first_end = if had == earlier { minute } else { first_end }
    if finish is none and @retries() is not none { finish = minute }
  }

  @end_sitting()
  finish
}

// How many drops a resumed download could bear if they all came at its fastest, or none if it
// couldn't finish even without any.
fn Odds.spare_drops(self) -> Int? {
  if @total.kilobytes < @size { return none }
  (@total.kilobytes - @size) / (2 * @fastest_slot)
}

// This is exact for a file that starts over, and errs on the low side for one that resumes.
pub fn Odds.chance(self) -> F64 {
  if not @can_resume { return @starting_over.arrived }
  spare = @spare_drops() else return 0.0
  max(@starting_over.arrived, chance_of_at_most(spare, @total.drops))
}

// How many times the download can break, at the worst moments, and still finish. It's none if it
// can't finish at all.
pub fn Odds.retries(self) -> Int? {
  whole = @whole_tries.count - 1
  if @can_resume { return max(whole, try @spare_drops()) }
  if whole >= 0 { whole } else { none }
}

// A number for comparing sittings that aren't enough by themselves. Higher is better.
pub fn Odds.headway(self) -> F64 {
  if @can_resume { F64(@total.kilobytes) - @lost_kilobytes } else { @starting_over.arrived }
}

// Drops are taken to come independently, so their number has a Poisson distribution.
fn chance_of_at_most(drops: Int, expected: F64) -> F64 {
  var exactly = (-expected).exp(), sum = exactly
  for count in 1..=drops {
    exactly *= expected / F64(count)
    sum += exactly
  }

  sum
}
