const rounding = 0.000000001

fn odds_after(sittings: [List<Slot>], size: FileSize, can_resume: Bool) -> Odds {
  var odds = Odds(size, can_resume)
  for sitting in sittings {
    for slot in sitting { odds.add(slot) }
    odds.end_sitting()
  }

  odds
}

fn steady(count: Int) -> List<Slot> { List.filled(count, Slot { kilobytes: 10, drops: 0.1 }) }

test "with no time to spare, either kind of file needs an unbroken run" {
  odds = odds_after([steady(10)], 100, each(true, false))
  expect (odds.chance() - (-1.0).exp()).abs() < rounding and odds.retries() == 0
}

test "spare time is worth more to a file that resumes" {
  (resuming, starting_over) =
    (odds_after([steady(16)], 100, true), odds_after([steady(16)], 100, false))
  expect resuming.retries() == 3 and resuming.chance().to_fixed(2) == "0.92"
  expect starting_over.retries() == 0 and starting_over.chance() < 0.55
}

test "only a file that resumes can be fetched in pieces" {
  pieces = [steady(8), steady(8)]
  expect odds_after(pieces, 100, true).retries() == 3
  expect odds_after(pieces, 100, false).retries() is none
  expect odds_after(pieces, 100, false).chance() == 0.0
}

fn alone(count: Int) -> List<Slot> { steady(count).map(slot => Slot { ..slot, is_alone: true }) }

// A drop in the second slot can't be mended until the ninth.
test "a retry has to allow for the wait until somebody is back" {
  (can_resume, needed) = each((true, 4), (false, 5))
  sitting = steady(3) + alone(5) + steady(needed)
  expect odds_after([sitting], 50, can_resume).retries() == 1
  expect odds_after([sitting[..sitting.size - 1]], 50, can_resume).retries() == 0
}

test "a long run alone costs a file that resumes one wait, and not one for each drop" {
  watched = odds_after([steady(30)], 100, true)
  left_running = odds_after([steady(32) + alone(40)], 100, true)
  expect watched.retries() == 10 and left_running.retries() == 10
  expect watched.chance() > 0.999 and left_running.chance() > 0.999
}

// Plays out one download, in which the slots whose bits are set have a drop.
fn arrives(sittings: [List<Slot>], size: FileSize, can_resume: Bool, drop_bits: Int) -> Bool {
  var have = 0, bits = drop_bits
  for sitting in sittings {
    var has_just_dropped = false, is_running = true
    if not can_resume { have = 0 }
    for slot in sitting {
      if not has_just_dropped and not slot.is_alone { is_running = true }
      if not is_running {
        has_just_dropped = false
      } else if bits % 2 == 1 {
        (has_just_dropped, is_running) = (true, false)
        if not can_resume { have = 0 }
      } else {
        have += slot.kilobytes
      }

      if have >= size { return true }
      bits /= 2
    }
  }

  false
}

type Few = Int where 0 <= it <= 8

test "the odds agree with playing out every pattern of drops" (
  drawn: [(Few, Few); 8],
  split: Few,
  size: Few,
  can_resume: Bool,
  is_alone: [Bool; 8],
) {
  has_hours = each(false, true)
  slots = List.filled_by(8, index => {
    (speed, risk) = drawn[index]
    Slot { kilobytes: speed, drops: F64(risk + 1) / 10.0, is_alone: has_hours and is_alone[index] }
  })

  sittings: List<List<Slot>> = [slots[..split], slots[split..]]
  kilobytes = 1 + size * 2

  var chance = 0.0, fewest_fatal_drops = slots.size
  for bits in 0..256 {
    var likelihood = 1.0, drops = 0
    for index, slot in slots {
      has_drop = (bits >> index) % 2 == 1
      likelihood *= if has_drop { 1.0 - (-slot.drops).exp() } else { (-slot.drops).exp() }
      if has_drop { drops += 1 }
    }

    if arrives(sittings, kilobytes, can_resume, bits) {
      chance += likelihood
    } else {
      fewest_fatal_drops = min(fewest_fatal_drops, drops)
    }
  }

  odds = odds_after(sittings, kilobytes, can_resume)
  retries = odds.retries() else -1
  expect odds.chance() <= chance + rounding and retries < fewest_fatal_drops
  expect (retries == -1) == (fewest_fatal_drops == 0)
  if not can_resume {
    expect odds.chance() >= chance - rounding and retries == fewest_fatal_drops - 1
  }
}
