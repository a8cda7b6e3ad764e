import ./samples { at, broken, finished, made_up_school }

test "an attempt is shared among its hours, and says nothing of the others" {
  hours = learn([finished(at(0, "08:40"), 80, 160)]).hours
  expect hours[8] == Evidence { attempts: 1, minutes: 20, timed_minutes: 20, kilobytes: 40_000 }
  expect hours[9].speed() == 2000 and hours[9].safe_speed() == 1600
  expect hours.count(hour => hour.is_tried()) == 2
  expect hours[10].speed() is none and hours[10].drop_chance() is none
}

test "a broken attempt lowers the speed and raises the risk" {
  good = finished(at(0, "08:00"), 30, 90)
  before = learn([good]).hours[8]
  after = learn([good, broken(at(7, "08:00"), 60, 45)]).hours[8]
  expect (before.speed(), after.speed()) == (3000, 1500)
  expect (before.expected_drops(60), after.expected_drops(60)) == (0.5, 0.75)
}

test "a drop belongs to the hour of the last minute, even in the next week" {
  hours = learn([broken(at(6, "23:30"), 90, 9)]).hours
  expect [hours[167].drops, hours[0].drops, hours[1].drops] == [0, 1, 0]
  expect [hours[167].minutes, hours[0].minutes, hours[1].minutes] == [30, 60, 0]
}

test "a break that nobody watched is a drop, and gives no speed and no time" {
  hour = learn([broken(at(0, "08:00"), 30, none)]).hours[8]
  expect hour.is_tried() and hour.drops == 1 and hour.minutes == 0
  expect hour.speed() is none and hour.safe_speed() == 0
}

test "a pause isn't a drop, and what was there before resuming isn't speed" {
  paused = Attempt { ..broken(at(0, "08:00"), 30, 90), outcome: :stopped, resumed_from: 60_000 }
  hour = learn([paused]).hours[8]
  expect hour.drops == 0 and hour.speed() == 1000
}

test "two lucky minutes aren't taken for a fast hour" {
  hour = learn([finished(at(0, "08:00"), 2, 20)]).hours[8]
  expect hour.is_thin() and hour.speed() == 10_000 and hour.safe_speed() == 800
}

test "each hour gets the minutes that a count of them gives" (attempt: Attempt) {
  var counted = List.filled(hours_a_week, 0)
  for minute in attempt.start..attempt.start + attempt.minutes { counted[minute / 60 % 168] += 1 }
  if attempt.outcome == :broken and attempt.reached is none { counted.fill(0) }
  if attempt.is_end_unseen { counted.fill(0) }
  expect learn([attempt]).hours.map(hour => hour.minutes) == counted
}

test "logging a break that nobody watched never lowers any hour's chance of a drop" (
  seed: u32,
  start: week.MinuteOfDay,
  minutes: attempts.Length,
) {
  logged = made_up_school(seed).attempts
  before = learn(logged).hours
  after = learn(logged + [broken(at(0, "00:00") + start, minutes, none)]).hours
  for hour, evidence in before {
    chance = evidence.drop_chance() else continue
    expect after[hour].drop_chance() is some(now) and now >= chance
  }
}

test "an attempt whose end nobody saw makes no hour look faster or safer" (
  seed: u32,
  attempt: Attempt,
) {
  logged = made_up_school(seed).attempts
  unseen = Attempt { ..attempt, start: logged[0].start, is_end_unseen: true }
  (before, after) = (learn(logged).hours, learn(logged + [unseen]).hours)
  for hour, evidence in before {
    if unseen.outcome == :broken and hour == (unseen.start + unseen.minutes - 1) / 60 % 168 {
      expect after[hour].speed() == evidence.speed()
      expect after[hour].drop_chance() is some(now) and now >= (evidence.drop_chance() else 0.9)
    } else {
      expect after[hour] == evidence
    }
  }
}
