// A slow, plain model of a download, written from README.md. It uses none of the forecast, the odds
// or the code of the weekly hours, so that a slip there isn't repeated here.
import ./attempts { Attempt }
import ./lessons { Need }
import ./power { Power }
import ./presence { Presence }
import ./week { Minute, Period, Span }

// `speed` is the kilobytes a minute that a plan may count on, and `drops` is the drops a minute.
pub data Hour { speed: Int?, drops: F64 }

pub fn hours_from(attempts: [Attempt]) -> List<Hour> {
  var minutes = List.filled(168, 0), timed = List.filled(168, 0)
  var kilobytes = List.filled(168, 0), drops = List.filled(168, 0)
  for attempt in attempts {
    end = attempt.start + attempt.minutes
    var spent = Map<Int, Int>()
    for minute in attempt.start..end { spent.get_or_insert(minute / 60 % 168, 0) += 1 }
    if attempt.outcome == :broken { drops[(end - 1) / 60 % 168] += 1 }
    if attempt.outcome == :broken and attempt.reached is none { continue }
    if attempt.is_end_unseen { continue }
    for hour, count in spent {
      minutes[hour] += count
      if attempt.is_resumed_unseen { continue }
      reached = if attempt.outcome == :finished {
        attempt.size
      } else {
        attempt.reached else continue
      }

      timed[hour] += count
      kilobytes[hour] += (reached - attempt.resumed_from) * count / attempt.minutes
    }
  }

  List.filled_by(168, hour => Hour {
    speed: if timed[hour] == 0 { none } else { kilobytes[hour] / max(timed[hour], 20) * 4 / 5 },
    drops: (F64(drops[hour]) + 0.5) / F64(minutes[hour] + 30),
  })
}

fn is_in(periods: [Period], minute: Int) -> Bool {
  today = minute / 1440
  periods.any(period => [today - 1, today].any(day => {
    off = (if period.to > period.from { day } else { day + 1 }) * 1440 + period.to
    period.days.has(day % 7) and day * 1440 + period.from <= minute < off
  }))
}

fn has_power(power: Power, minute: Int) -> Bool {
  is_in(power.periods, minute) and not power.cuts.any(cut => cut.from <= minute < cut.to)
}

fn has_somebody(presence: Presence, minute: Int) -> Bool {
  if presence.absences.any(absence => absence.from <= minute < absence.to) { return false }
  presence.periods.is_empty() or is_in(presence.periods, minute)
}

pub fn can_start(presence: Presence, mark: Int) -> Bool {
  mark % 5 == 0 and [0, 1, 2, 3, 4].all(offset => has_somebody(presence, mark + offset))
}

// Each of these times from its first mark at which a sitting could start, if it has one.
pub fn from_first_starts(times: [Span], presence: Presence) -> List<Span> {
  times.filter_map(span => {
    minutes = List.filled_by(span.minutes(), index => span.from + index)
    Span { from: try minutes.first_where(minute => can_start(presence, minute)), to: span.to }
  })
}

// A kept sitting from the first five minutes that have somebody there throughout, and any power.
pub fn startable_part(kept: Span, power: Power, presence: Presence) -> Span? {
  minutes = List.filled_by(kept.minutes(), index => kept.from + index)
  first = try minutes.first_where(it => has_power(power, it) and can_start(presence, it - it % 5))
  Span { from: first, to: kept.to }
}

// The unbroken runs of whole five minutes that have power and a known speed.
pub fn usable_times(power: Power, hours: [Hour], from: Minute, to: Minute) -> List<Span> {
  var runs = List<Span>()
  for mark in from.ceil_div(5) * 5..to - 4 by 5 {
    if hours[mark / 60 % 168].speed is none { continue }
    if not [0, 1, 2, 3, 4].all(offset => has_power(power, mark + offset)) { continue }
    if runs.last()?.to == mark {
      runs[runs.size - 1].to += 5
    } else {
      runs.push(Span { from: mark, to: mark + 5 })
    }
  }

  runs
}

fn usable_minutes(times: [Span], need: Need, power: Power) -> List<Int> {
  minutes = times.flat_map(span => List.filled_by(span.minutes(), index => span.from + index))
  minutes.filter(minute => minute < need.due and has_power(power, minute)).sorted()
}

// Whether the speed is known for all of these times that have power and come before the lesson.
pub fn is_all_known(times: [Span], need: Need, power: Power, hours: [Hour]) -> Bool {
  usable_minutes(times, need, power).all(minute => hours[minute / 60 % 168].speed is not none)
}

// The most of a file that these times could fetch before its lesson, if nothing broke.
pub fn most_fetched(times: [Span], need: Need, power: Power, hours: [Hour]) -> Int {
  usable = usable_minutes(times, need, power)
  var runs = List<Int>()
  for index, minute in usable {
    if index == 0 or usable[index - 1] + 1 < minute { runs.push(0) }
    runs[runs.size - 1] += hours[minute / 60 % 168].speed else 0
  }

  if need.file.can_resume { runs.sum() } else { runs.max() else 0 }
}

// What's left of these times once the minutes up to the end of each attempt at the file are gone.
pub fn still_counted(times: [Span], file_id: Str, attempts: [Attempt]) -> List<Span> {
  times.filter_map(span => {
    minutes = List.filled_by(span.minutes(), index => span.from + index)
    ends = attempts.filter(it => it.file_id == file_id).map(it => it.start + it.minutes)
    Span { from: try minutes.first_where(minute => ends.all(end => end <= minute)), to: span.to }
  })
}

// The first five-minute mark by which these times, taken in turn, would have fetched the file.
pub fn fetched_by(times: [Span], need: Need, hours: [Hour]) -> Int? {
  var fetched = 0
  for span in times {
    if not need.file.can_resume { fetched = 0 }
    for minute in span.from..span.to {
      fetched += hours[minute / 60 % 168].speed else 0
      if fetched >= need.remaining { return minute - minute % 5 + 5 }
    }
  }

  none
}

// When a file that's tried anyway gives up the line, and when it should be here. The power has to
// go within three days.
pub fn run_anyway(size: Int, pressed: Minute, power: Power, hours: [Hour]) -> (Minute, Minute?) {
  var minute = pressed, left = size
  while left > 0 {
    if not has_power(power, minute) { return (minute, none) }
    left -= hours[minute / 60 % 168].speed else 0
    minute += 1
  }

  while minute % 5 != 0 { minute += 1 }
  (minute, minute)
}

// What becomes of a download. `retries` is -1 if it fails even when nothing breaks.
pub data Fate { chance: F64, retries: Int, unbroken_finish: Int? }

// Where an unfinished download may stand, and the chance and the fewest drops that lead there.
data Standing { kilobytes: Int, doing: Doing }
type Doing = running | restarting | waiting
data Ways { chance: F64, drops: Int }

fn note(edit all: Map<Standing, Ways>, standing: Standing, chance: F64, drops: Int) {
  edit ways = all.get_or_insert(standing, Ways { chance: 0.0, drops })
  ways = Ways { chance: ways.chance + chance, drops: min(ways.drops, drops) }
}

// Follows every way that the download can go, five minutes at a time.
pub fn play_out(
  size: Int,
  can_resume: Bool,
  sittings: [Span],
  hours: [Hour],
  presence: Presence,
) -> Fate {
  var open = Map<Standing, Ways>(), arrived = 0.0, unbroken_finish: Int? = none
  note(edit open, Standing { kilobytes: 0, doing: :running }, 1.0, 0)
  for sitting in sittings {
    for mark in sitting.from..sitting.to by 5 {
      hour = hours[mark / 60 % 168]
      holds = (-5.0 * hour.drops).exp()
      is_first = mark == sitting.from
      var next = Map<Standing, Ways>()
      for standing, ways in open {
        kept = if can_resume { standing.kilobytes } else { 0 }
        must_wait = standing.doing == :waiting and not can_start(presence, mark)
        if (standing.doing == :restarting or must_wait) and not is_first {
          note(edit next, Standing { kilobytes: kept, doing: :waiting }, ways.chance, ways.drops)
          continue
        }

        dropped = Standing { kilobytes: kept, doing: :restarting }
        note(edit next, dropped, ways.chance * (1.0 - holds), ways.drops + 1)
        kilobytes = (if is_first { kept } else { standing.kilobytes }) + 5 * (hour.speed else 0)
        if kilobytes < size {
          note(edit next, Standing { kilobytes, doing: :running }, ways.chance * holds, ways.drops)
        } else {
          arrived += ways.chance * holds
          if ways.drops == 0 { unbroken_finish = mark + 5 }
        }
      }

      open = next
    }
  }

  fewest_fatal = open.values().map(ways => ways.drops).min() else 0
  Fate { chance: arrived, retries: fewest_fatal - 1, unbroken_finish }
}
