// What to tell a teacher about the sittings that a file has been given.
import ./forecast { Forecast }
import ./lessons { Need }
import ./odds { Odds, slot_in, slot_minutes }
import ./week { Minute, Span }

pub data Outlook {
  percent: Int,  // The chance that it arrives in time.
  retries: Int,
  unbroken_finish: Minute?,  // When it arrives if nothing breaks.
}

// The sittings have to be in order.
pub fn Outlook.new(need: Need, sittings: [Span], forecast: Forecast) -> Outlook {
  var odds = Odds(need.remaining, need.file.can_resume)
  var outlook = Outlook { percent: 0, retries: 0, unbroken_finish: none }
  for sitting in sittings {
    for minute in sitting.from..sitting.to by slot_minutes {
      odds.add(slot_in(forecast.at(minute)))
      outlook.percent = percent_of(odds.chance())
      outlook.retries = odds.retries() else continue
      if outlook.unbroken_finish is none { outlook.unbroken_finish = minute + slot_minutes }
    }

    odds.end_sitting()
  }

  outlook
}

// This rounds down, and never promises a certainty.
pub fn percent_of(chance: F64) -> Int { (chance * 100.0).floor().to_int_clamped(0, 99) }
