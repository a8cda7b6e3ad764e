// The labels and whole messages that several parts of the page share.
import messages
import ./rules/attempts { Outcome }
import ./rules/week { Minute, minutes_a_day }
import ./words

pub fn outcome(ending: Outcome) -> Text {
  match ending {
    :finished => say(:finished)
    :broken => say(:broken)
    :stopped => say(:stopped)
  }
}

pub fn here_by(when: Text) -> Text { say(:here_by(when)) }

pub fn pause_at(minute: Minute) -> Text { say(:pause(words.clock(minute))) }

// `back` is when somebody is next there, if anybody ever is.
pub fn leave_running(back: Minute?, now: Minute) -> Text {
  minute = back else return say(:leave_for_good)
  when = match minute / minutes_a_day - now / minutes_a_day {
    0 => say(:today_at(words.clock(minute)))
    1 => say(:tomorrow_at(words.clock(minute)))
    else => say(:on_day_at(words.date(minute), words.clock(minute)))
  }

  say(if now < minute { :leave(when) } else { :was_left(when) })
}

pub fn printed_on(now: Minute) -> Text { say(:printed(words.moment(now))) }

pub fn example_warning() -> Text { say(:example) }

pub fn not_saved() -> Text { say(:not_saved) }

pub fn last_try() -> Text { say(:last_try) }

pub fn undo() -> Text { say(:undo) }

table Say                            | text: Literal? {
  finished                           | `Finished`
  broken                             | `Broke`
  stopped                            | `Paused`
  last_try                           | `Last try`
  undo                               | `Undo`
  here_by(when: Text)                | `Should be here by {when} if nothing breaks.`
  pause(clock: Text)                 | `Pause it at {clock}, and resume at its next sitting.`
  today_at(clock: Text)              | `today at {clock}`
  tomorrow_at(clock: Text)           | `tomorrow at {clock}`
  on_day_at(date: Text, clock: Text) | `on {date} at {clock}`
  leave(when: Text)                  | `Leave it running. Somebody is next there {when}.`
  was_left(when: Text)               | `It was left running, and somebody was due back {when}.`
  leave_for_good                     | `Leave it running. Our hours have nobody there again.`
  printed(when: Text)                | `Printed on {when}. “Today” means that day.`
  not_saved                          | `That couldn’t be saved. Save a copy before you close this page.`
  example                            | `This is a made-up school to try things on. Nothing you change here is saved.`
}

Say is translated
