// The school's usual power hours and the cuts that interrupt them, and likewise the hours when
// somebody is at the computer, and the absences.
import editing { Draft }
import icons { Icon }
import messages
import time { Date, TimeOfDay }
import ../rules/diary { Entry }
import ../rules/week { Period, Span, Weekday, minute_of_day, read_minute }
import ../school
import ../words

type Subject = power | presence

fn Subject.weekly(self, period: Period) -> Entry {
  if self == :power { :power_hours(period) } else { :our_hours(period) }
}

fn Subject.one_off(self, span: Span) -> Entry {
  if self == :power { :cut(span) } else { :absence(span) }
}

// Both subjects are on one screen, so each control needs a name of its own.
table reworded(subject: Subject, wording: Say) -> Say {
  :presence | :title      => :our_title
  :presence | :subtitle   => :our_subtitle
  :presence | :no_periods => :always_there
  :presence | :on_at      => :there_from
  :presence | :off_at     => :there_until
  :presence | :add_period => :add_our_hours
  :presence | :cuts       => :absences
  :presence | :no_cuts    => :no_absences
  :presence | :cut_day    => :away_day
  :presence | :cut_at     => :away_at
  :presence | :back_day   => :return_day
  :presence | :back_at    => :return_at
  :presence | :add_cut    => :add_absence
  :presence | :bad_cut    => :bad_absence
  _         | _           => wording
}

fn Subject.says(self, wording: Say) -> Text { say(reworded(self, wording)) }

data PeriodDraft {
  days: List<Weekday> = [0, 1, 2, 3, 4],
  from: Draft<TimeOfDay> = Draft<TimeOfDay>.blank(),
  to: Draft<TimeOfDay> = Draft<TimeOfDay>.blank(),
}

data OneOffDraft {
  first_day: Draft<Date> = Draft<Date>.blank(),
  last_day: Draft<Date> = Draft<Date>.blank(),
  from: Draft<TimeOfDay> = Draft<TimeOfDay>.blank(),
  to: Draft<TimeOfDay> = Draft<TimeOfDay>.blank(),
}

data Drafts { period: PeriodDraft = PeriodDraft {}, one_off: OneOffDraft = OneOffDraft {} }

// They're kept here so that what's typed outlasts a look at another screen.
var power_drafts = Drafts {}
var presence_drafts = Drafts {}

pub view HoursScreen() {
  live power = school.current.power
  live presence = school.current.presence

  <Hours
    subject={:power}
    weekly={@power.periods}
    one_offs={@power.cuts}
    drafts={edit @power_drafts}
  />
  <Hours
    subject={:presence}
    weekly={@presence.periods}
    one_offs={@presence.absences}
    drafts={edit @presence_drafts}
  />
}

view Hours(subject: Subject, weekly: [Period], one_offs: [Span], edit drafts: Drafts) {
  live periods = weekly.sorted_by(it => (it.days.min() else 0, it.from))
  live coming = one_offs.filter(it => it.to > school.now).sorted_by(it => it.from)

  <header class="screen-head">
    <hgroup><h2>{subject.says(:title)}</h2><p>{subject.says(:subtitle)}</p></hgroup>
  </header>
  <div class="halves">
    <section class="panel {if subject == :power { "periods" } else { "our-hours" }}">
      <h3>{say(:every_week)}</h3>
      if @periods.is_empty() { <p>{subject.says(:no_periods)}</p> }
      <ul class="rows">
        for period in @periods key describe(period) {
          <Listed entry={subject.weekly(period)} label={describe(period)}/>
        }
      </ul>
      <PeriodForm subject={subject} draft={edit @drafts.period}/>
    </section>
    <section class="panel {if subject == :power { "cuts" } else { "absences" }}">
      <h3>{subject.says(:cuts)}</h3>
      if @coming.is_empty() { <p>{subject.says(:no_cuts)}</p> }
      <ul class="rows">
        for span in @coming key "{span.from} {span.to}" {
          label = "{words.moment(span.from)} – {words.moment(span.to)}"
          <Listed entry={subject.one_off(span)} label={label}/>
        }
      </ul>
      <OneOffForm subject={subject} draft={edit @drafts.one_off}/>
    </section>
  </div>
}

fn describe(period: Period) -> Text {
  days = period.days.map(day => words.weekday(day)).join(", ")
  summary = "{words.clock(period.from)}–{words.clock(period.to)} · {days}"
  if period.from < period.to { summary } else { "{summary} · {say(:overnight)}" }
}

view Listed(entry: Entry, label: Str) {
  name = match entry {
    :our_hours(_) => say(:our_hours(label))
    :absence(_) => say(:absence(label))
    else => Text(label)
  }

  <li>
    <div>{label}</div>
    <button
      class="ghost icon small"
      aria-label={say(:remove(name))}
      on.click={school.remove(entry, say(:removed(name)))}
    >
      <Icon name={icons.trash_2}/>
    </button>
  </li>
}

view PeriodForm(subject: Subject, edit draft: PeriodDraft) {
  var is_refused = false

  fn toggle(day: Weekday) {
    if @draft.days.has(day) {
      @draft.days.retain(other => other != day)
    } else {
      @draft.days.push(day)
    }
  }

  fn add() {
    if @draft.from.value() is some(first)
        and @draft.to.value() is some(last)
        and not @draft.days.is_empty() {
      period = Period {
        days: @draft.days.sorted(),
        from: minute_of_day(first),
        to: minute_of_day(last),
      }

      entry = subject.weekly(period)
      school.change(diary => diary.put(entry))
      (@draft, @is_refused) = (PeriodDraft { days: @draft.days }, false)
    } else {
      @is_refused = true
    }
  }

  <form class="inset" on.submit={add()}>
    <div class="day-choice" role="group" aria-label={say(:days)}>
      for day in 0..7 {
        <button
          type="button"
          aria-label={if subject == :presence { say(:there_on(words.weekday(day))) } else { none }}
          aria-pressed={@draft.days.has(Weekday(day))}
          on.click={toggle(day)}
        >
          {words.weekday(day)}
        </button>
      }
    </div>
    <div class="fields">
      <label>{subject.says(:on_at)}<input type="time" value={edit @draft.from}/></label>
      <label>{subject.says(:off_at)}<input type="time" value={edit @draft.to}/></label>
    </div>
    <small class="muted">{say(:all_day)}</small>
    if @is_refused {
      <p class="alert danger" role="alert">{say(:bad_period)}</p>
    }
    <button class="primary">{subject.says(:add_period)}</button>
  </form>
}

view OneOffForm(subject: Subject, edit draft: OneOffDraft) {
  var is_refused = false

  fn add() {
    if read_minute(@draft.first_day.value(), @draft.from.value()) is some(first)
        and read_minute(@draft.last_day.value(), @draft.to.value()) is some(last)
        and last > max(first, school.now) {
      entry = subject.one_off(Span { from: first, to: last })
      school.change(diary => diary.put(entry))
      (@draft, @is_refused) = (OneOffDraft {}, false)
    } else {
      @is_refused = true
    }
  }

  <form class="inset" on.submit={add()}>
    <div class="fields">
      <label>{subject.says(:cut_day)}<input type="date" value={edit @draft.first_day}/></label>
      <label>{subject.says(:cut_at)}<input type="time" value={edit @draft.from}/></label>
      <label>{subject.says(:back_day)}<input type="date" value={edit @draft.last_day}/></label>
      <label>{subject.says(:back_at)}<input type="time" value={edit @draft.to}/></label>
    </div>
    if @is_refused {
      <p class="alert danger" role="alert">{subject.says(:bad_cut)}</p>
    }
    <button>{subject.says(:add_cut)}</button>
  </form>
}

table Say                | text: Literal? {
  title                  | `When the school has power`
  subtitle               | `No download is ever planned outside these hours.`
  every_week             | `Every week`
  no_periods             | `No hours have been given, so nothing can be planned yet.`
  overnight              | `into the next day`
  days                   | `Days`
  on_at                  | `On at`
  off_at                 | `Off at`
  all_day                | `For the whole day, give 00:00 to 00:00.`
  add_period             | `Add these hours`
  bad_period             | `Choose at least one day, and give both times.`
  cuts                   | `Power cuts and holidays`
  no_cuts                | `None is expected. Add one when it’s announced, and the plan will move around it.`
  cut_day                | `Cut on`
  cut_at                 | `Cut at`
  back_day               | `Back on`
  back_at                | `Back at`
  add_cut                | `Add this cut`
  bad_cut                | `Give both days and times. The cut has to end after it starts, and in the future.`
  our_title              | `When somebody is at the computer`
  our_subtitle           | `A download is only started or restarted in these hours, but it may run on alone.`
  always_there           | `No hours have been given, so somebody is taken to be there all the time, but for absences.`
  there_on(day: Text)    | `There on {day}`
  there_from             | `There from`
  there_until            | `There until`
  add_our_hours          | `Add our hours`
  absences               | `Absences`
  no_absences            | `None is expected. Add one for any time when nobody will be there, whatever the weekly hours say.`
  away_day               | `Away on`
  away_at                | `Away at`
  return_day             | `Returning on`
  return_at              | `Returning at`
  add_absence            | `Add this absence`
  bad_absence            | `Give both days and times. The absence has to end after it starts, and in the future.`
  our_hours(hours: Text) | `our hours {hours}`
  absence(hours: Text)   | `the absence {hours}`
  remove(hours: Text)    | `Remove {hours}`
  removed(hours: Text)   | `Removed {hours}`
}

Say is translated
