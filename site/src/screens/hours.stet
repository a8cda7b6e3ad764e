// The Hours screen. The power and our hours each have weekly periods and one-off exceptions, which
// are listed and added in the same way.
import editing { Draft }
import icons { Icon }
import messages
import time { Date, TimeOfDay }
import ../rules/diary { Entry }
import ../rules/week { Period, Span, Weekday, minute_of_day, read_minute }
import ../school
import ../words

part hours_subjects

data PeriodDraft {
  days: List<Weekday> = [0, 1, 2, 3, 4],
  from: Draft<TimeOfDay> = Draft<TimeOfDay>.blank(),
  to: Draft<TimeOfDay> = Draft<TimeOfDay>.blank(),
}

data OneOffDraft {
  first_day: Draft<Date> = Draft<Date>.blank(),
  last_day: Draft<Date> = Draft<Date>.blank(),
  from: Draft<TimeOfDay> = Draft<TimeOfDay>.blank(),
  to: Draft<TimeOfDay> = Draft<TimeOfDay>.blank(),
}

data Drafts { period: PeriodDraft = PeriodDraft {}, one_off: OneOffDraft = OneOffDraft {} }

// They're kept here so that what's typed outlasts a look at another screen.
var power_drafts = Drafts {}
var presence_drafts = Drafts {}

pub view HoursScreen() {
  <Hours
    subject={power}
    weekly={school.current.power.periods}
    one_offs={school.current.power.cuts}
    drafts={edit @power_drafts}
  />
  <Hours
    subject={presence}
    weekly={school.current.presence.periods}
    one_offs={school.current.presence.absences}
    drafts={edit @presence_drafts}
  />
}

view Hours(subject: Subject, weekly: [Period], one_offs: [Span], edit drafts: Drafts) {
  <header class="screen-head">
    <hgroup><h2>{say(subject.title)}</h2><p>{say(subject.subtitle)}</p></hgroup>
  </header>
  <div class="halves">
    <Weekly panel={subject.weekly} periods={weekly} draft={edit @drafts.period}/>
    <OneOffs panel={subject.one_offs} spans={one_offs} draft={edit @drafts.one_off}/>
  </div>
}

view Weekly(panel: WeeklyPanel, periods: [Period], edit draft: PeriodDraft) {
  live in_order = periods.sorted_by(it => (it.days.min() else 0, it.from))

  <section class="panel {panel.class}">
    <h3>{say(:every_week)}</h3>
    if @in_order.is_empty() { <p>{say(panel.empty)}</p> }
    <ul class="rows">
      for period in @in_order key describe(period) {
        label = describe(period)
        <Listed entry={panel.entry(period)} label={label} name={say(panel.entry_name(label))}/>
      }
    </ul>
    <PeriodForm panel={panel} draft={edit @draft}/>
  </section>
}

view OneOffs(panel: OneOffPanel, spans: [Span], edit draft: OneOffDraft) {
  live coming = spans.filter(it => it.to > school.now).sorted_by(it => it.from)

  <section class="panel {panel.class}">
    <h3>{say(panel.title)}</h3>
    if @coming.is_empty() { <p>{say(panel.empty)}</p> }
    <ul class="rows">
      for span in @coming key "{span.from} {span.to}" {
        label = "{words.moment(span.from)} – {words.moment(span.to)}"
        <Listed entry={panel.entry(span)} label={label} name={say(panel.entry_name(label))}/>
      }
    </ul>
    <OneOffForm panel={panel} draft={edit @draft}/>
  </section>
}

fn describe(period: Period) -> Text {
  days = period.days.map(day => words.weekday(day)).join(", ")
  summary = "{words.clock(period.from)}–{words.clock(period.to)} · {days}"
  if period.from < period.to { summary } else { "{summary} · {say(:overnight)}" }
}

view Listed(entry: Entry, label: Str, name: Str) {
  <li>
    <div>{label}</div>
    <button
      class="ghost icon small"
      aria-label={say(:remove(name))}
      on.click={school.remove(entry, say(:removed(name)))}
    >
      <Icon name={icons.trash_2}/>
    </button>
  </li>
}

view PeriodForm(panel: WeeklyPanel, edit draft: PeriodDraft) {
  var is_refused = false

  fn toggle(day: Weekday) {
    if @draft.days.has(day) {
      @draft.days.retain(other => other != day)
    } else {
      @draft.days.push(day)
    }
  }

  fn add() {
    if @draft.from.value() is some(first)
        and @draft.to.value() is some(last)
        and not @draft.days.is_empty() {
      period = Period {
        days: @draft.days.sorted(),
        from: minute_of_day(first),
        to: minute_of_day(last),
      }

      entry = panel.entry(period)
      school.change(diary => diary.put(entry))
      (@draft, @is_refused) = (PeriodDraft { days: @draft.days }, false)
    } else {
      @is_refused = true
    }
  }

  <form class="inset" on.submit={add()}>
    <div class="day-choice" role="group" aria-label={say(:days)}>
      for day in 0..7 {
        <button
          type="button"
          aria-label={say(panel.day_name(words.weekday(day)))}
          aria-pressed={@draft.days.has(Weekday(day))}
          on.click={toggle(day)}
        >
          {words.weekday(day)}
        </button>
      }
    </div>
    <div class="fields">
      <label>{say(panel.from)}<input type="time" value={edit @draft.from}/></label>
      <label>{say(panel.to)}<input type="time" value={edit @draft.to}/></label>
    </div>
    <small class="muted">{say(:all_day)}</small>
    if @is_refused {
      <p class="alert danger" role="alert">{say(:bad_period)}</p>
    }
    <button class="primary">{say(panel.add)}</button>
  </form>
}

view OneOffForm(panel: OneOffPanel, edit draft: OneOffDraft) {
  var is_refused = false

  fn add() {
    if read_minute(@draft.first_day.value(), @draft.from.value()) is some(first)
        and read_minute(@draft.last_day.value(), @draft.to.value()) is some(last)
        and last > max(first, school.now) {
      entry = panel.entry(Span { from: first, to: last })
      school.change(diary => diary.put(entry))
      (@draft, @is_refused) = (OneOffDraft {}, false)
    } else {
      @is_refused = true
    }
  }

  <form class="inset" on.submit={add()}>
    <div class="fields">
      <label>{say(panel.first_day)}<input type="date" value={edit @draft.first_day}/></label>
      <label>{say(panel.from)}<input type="time" value={edit @draft.from}/></label>
      <label>{say(panel.last_day)}<input type="date" value={edit @draft.last_day}/></label>
      <label>{say(panel.to)}<input type="time" value={edit @draft.to}/></label>
    </div>
    if @is_refused {
      <p class="alert danger" role="alert">{say(panel.refusal)}</p>
    }
    <button>{say(panel.add)}</button>
  </form>
}
