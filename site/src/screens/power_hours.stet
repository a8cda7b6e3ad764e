// The school's usual power hours, and the cuts that interrupt them.
import icons { Icon }
import messages
import time { Date, TimeOfDay }
import ../rules/diary { Entry }
import ../rules/power { Period }
import ../rules/week { Span, Weekday, minute_of_day, read_minute }
import ../school
import ../words

pub view PowerScreen() {
  live periods = school.current.power.periods.sorted_by(it => (it.days.min() else 0, it.from))
  live cuts = school.current.power.cuts.filter(it => it.to > school.now).sorted_by(it => it.from)

  <header class="screen-head">
    <hgroup><h2>{say(:title)}</h2><p>{say(:subtitle)}</p></hgroup>
  </header>
  <div class="halves">
    <section class="panel periods">
      <h3>{say(:every_week)}</h3>
      if @periods.is_empty() { <p>{say(:no_periods)}</p> }
      <ul class="rows">
        for period in @periods key describe(period) {
          <Listed entry={:period(period)} label={describe(period)}/>
        }
      </ul>
      <PeriodForm/>
    </section>
    <section class="panel cuts">
      <h3>{say(:cuts)}</h3>
      if @cuts.is_empty() { <p>{say(:no_cuts)}</p> }
      <ul class="rows">
        for cut in @cuts key "{cut.from} {cut.to}" {
          <Listed entry={:cut(cut)} label="{words.moment(cut.from)} – {words.moment(cut.to)}"/>
        }
      </ul>
      <CutForm/>
    </section>
  </div>
}

fn describe(period: Period) -> Text {
  days = period.days.map(day => words.weekday(day)).join(", ")
  summary = "{words.clock(period.from)}–{words.clock(period.to)} · {days}"
  if period.from < period.to { summary } else { "{summary} · {say(:overnight)}" }
}

view Listed(entry: Entry, label: Str) {
  <li>
    <div>{label}</div>
    <button
      class="ghost icon small"
      aria-label={say(:remove(label))}
      on.click={school.remove(entry, say(:removed(label)))}
    >
      <Icon name={icons.trash_2}/>
    </button>
  </li>
}

view PeriodForm() {
  var days: List<Weekday> = [0, 1, 2, 3, 4]
  var from: TimeOfDay? = none
  var to: TimeOfDay? = none
  var is_refused = false

  fn toggle(day: Weekday) {
    if @days.has(day) { @days.retain(other => other != day) } else { @days.push(day) }
  }

  fn add() {
    if @from is some(first) and @to is some(last) and not @days.is_empty() {
      period = Period { days: @days.sorted(), from: minute_of_day(first), to: minute_of_day(last) }
      school.change(diary => diary.put(:period(period)))
      (@from, @to, @is_refused) = (none, none, false)
    } else {
      @is_refused = true
    }
  }

  <form class="inset" on.submit={add()}>
    <div class="day-choice" role="group" aria-label={say(:days)}>
      for day in 0..7 {
        <button type="button" aria-pressed={@days.has(Weekday(day))} on.click={toggle(day)}>
          {words.weekday(day)}
        </button>
      }
    </div>
    <div class="fields">
      <label>{say(:on_at)}<input type="time" value={edit @from}/></label>
      <label>{say(:off_at)}<input type="time" value={edit @to}/></label>
    </div>
    <small class="muted">{say(:all_day)}</small>
    if @is_refused {
      <p class="alert danger" role="alert">{say(:bad_period)}</p>
    }
    <button class="primary">{say(:add_period)}</button>
  </form>
}

view CutForm() {
  var first_day: Date? = none
  var last_day: Date? = none
  var from: TimeOfDay? = none
  var to: TimeOfDay? = none
  var is_refused = false

  fn add() {
    if read_minute(@first_day, @from) is some(first)
        and read_minute(@last_day, @to) is some(last)
        and last > max(first, school.now) {
      school.change(diary => diary.put(:cut(Span { from: first, to: last })))
      (@first_day, @last_day, @from, @to, @is_refused) = (none, none, none, none, false)
    } else {
      @is_refused = true
    }
  }

  <form class="inset" on.submit={add()}>
    <div class="fields">
      <label>{say(:cut_day)}<input type="date" value={edit @first_day}/></label>
      <label>{say(:cut_at)}<input type="time" value={edit @from}/></label>
      <label>{say(:back_day)}<input type="date" value={edit @last_day}/></label>
      <label>{say(:back_at)}<input type="time" value={edit @to}/></label>
    </div>
    if @is_refused { <p class="alert danger" role="alert">{say(:bad_cut)}</p> }
    <button>{say(:add_cut)}</button>
  </form>
}

table Say              | text: Literal? {
  title                | `When the school has power`
  subtitle             | `No download is ever planned outside these hours.`
  every_week           | `Every week`
  no_periods           | `No hours have been given, so nothing can be planned yet.`
  overnight            | `into the next day`
  days                 | `Days`
  on_at                | `On at`
  off_at               | `Off at`
  all_day              | `For the whole day, give 00:00 to 00:00.`
  add_period           | `Add these hours`
  bad_period           | `Choose at least one day, and give both times.`
  cuts                 | `Power cuts and holidays`
  no_cuts              | `None is expected. Add one when it’s announced, and the plan will move around it.`
  cut_day              | `Cut on`
  cut_at               | `Cut at`
  back_day             | `Back on`
  back_at              | `Back at`
  add_cut              | `Add this cut`
  bad_cut              | `Give both days and times. The cut has to end after it starts, and in the future.`
  remove(hours: Text)  | `Remove {hours}`
  removed(hours: Text) | `Removed {hours}`
}

Say is translated
