// Every attempt that's been logged, to look through and correct.
import fields
import icons { Icon }
import messages
import extra/data_table { DataTable, FilterOption, column }
import ../forms/attempt_form { AttemptForm }
import ../phrases
import ../rules/attempt_draft { AttemptDraft }
import ../rules/attempts { Attempt, Outcome }
import ../school
import ../words

data Row { attempt: Attempt, speed: Int? }
pub Row is fields.Fields

pub view LogScreen() {
  var editing: Attempt? = none
  live rows = school.current.attempts.map(attempt => Row { attempt, speed: attempt.speed() })
  live table =
    data_table.table(@rows, row => row.attempt.id, columns(), default_sort: "-attempt.start")

  <header class="screen-head">
    <hgroup><h2>{say(:title)}</h2><p>{say(:subtitle)}</p></hgroup>
  </header>
  <Totals/>
  <div class="panel">
    <DataTable table={@table} label={say(:title)} empty={say(:empty)}>
      view cell(row, field) {
        <Cell attempt={row.attempt} field={field} on.edit={@editing = row.attempt}/>
      }
    </DataTable>
  </div>
  if @editing is some(attempt) {
    <AttemptForm initial={AttemptDraft.from(attempt)} on.close={@editing = none}/>
  }
}

fn columns() -> List<data_table.Column> {
  outcomes = Outcome.all.map(it => FilterOption { value: it.name, label: phrases.outcome(it) })
  [
    column("attempt.name", say(:file), cell_class: "wrap"),
    column("attempt.start", say(:started), searchable: false),
    column("attempt.size", say(:size), searchable: false),
    column("attempt.minutes", say(:length), searchable: false),
    column("speed", say(:speed), searchable: false),
    column("attempt.outcome", say(:outcome), options: outcomes),
    data_table.actions_column(say(:actions), width: 96),
  ]
}

view Cell(attempt: Attempt, field: Str, on.edit) {
  match field {
    "attempt.name" => if attempt.name.is_empty() { {say(:unnamed)} } else { {attempt.name} }
    "attempt.start" => "{words.moment(attempt.start)}"
    "attempt.size" => "{words.size(attempt.size)}"
    "attempt.minutes" => {
      "{words.length(attempt.minutes)}"
      if attempt.is_end_unseen { " " <small class="muted">{say(:end_unseen)}</small> }
    }
    "speed" => if attempt.speed() is some(speed) { {words.speed(speed)} } else { "?" }
    "attempt.outcome" => <OutcomeBadge attempt={attempt}/>
    else => {
      when = words.moment(attempt.start)
      <button class="ghost icon small" aria-label={say(:correct(when))} on.click={on.edit()}>
        <Icon name={icons.pencil}/>
      </button>
      <button
        class="ghost icon small"
        aria-label={say(:delete(when))}
        on.click={school.remove(:attempt(attempt), say(:deleted))}
      >
        <Icon name={icons.trash_2}/>
      </button>
    }
  }
}

view OutcomeBadge(attempt: Attempt) {
  outcome = phrases.outcome(attempt.outcome)

  <span
    class="badge"
    class.success={attempt.outcome == :finished}
    class.danger={attempt.outcome == :broken}
  >
    if attempt.reached is some(reached) {
      {say(:ended_at(outcome, reached * 100 / attempt.size))}
    } else {
      {outcome}
    }
  </span>
}

view Totals() {
  live all = school.current.attempts
  live broken = @all.filter(it => it.outcome == :broken)

  <dl class="stats">
    <div><dt>{say(:attempts)}</dt><dd>{@all.size}</dd></div>
    <div><dt>{say(:finished)}</dt><dd>{@all.count(it => it.outcome == :finished)}</dd></div>
    <div><dt>{say(:broken)}</dt><dd>{@broken.size}</dd></div>
    <div>
      <dt>{say(:time_broken)}</dt><dd>{words.length(@broken.sum(it => Int(it.minutes)))}</dd>
    </div>
  </dl>
}

table Say                               | text: Literal? {
  title                                 | `Every attempt`
  subtitle                              | `The broken ones teach as much as the ones that finish.`
  empty                                 | `Nothing is logged yet. Write down your next download, however it ends.`
  attempts                              | `Attempts`
  finished                              | `That finished`
  broken                                | `That broke`
  time_broken                           | `Time spent on broken ones`
  file                                  | `File`
  started                               | `Started`
  size                                  | `Size`
  length                                | `Ran for`
  speed                                 | `Speed`
  outcome                               | `Outcome`
  actions                               | `Actions`
  unnamed                               | `No name`
  end_unseen                            | `(nobody saw it end)`
  ended_at(outcome: Text, percent: Int) | `{outcome} at {percent}%`
  correct(when: Text)                   | `Correct the attempt of {when}`
  delete(when: Text)                    | `Delete the attempt of {when}`
  deleted                               | `The attempt was deleted.`
}

Say is translated
