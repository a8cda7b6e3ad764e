// The first screen: when to start each download, and what to bring on a stick.
import icons { Icon }
import locale
import messages
import ../phrases
import ../rules/diary { Caution }
import ../school
import ./sitting_row { SittingRow }
import ./stick_list { StickList }
import ./timeline { Timeline }

// What a new diary needs before there can be a plan.
pub type Step = power | attempts | lessons

pub view PlanScreen(on.step: Step) {
  live later = school.plan.left_for_later().map(it => it.need.file.name)

  if not Step.all.all(step => is_done(step)) { <FirstSteps on.step={on.step(value)}/> }
  <header class="screen-head">
    <hgroup><h2>{say(:title)}</h2><p class="summary">{summary()}</p></hgroup>
    <p class="printed">{phrases.printed_on(school.now)}</p>
    <div class="row controls">
      <CautionChoice/>
      <button class="ghost wide-only" on.click={Window.print()}>
        <Icon name={icons.printer}/>{say(:print)}
      </button>
    </div>
  </header>
  if not school.plan.advice.is_empty() {
    <Timeline/>
    <div class="with-aside">
      <section class="panel">
        <h3>{say(:starts)}</h3>
        if school.sittings.is_empty() { <p>{say(:no_starts)}</p> }
        <ol class="rows">
          for sitting in school.sittings key "{sitting.need.file.id} {sitting.number}" {
            <SittingRow sitting={sitting}/>
          }
        </ol>
        if not @later.is_empty() { <p>{say(:later(locale.list(@later)))}</p> }
      </section>
      <StickList/>
    </div>
  }
}

fn summary() -> Text {
  advice = school.plan.advice
  if advice.is_empty() { return say(:nothing_wanted) }
  downloads = advice.count(it => it.verdict is :download(_) | :running(none))
  sticks = school.plan.sticks().size
  last_tries = Set.of(school.sittings.filter(it => it.is_last_try).map(it => it.need.file.id)).size
  if downloads == 0 and last_tries > 0 { return say(:only_last_tries(last_tries, sticks)) }
  say(:summary(downloads, sticks))
}

view CautionChoice() {
  <span class="muted" id="caution">{say(:caution)}</span>
  <div class="segmented" role="group" aria-labelledby="caution">
    for caution in Caution.all {
      <button
        aria-pressed={school.current.caution == caution}
        on.click={school.change(diary => diary.caution = caution)}
      >
        "{caution.percent}%"
      </button>
    }
  </div>
}

fn is_done(step: Step) -> Bool {
  match step {
    :power => not school.current.power.periods.is_empty()
    :attempts => not school.current.attempts.is_empty()
    :lessons => not school.current.lessons.is_empty()
  }
}

table wording(step: Step) -> (Say, Say) {
  :power    => (:power_step, :power_why)
  :attempts => (:attempts_step, :attempts_why)
  :lessons  => (:lessons_step, :lessons_why)
}

view FirstSteps(on.step: Step) {
  <ol class="first-steps">
    for index, step in Step.all key index {
      (action, why) = wording(step)
      <li class="panel" class.done={is_done(step)}>
        <span class="step-number">
          if is_done(step) { "✓" } else { "{index + 1}" }
        </span>
        <p>{say(why)}</p>
        <button class.primary={not is_done(step)} on.click={on.step(step)}>{say(action)}</button>
      </li>
    }
  </ol>
}

table Say                                  | text: Literal? {
  title                                    | `The plan`
  summary(downloads: Int, sticks: Int)     | `{downloads, plural, =0 {Nothing} one {# file} other {# files}} to download, and {sticks, plural, =0 {nothing} other {#}} to bring on a memory stick.`
  only_last_tries(tries: Int, sticks: Int) | `{tries, plural, one {# last try} other {# last tries}} to make, and {sticks, plural, =0 {nothing} other {#}} to bring on a memory stick.`
  nothing_wanted                           | `No coming lesson is waiting for a file.`
  caution                                  | `Lowest chance we accept`
  print                                    | `Print`
  starts                                   | `When to start`
  no_starts                                | `There is nothing to start.`
  later(names: Text)                       | `No room in the next two weeks, but there’s still time after that: {names}.`
  power_step                               | `Set the power hours`
  power_why                                | `Downloads are only planned while the school has power.`
  attempts_step                            | `Log a first attempt`
  attempts_why                             | `Every download, finished or broken, teaches the diary about its hours.`
  lessons_step                             | `Add the lessons`
  lessons_why                              | `Say which files you need and when, and you’ll get the times to start them.`
}

Say is translated
