// Times a download while it runs, so that logging it takes a click or two. The start is saved in
// the diary, and so outlasts a closed tab or a power cut.
import icons { Icon }
import messages
import page
import ./forms/attempt_form { AttemptForm }
import ./phrases
import ./rules/agenda { Sitting }
import ./rules/anyway { try_anyway }
import ./rules/attempt_draft { AttemptDraft }
import ./rules/attempts { Outcome }
import ./rules/diary { Timer }
import ./rules/lessons { Need }
import ./rules/readout
import ./rules/verdicts { Warning }
import ./rules/week { start_of_day }
import ./school
import ./words

// Without a sitting, it times a download that isn't in the plan.
pub view StartButton(sitting: read Sitting? = none) {
  if school.current.timer is not none { return }
  if sitting is some(planned) {
    file = planned.need.file
    <button
      class="small"
      aria-label="{say(:start)}: {file.name}"
      on.click={start(planned.start(school.plan, school.now))}
    >
      <Icon name={icons.timer}/>{say(:start)}
    </button>
  } else {
    <button on.click={start(Timer { file_id: none, start: school.now, until: school.now })}>
      <Icon name={icons.timer}/>{say(:start_other)}
    </button>
  }
}

pub view TryAnywayButton(need: Need) {
  if school.current.timer is not none { return }
  <button
    class="small"
    aria-label="{say(:try_anyway)}: {need.file.name}"
    on.click={start(try_anyway(need, school.plan.timetable.conditions, school.now))}
  >
    <Icon name={icons.timer}/>{say(:try_anyway)}
  </button>
}

fn start(timer: Timer) { school.change(diary => diary.timer = copy timer) }

fn clear() { school.change(diary => diary.timer = none) }

fn draft_for(timer: Timer, outcome: Outcome) -> AttemptDraft {
  AttemptDraft { ..AttemptDraft.timed(page.uuid(), timer, school.current, school.now), outcome }
}

// A file that's tried anyway can hold the line for days, and then the clock alone would mislead.
fn end_of_hold(timer: Timer) -> Text {
  needs_date = timer.is_tried_anyway and start_of_day(timer.until) != start_of_day(school.now)
  if needs_date { words.moment(timer.until) } else { words.clock(timer.until) }
}

fn arrival(timer: Timer) -> Text {
  if readout.timed_arrival(school.current, school.plan.timetable.conditions) is none {
    return say(:no_arrival)
  }

  phrases.here_by(end_of_hold(timer))
}

table explain(warning: Warning) -> Say {
  :falls_short   => :falls_short
  :speed_unknown => :speed_unknown
}

pub view RunningDownload(timer: Timer) {
  var draft: AttemptDraft? = none
  live elapsed = words.length(max(0, school.now - timer.start))

  <section class="running">
    <Icon name={icons.download}/>
    <p>
      <b>{school.current.timed_file()?.name else say(:unnamed)}</b>
      <span>{say(:since(words.clock(timer.start), @elapsed))}</span>
      if timer.is_tried_anyway { <span>{arrival(timer)}</span> }
      if timer.has_time_held(school.now) { <span>{say(:held(end_of_hold(timer)))}</span> }
      if readout.pause_at(school.plan) is some(minute) {
        <strong>{phrases.pause_at(minute)}</strong>
      }
      if readout.held_ending(school.plan) is some(:left_running(back)) {
        <strong>{phrases.leave_running(back, school.now)}</strong>
        <span class="printed">{phrases.printed_on(school.now)}</span>
      }
      if readout.warning(school.plan) is some(warning) {
        <strong class="short" role="alert">{say(explain(warning))}</strong>
      }
    </p>
    <div class="row">
      <button class="gold" on.click={@draft = draft_for(timer, :finished)}>{say(:finished)}</button>
      <button on.click={@draft = draft_for(timer, :broken)}>{say(:broke)}</button>
      <button on.click={@draft = draft_for(timer, :stopped)}>{say(:paused)}</button>
      <button on.click={clear()}>{say(:discard)}</button>
    </div>
  </section>
  if @draft is some(draft) {
    <AttemptForm initial={draft} on.saved={clear()} on.close={@draft = none}/>
  }
}

table Say                          | text: Literal? {
  start                            | `Time it`
  start_other                      | `Time a download`
  try_anyway                       | `Try it anyway`
  unnamed                          | `A download is running`
  since(clock: Text, length: Text) | `Started at {clock}, {length} ago.`
  no_arrival                       | `There’s no telling when it will be here.`
  held(when: Text)                 | `The plan keeps the line free until {when}.`
  falls_short                      | `Its time can’t finish it, even if nothing breaks. Bring it on a memory stick.`
  speed_unknown                    | `The speed is unknown for some of its time, so it can’t be counted on. Bring it on a memory stick.`
  finished                         | `It finished`
  broke                            | `It broke`
  paused                           | `We paused it`
  discard                          | `Discard`
}

Say is translated
