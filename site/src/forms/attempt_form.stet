// The form for logging an attempt, or correcting one.
import editing { Draft }
import messages
import widgets/dialog
import widgets/toasts
import ../phrases
import ../rules/attempt_draft { AttemptDraft, Problem, Resize }
import ../rules/attempts { Outcome }
import ../rules/megabytes { Megabytes }
import ../school
import ../words

pub view AttemptForm(initial: AttemptDraft, on.saved, on.close) {
  var draft = initial
  var problem: Problem? = none

  fn save() {
    attempt = @draft.to_attempt(school.now) catch found {
      @problem = found
      return
    }

    entered = copy @draft
    school.change(diary => entered.save_as(attempt, edit diary))
    on.saved()
    announce(attempt.outcome)
    on.close()
  }

  <dialog.AlertDialog aria-label={say(:title)} on.close={on.close()}>
    <form on.submit={save()} on.input={@problem = none}>
      <h2>{say(:title)}</h2>
      <FileFields draft={edit @draft}/>
      <EndFields draft={edit @draft}/>
      <TimeFields draft={edit @draft}/>
      <OutcomeFields draft={edit @draft}/>
      if @problem is some(problem) {
        <p class="alert danger" role="alert">{say(explain(problem))}</p>
      }
      if school.is_example { <p class="muted">{phrases.example_warning()}</p> }
      <footer>
        <button type="button" on.click={on.close()}>{say(:cancel)}</button>
        <button class="primary">{say(:save)}</button>
      </footer>
    </form>
  </dialog.AlertDialog>
}

fn announce(outcome: Outcome) {
  if school.is_example {
    toasts.show(phrases.example_warning())
  } else if school.has_failed_to_save {
    toasts.show(phrases.not_saved(), kind: :error)
  } else {
    toasts.show(say(if outcome == :broken { :saved_break } else { :saved }), kind: :success)
  }
}

view FileFields(edit draft: AttemptDraft) {
  live wanted = school.plan.advice.map(advice => advice.need)

  fn fill_in_file() {
    id = @draft.file_id else return
    if school.current.file(id) is some(file) { @draft.choose_file(file, school.current.attempts) }
  }

  if not @wanted.is_empty() or @draft.file_id is not none {
    <label>
      {say(:lesson_file)}
      <select value={edit @draft.file_id} on.change={fill_in_file()}>
        <option value="">{say(:other_file)}</option>
        for need in @wanted key need.file.id {
          <option value={need.file.id}>"{need.file.name} ({need.lesson})"</option>
        }
        if @draft.file_id is some(id) and school.plan.advice_for(id) is none {
          <option value={id}>{@draft.name}</option>
        }
      </select>
    </label>
  }
  if @draft.file_id is none {
    <label>{say(:name)}<input value={edit @draft.name}/></label>
  }
  <div class="fields">
    <MegabytesField label={say(:size)} hint={say(:size_hint)} amount={edit @draft.size}/>
    <MegabytesField
      label={say(:resumed_from)}
      hint={say(:resumed_hint)}
      amount={edit @draft.resumed_from}
      on.input={@draft.is_resumed_unseen = false}
    />
  </div>
  if @draft.resize_in(school.current) is some(Resize { file, size }) {
    <p class="alert" role="status">
      {say(:resizes(file.name, words.megabytes(file.size), words.megabytes(size)))}
    </p>
  }
  <label>
    <input type="checkbox" checked={edit @draft.is_resumed_unseen}/>{say(:resumed_unseen)}
  </label>
}

view EndFields(edit draft: AttemptDraft) {
  if @draft.question is not none {
    <fieldset>
      <legend>{say(:was_end_seen)}</legend>
      for was_seen in [true, false] {
        <label>
          <input
            type="radio"
            name="was-end-seen"
            checked={@draft.was_end_seen == was_seen}
            on.change={@draft.answer(was_seen)}
          />
          {say(if was_seen { :seen } else { :not_seen })}
        </label>
      }
    </fieldset>
    if @draft.power_went() is some(minute) {
      <p class="alert" role="status">{say(:power_went(words.date(minute), words.clock(minute)))}</p>
    }
  } else {
    <label>
      <input
        type="checkbox"
        checked={@draft.was_end_seen == false}
        on.change={@draft.answer(not checked)}
      />
      {say(:end_unseen)}
    </label>
  }
}

view TimeFields(edit draft: AttemptDraft) {
  <div class="fields">
    <label>
      {say(:date)}<input type="date" value={edit @draft.date} on.input={@draft.offer_length()}/>
    </label>
    <label>
      {say(:clock)}<input type="time" value={edit @draft.clock} on.input={@draft.offer_length()}/>
    </label>
    <label>
      {say(:hours)}
      <input
        inputmode="numeric"
        placeholder="0"
        value={edit @draft.length.hours}
        on.input={@draft.length.note_typing()}
      />
    </label>
    <label>
      {say(:minutes)}
      <input
        inputmode="numeric"
        placeholder="0"
        value={edit @draft.length.minutes}
        on.input={@draft.length.note_typing()}
      />
    </label>
  </div>
}

view OutcomeFields(edit draft: AttemptDraft) {
  <div class="segmented wide-choice" role="group" aria-label={say(:outcome)}>
    for outcome in Outcome.all {
      <button
        type="button"
        aria-pressed={@draft.outcome == outcome}
        on.click={@draft.outcome = outcome}
      >
        {phrases.outcome(outcome)}
      </button>
    }
  </div>
  if @draft.outcome != :finished {
    <MegabytesField
      label={say(:reached)}
      hint={say(if @draft.outcome == :broken { :broken_hint } else { :stopped_hint })}
      amount={edit @draft.reached}
    />
  }
}

view MegabytesField(label: Str, hint: Str, edit amount: Draft<Megabytes>, ...input) {
  <label>
    {label}
    <input inputmode="decimal" aria-label={label} aria-description={hint} value={edit @amount} .../>
    <small>{hint}</small>
  </label>
}

table explain(problem: Problem) -> Say {
  :unreadable_size(typed)   => :unreadable_size(typed)
  :unreadable_length(typed) => :unreadable_length(typed)
  :no_size                  => :no_size
  :no_start                 => :no_start
  :no_answer                => :no_answer
  :bad_length               => :bad_length
  :in_future                => :in_future
  :bad_resumed_from         => :bad_resumed_from
  :bad_reached              => :bad_reached
}

table Say                                   | text: Literal? {
  title                                     | `How did the download go?`
  lesson_file                               | `Which file?`
  other_file                                | `One that isn’t in a lesson`
  name                                      | `Name (optional)`
  size                                      | `Whole size in MB`
  size_hint                                 | `1 GB is 1000 MB.`
  resizes(name: Text, from: Text, to: Text) | `Saving will change the size of {name} in its lesson, from {from} to {to}.`
  resumed_from                              | `MB already there`
  resumed_hint                              | `Only if it was resumed.`
  resumed_unseen                            | `It was resumed, and nobody saw from where`
  date                                      | `Day`
  clock                                     | `Started at`
  hours                                     | `Hours it ran`
  minutes                                   | `and minutes`
  end_unseen                                | `Nobody saw it end, so its length is a guess`
  was_end_seen                              | `Did anybody see it end?`
  seen                                      | `Yes, somebody saw`
  not_seen                                  | `No, nobody saw`
  power_went(date: Text, clock: Text)       | `The power first went off on {date} at {clock}. Say how long the download really ran.`
  outcome                                   | `How it ended`
  reached                                   | `MB it had reached`
  broken_hint                               | `Leave this blank if nobody saw. The drop still counts.`
  stopped_hint                              | `A pause or a power cut isn’t counted as a drop.`
  cancel                                    | `Cancel`
  save                                      | `Save attempt`
  saved                                     | `It’s in the diary.`
  saved_break                               | `It’s in the diary. A broken attempt is evidence too.`
  unreadable_size(typed: Text)              | `“{typed}” can’t be read. Give just the number of MB, such as 1400 or 2.5.`
  unreadable_length(typed: Text)            | `“{typed}” can’t be read. Give the hours and the minutes as whole numbers.`
  no_size                                   | `Give the file’s size, from 0.01 MB to a million.`
  no_start                                  | `Give the day and the time when it started.`
  no_answer                                 | `Say whether anybody saw it end.`
  bad_length                                | `Say how long it ran, from a minute to three days.`
  in_future                                 | `That would end in the future. Check the start and how long it ran.`
  bad_resumed_from                          | `What was already there has to be from 0 to less than the whole size.`
  bad_reached                               | `What it reached has to be between what was already there and the whole size.`
}

Say is translated
