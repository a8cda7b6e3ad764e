// The planner's advice about a file, in words.
import messages
import ./rules/lessons { LessonFile }
import ./rules/search { most_sittings }
import ./rules/verdicts { Advice, Reason }
import ./school
import ./words

// As in "380 MB · can resume · 90 MB already here".
pub fn describe(file: LessonFile) -> Text {
  attempts = school.current.attempts
  summary = "{words.size(file.size)} · {say(if file.can_resume { :resumes } else { :starts_over })}"
  kept = file.kept(attempts)
  if kept == 0 or file.is_here(attempts) { return summary }
  "{summary} · {say(:kept(words.size(kept)))}"
}

pub fn explain(reason: Reason, item: Advice) -> Text {
  asked = school.current.caution.percent
  match reason {
    :no_hours => say(:no_hours)
    :too_big if item.need.file.can_resume => say(:too_big(most_sittings))
    :too_big => say(:too_long)
    :no_retry => say(:no_retry)
    // The search for a last try asks for less, and so may come upon better times.
    :too_risky(percent) if item.outlook() is some(last) and last.percent > percent =>
      say(:not_enough(asked))
    :too_risky(percent) => say(:too_risky(percent, asked))
    :crowded_out => say(:crowded_out)
    :nobody_there => say(:nobody_there)
    :being_tried => say(:being_tried)
    :tried_anyway => say(:tried_anyway)
    :warned(:falls_short) => say(:falls_short)
    :warned(:speed_unknown) => say(:speed_unknown)
  }
}

pub view StickButton(file: LessonFile) {
  fn toggle() {
    (id, is_on_stick) = (copy file.id, not file.is_on_stick)
    school.change(diary => diary.set_on_stick(id, is_on_stick))
  }

  label = say(if file.is_on_stick { :not_brought } else { :brought })

  <button class="small" aria-label="{label}: {file.name}" on.click={toggle()}>{label}</button>
}

table Say                              | text: Literal? {
  resumes                              | `can resume`
  starts_over                          | `starts over after a drop`
  kept(size: Text)                     | `{size} already here`
  brought                              | `Got it on a stick`
  not_brought                          | `Still need it`
  no_hours                             | `No free hour before the lesson has both power and a known speed.`
  too_big(sittings: Int)               | `It’s too big to fetch before the lesson, even in up to {sittings} sittings.`
  too_long                             | `It has to come in one go, and no sitting before the lesson is long enough.`
  no_retry                             | `It would fit only if nothing broke, with no room for a retry.`
  too_risky(percent: Int, wanted: Int) | `The best times found give it a {percent}% chance, and you asked for {wanted}%.`
  not_enough(wanted: Int)              | `No times were found with both room for a retry and the {wanted}% that you asked for.`
  crowded_out                          | `It would fit by itself, but other files need the same hours.`
  nobody_there                         | `It would fit if somebody were always there to start it and restart it, but not in our hours.`
  being_tried                          | `Its last try is running now, and may not be enough.`
  tried_anyway                         | `It’s being tried anyway, and may not arrive in time.`
  falls_short                          | `It’s running, but its time couldn’t finish it even if nothing broke.`
  speed_unknown                        | `It’s running, but the speed is unknown for some of its time, so it can’t be counted on.`
}

Say is translated
