// One sitting in the plan's list of starting times.
import messages
import ../advice { describe }
import ../phrases
import ../rules/agenda { Sitting }
import ../rules/outlook { Outlook }
import ../school
import ../stopwatch { StartButton }
import ../words

pub view SittingRow(sitting: Sitting) {
  need = sitting.need

  <li class="sitting" class.spare={sitting.purpose() == :spare}>
    <p class="when">
      <small>{words.day(sitting.span.from, school.now)}</small>
      <b>{words.clock(sitting.span.from)}</b>
      <small>{say(:until(words.clock(sitting.span.to)))}</small>
    </p>
    <div class="what">
      <p>
        <b>{need.file.name}</b>
        if sitting.is_last_try {
          " " <span class="badge warning">{phrases.last_try()}</span>
        }
        if sitting.count > 1 {
          " " <span class="badge">{say(:part(sitting.number, sitting.count))}</span>
        }
      </p>
      <small>{describe(need.file)}</small>
      <small class="lesson">"{need.lesson} · {words.moment(need.due)}"</small>
      <Instructions sitting={sitting}/>
    </div>
    if sitting.number == 1 and sitting.prospect is :planned(outlook) {
      <Chance outlook={outlook}/>
      <StartButton sitting={sitting}/>
    }
  </li>
}

view Instructions(sitting: Sitting) {
  alone_from = school.current.presence.first_alone(sitting.span.from, sitting.span.to)
  leave = match school.current.presence.ending_of(sitting.span) {
    :attended => none
    :left_running(back) => some(phrases.leave_running(back, school.now))
  }

  if alone_from is some(minute) and sitting.purpose() is :finish(by) and by <= minute {
    <p class="instruction">{phrases.here_by(words.clock(by))}</p>
    <p class="alone">{joined([say(:if_going), say(:alone(words.clock(minute))), leave])}</p>
  } else {
    if alone_from is some(minute) { <p class="alone">{say(:alone(words.clock(minute)))}</p> }
    <p class="instruction">{instruction(sitting, leave)}</p>
  }
}

fn instruction(sitting: Sitting, leave: Text?) -> Text {
  joined(match sitting.purpose() {
    :short => [leave else say(:stop(words.clock(sitting.span.to))), say(:short)]
    :part => [leave else phrases.pause_at(sitting.span.to)]
    :finish(by) => [phrases.here_by(words.clock(by)), leave]
    :spare => [say(:spare), leave]
  })
}

fn joined(sentences: [Text?]) -> Text { sentences.filter_map(sentence => sentence).join(" ") }

view Chance(outlook: Outlook) {
  <figure class="chance">
    <svg viewBox="0 0 40 40" aria-hidden="true">
      <circle cx="20" cy="20" r="16"/>
      <circle
        class="arc"
        cx="20"
        cy="20"
        r="16"
        pathLength="100"
        stroke-dasharray="{outlook.percent} 100"
      />
    </svg>
    <figcaption>
      <b>{say(:chance(outlook.percent))}</b>
      <small>{say(:retries(outlook.retries))}</small>
    </figcaption>
  </figure>
}

table Say                       | text: Literal? {
  until(clock: Text)            | `until {clock}`
  part(number: Int, count: Int) | `sitting {number} of {count}`
  alone(clock: Text)            | `It runs on alone from {clock}.`
  if_going                      | `Only if it’s still going:`
  stop(clock: Text)             | `Stop it at {clock}.`
  short                         | `The time that it has left may not be enough to finish it.`
  spare                         | `A second chance, only needed if it hasn’t arrived.`
  chance(percent: Int)          | `{percent}% in time`
  retries(count: Int)           | `{count, plural, =0 {no room for a retry} one {room for # retry} other {room for # retries}}`
}

Say is translated
