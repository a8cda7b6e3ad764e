// The lessons, and where each of their files stands.
import icons { Icon }
import messages
import ../advice { StickButton, describe }
import ../forms/lesson_form { LessonForm }
import ../rules/lessons { Lesson, LessonFile }
import ../school
import ../words

pub view LessonsScreen() {
  var is_adding = false
  var editing: Lesson? = none  // It's kept here since a card is replaced when its lesson starts.
  live lessons = school.current.lessons.sorted_by(lesson => lesson.start)
  live coming = @lessons.filter(lesson => lesson.start > school.now)
  live past = @lessons.filter(lesson => lesson.start <= school.now).reversed()

  <header class="screen-head">
    <hgroup><h2>{say(:title)}</h2><p>{say(:subtitle)}</p></hgroup>
    <button class="primary" on.click={@is_adding = true}>
      <Icon name={icons.plus}/>{say(:add)}
    </button>
  </header>
  if @coming.is_empty() { <p class="empty">{say(:empty)}</p> }
  <div class="lessons">
    for lesson in @coming {
      <LessonCard lesson={lesson} on.edit={@editing = lesson}/>
    }
  </div>
  if not @past.is_empty() {
    <details>
      <summary>{say(:past(@past.size))}</summary>
      <div class="lessons">
        for lesson in @past {
          <LessonCard lesson={lesson} on.edit={@editing = lesson}/>
        }
      </div>
    </details>
  }
  if @is_adding { <LessonForm on.close={@is_adding = false}/> }
  if @editing is some(lesson) {
    <LessonForm key={lesson.id} editing={lesson} on.close={@editing = none}/>
  }
}

view LessonCard(lesson: Lesson, on.edit) {
  <article class="panel">
    <header>
      <hgroup><h3>{lesson.title}</h3><p>{words.moment(lesson.start)}</p></hgroup>
      <button class="ghost icon" aria-label={say(:change(lesson.title))} on.click={on.edit()}>
        <Icon name={icons.pencil}/>
      </button>
      <button
        class="ghost icon"
        aria-label={say(:delete(lesson.title))}
        on.click={school.remove(:lesson(lesson), say(:deleted))}
      >
        <Icon name={icons.trash_2}/>
      </button>
    </header>
    <ul class="rows">
      for file in lesson.files {
        <li>
          <div><b>{file.name}</b><small>{describe(file)}</small></div>
          <Standing file={file}/>
          if not file.is_downloaded(school.current.attempts) { <StickButton file={file}/> }
        </li>
      }
    </ul>
  </article>
}

view Standing(file: LessonFile) {
  if file.is_downloaded(school.current.attempts) {
    <span class="badge success">{say(:downloaded)}</span>
  } else if file.is_on_stick {
    <span class="badge success">{say(:on_stick)}</span>
  } else {
    match school.plan.advice_for(file.id)?.verdict {
      some(:download(_)) => <span class="badge primary">{first_start(file)}</span>
      some(:stick(_) | :last_try(_, _)) => <span class="badge warning">{say(:bring)}</span>
      some(:running(reason)) => {
        <span class="badge primary">{say(:running)}</span>
        if reason is not none { <span class="badge warning">{say(:bring)}</span> }
      }
      some(:later) => <span class="badge">{say(:later)}</span>
      none => <span class="badge">{say(:missed)}</span>
    }
  }
}

fn first_start(file: LessonFile) -> Text {
  say(:start(words.moment(school.plan.timetable.sittings_of(file.id)[0].from)))
}

table Say             | text: Literal? {
  title               | `Coming lessons`
  subtitle            | `Say what each one needs, and the plan will look for the time.`
  add                 | `Add a lesson`
  empty               | `No lessons are coming up.`
  past(count: Int)    | `{count, plural, one {# past lesson} other {# past lessons}}`
  change(title: Text) | `Change {title}`
  delete(title: Text) | `Delete {title}`
  deleted             | `The lesson was deleted.`
  downloaded          | `Downloaded`
  on_stick            | `Here on a stick`
  start(when: Text)   | `Start {when}`
  bring               | `Bring on a stick`
  running             | `Downloading now`
  later               | `No room in the next two weeks`
  missed              | `Never arrived`
}

Say is translated
