// The form for adding a lesson and its files, or changing them.
import icons { Icon }
import messages
import page
import widgets/dialog
import ../phrases
import ../rules/lesson_draft { FileDraft, LessonDraft, Problem, save_lesson }
import ../rules/lessons { Lesson }
import ../school

pub view LessonForm(editing: read Lesson? = none, on.close) {
  var draft = if editing is some(lesson) {
    LessonDraft.from(lesson)
  } else {
    LessonDraft.blank(page.uuid())
  }

  var problem: Problem? = none

  fn save() {
    lesson = @draft.to_lesson(school.now, () => page.uuid()) catch found {
      @problem = found
      return
    }

    school.change(diary => save_lesson(copy lesson, edit diary))
    on.close()
  }

  <dialog.AlertDialog aria-label={say(:title)} on.close={on.close()}>
    <form on.submit={save()} on.input={@problem = none}>
      <h2>{say(:title)}</h2>
      <label>{say(:lesson)}<input value={edit @draft.title}/></label>
      <div class="fields">
        <label>{say(:date)}<input type="date" value={edit @draft.date}/></label>
        <label>{say(:clock)}<input type="time" value={edit @draft.clock}/></label>
      </div>
      for index, file in @draft.files {
        <FileFields
          number={index + 1}
          file={edit @draft.files[index]}
          on.remove={@draft.remove_row(file.row)}
        />
      }
      <button type="button" on.click={@draft.add_row()}>
        <Icon name={icons.plus}/>{say(:add_file)}
      </button>
      <small class="muted">{say(:resume_hint)}</small>
      if @problem is some(problem) {
        <p class="alert danger" role="alert">{say(explain(problem))}</p>
      }
      if school.is_example { <p class="muted">{phrases.example_warning()}</p> }
      <footer>
        <button type="button" on.click={on.close()}>{say(:cancel)}</button>
        <button class="primary">{say(:save)}</button>
      </footer>
    </form>
  </dialog.AlertDialog>
}

view FileFields(number: Int, edit file: FileDraft, on.remove) {
  <div class="file-fields">
    <label>{say(:file(number))}<input value={edit @file.name}/></label>
    <label>
      {say(:size)}
      <input inputmode="decimal" aria-label={say(:size_of(number))} value={edit @file.size}/>
    </label>
    <button
      type="button"
      class="ghost icon"
      aria-label={say(:remove(number))}
      on.click={on.remove()}
    >
      <Icon name={icons.x}/>
    </button>
    <label>
      <input type="checkbox" checked={edit @file.can_resume}/>{say(:can_resume(number))}
    </label>
  </div>
}

fn explain(problem: Problem) -> Say {
  match problem {
    :no_title => :no_title
    :no_start => :no_start
    :in_past => :in_past
    :no_files => :no_files
    :incomplete_file(number) => :incomplete_file(number)
  }
}

table Say                      | text: Literal? {
  title                        | `A lesson and its files`
  lesson                       | `Lesson`
  date                         | `Day`
  clock                        | `Starts at`
  file(number: Int)            | `File {number}`
  size                         | `Size in MB`
  size_of(number: Int)         | `Size in MB of file {number}`
  remove(number: Int)          | `Remove file {number}`
  can_resume(number: Int)      | `File {number} can resume after a drop`
  resume_hint                  | `Not sure if a file resumes? Leave it unticked, and the plan will allow for starting over.`
  add_file                     | `Add another file`
  cancel                       | `Cancel`
  save                         | `Save lesson`
  no_title                     | `Give the lesson a name.`
  no_start                     | `Give the day and the time when the lesson starts.`
  in_past                      | `That time has already passed.`
  no_files                     | `Add at least one file.`
  incomplete_file(number: Int) | `File {number} needs a name, and a size from 0.01 MB to a million.`
}

Say is translated
