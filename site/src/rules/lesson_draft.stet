// A lesson as it stands in its form, where anything may still be missing or wrong.
import editing { Draft }
import time { Date, TimeOfDay }
import ./diary { Diary }
import ./lessons { Lesson, LessonFile }
import ./megabytes { Megabytes, in_megabytes, read_size }
import ./week { Minute, clock_of, date_of, read_minute }

// Unless someone says otherwise, a file is taken to be the harder kind.
pub data FileDraft {
  key row: Int,                  // It tells the form's rows apart, and is never saved.
  original: LessonFile? = none,  // The file that the row came with.
  name: Text = "",
  size: Draft<Megabytes> = Draft<Megabytes>.blank(),
  can_resume: Bool = false,
}

pub data LessonDraft {
  id: Text,
  title: Text = "",
  date: Draft<Date> = Draft<Date>.blank(),
  clock: Draft<TimeOfDay> = Draft<TimeOfDay>.blank(),
  files: List<FileDraft>,
}

// Files are numbered from 1, as the form shows them.
pub type Problem = no_title | no_start | in_past | no_files | incomplete_file(number: Int)

pub fn LessonDraft.blank(id: Text) -> LessonDraft {
  LessonDraft { id, files: [FileDraft { row: 0 }] }
}

pub fn LessonDraft.from(lesson: Lesson) -> LessonDraft {
  files = List.filled_by(lesson.files.size, row => FileDraft.from(lesson.files[row], row))
  (date, clock) = (Draft.of(date_of(lesson.start)), Draft.of(clock_of(lesson.start)))
  LessonDraft { id: lesson.id, title: lesson.title, date, clock, files }
}

fn FileDraft.from(file: LessonFile, row: Int) -> FileDraft {
  size = Draft.of(in_megabytes(file.size))
  FileDraft { row, original: file, name: file.name, size, can_resume: file.can_resume }
}

pub fn LessonDraft.add_row(edit self) {
  @files.push(FileDraft { row: (@files.last()?.row else 0) + 1 })
}

pub fn LessonDraft.remove_row(edit self, row: Int) { @files.retain(it => it.row != row) }

// A row that's been left wholly blank is skipped.
pub fn LessonDraft.to_lesson(self, now: Minute, new_id: fn() -> Text) -> Lesson {
  if @title.is_blank() { fail Problem.no_title }
  start = read_minute(@date.value(), @clock.value()) else fail Problem.no_start
  if start <= now { fail Problem.in_past }

  var files = List<LessonFile>()
  for index, row in @files {
    if row.name.is_blank() and row.size.text().is_blank() { continue }
    files.push(row.to_file(new_id) else fail Problem.incomplete_file(index + 1))
  }

  if files.is_empty() { fail Problem.no_files }
  Lesson { id: @id, title: @title.trim(), start, files }
}

fn FileDraft.to_file(self, new_id: fn() -> Text) -> LessonFile? {
  if @name.is_blank() { return none }
  (name, size) = (@name.trim(), try read_size(@size.value()))

  // With a new name and a new size it's another file, which has none of the old one's attempts.
  if @original is some(original)
      and (name == original.name.trim() or @size.value() == in_megabytes(original.size)) {
    return LessonFile { ..original, name, size, can_resume: @can_resume }
  }

  LessonFile { id: new_id(), name, size, can_resume: @can_resume }
}

// The form doesn't show which files are on a stick, so it has no say in that. Its files are marked
// as they were when it opened, but another tab may have ticked one off since, so the diary's mark
// wins. The older mark only stands if that tab has deleted the file, and the diary has none.
pub fn save_lesson(take lesson: Lesson, edit diary: Diary) {
  for edit file in lesson.files {
    if diary.file(file.id) is some(saved) { file.is_on_stick = saved.is_on_stick }
  }

  diary.put(:lesson(lesson))
}
