// A lesson as it stands in its form, where anything may still be missing or wrong.
import editing { Draft }
import time { Date, TimeOfDay }
import ./lessons { Lesson, LessonFile }
import ./megabytes { Megabytes, in_megabytes, read_size }
import ./week { Minute, clock_of, date_of, read_minute }

// Unless someone says otherwise, a file is taken to be the harder kind.
pub data FileDraft {
  key id: Text,  // No file has it yet. It goes to this row's, if that turns out to be a new one.
  original: LessonFile? = none,  // The file that the row came with.
  name: Text = "",
  size: Draft<Megabytes> = Draft<Megabytes>.blank(),
  can_resume: Bool = false,
}

pub data LessonDraft {
  id: Text,
  title: Text = "",
  date: Draft<Date> = Draft<Date>.blank(),
  clock: Draft<TimeOfDay> = Draft<TimeOfDay>.blank(),
  files: List<FileDraft>,
}

// Files are numbered from 1, as the form shows them.
pub type Problem = no_title | no_start | in_past | no_files | incomplete_file(number: Int)

pub fn LessonDraft.from(lesson: Lesson, new_id: fn() -> Text) -> LessonDraft {
  files = lesson.files.map(file => FileDraft {
    id: new_id(),
    original: file,
    name: file.name,
    size: Draft.of(in_megabytes(file.size)),
    can_resume: file.can_resume,
  })

  (date, clock) = (Draft.of(date_of(lesson.start)), Draft.of(clock_of(lesson.start)))
  LessonDraft { id: lesson.id, title: lesson.title, date, clock, files }
}

// A row that's been left wholly blank is skipped.
pub fn LessonDraft.to_lesson(self, now: Minute) -> Lesson {
  if @title.is_blank() { fail Problem.no_title }
  start = read_minute(@date.value(), @clock.value()) else fail Problem.no_start
  if start <= now { fail Problem.in_past }

  var files = List<LessonFile>()
  for index, row in @files {
    if row.name.is_blank() and row.size.text().is_blank() { continue }
    files.push(row.to_file() else fail Problem.incomplete_file(index + 1))
  }

  if files.is_empty() { fail Problem.no_files }
  Lesson { id: @id, title: @title.trim(), start, files }
}

fn FileDraft.to_file(self) -> LessonFile? {
  if @name.is_blank() { return none }
  size = try read_size(@size.value())
  file = LessonFile { id: @id, name: @name.trim(), size, can_resume: @can_resume }

  // With a new name and a new size it's another file, which has none of the old one's attempts.
  original = @original else return file
  if file.name != original.name.trim() and @size.value() != in_megabytes(original.size) {
    return file
  }

  LessonFile { ..file, id: original.id, is_on_stick: original.is_on_stick }
}
