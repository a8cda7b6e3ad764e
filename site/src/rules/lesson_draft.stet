// A lesson as it stands in its form, where anything may still be missing or wrong.
import editing { Draft }
import time { Date, TimeOfDay }
import ./lessons { Lesson, LessonFile }
import ./megabytes { Megabytes, in_megabytes, read_size }
import ./week { Minute, clock_of, date_of, read_minute }

// Unless someone says otherwise, a file is taken to be the harder kind.
pub data FileDraft {
  key id: Text,
  name: Text = "",
  size: Draft<Megabytes> = Draft<Megabytes>.blank(),
  can_resume: Bool = false,
  is_on_stick: Bool = false,
}

pub data LessonDraft {
  id: Text,
  title: Text = "",
  date: Draft<Date> = Draft<Date>.blank(),
  clock: Draft<TimeOfDay> = Draft<TimeOfDay>.blank(),
  files: List<FileDraft>,
}

// Files are numbered from 1, as the form shows them.
pub type Problem = no_title | no_start | in_past | no_files | incomplete_file(number: Int)

pub fn LessonDraft.from(lesson: Lesson) -> LessonDraft {
  files = lesson.files.map(file => {
    LessonFile { id, name, size, can_resume, is_on_stick } = file
    FileDraft { id, name, size: Draft.of(in_megabytes(size)), can_resume, is_on_stick }
  })

  (date, clock) = (Draft.of(date_of(lesson.start)), Draft.of(clock_of(lesson.start)))
  LessonDraft { id: lesson.id, title: lesson.title, date, clock, files }
}

// A row that's been left wholly blank is skipped.
pub fn LessonDraft.to_lesson(self, now: Minute) -> Lesson {
  if @title.is_blank() { fail Problem.no_title }
  start = read_minute(@date.value(), @clock.value()) else fail Problem.no_start
  if start <= now { fail Problem.in_past }

  var files = List<LessonFile>()
  for index, row in @files {
    if row.name.is_blank() and row.size.text().is_blank() { continue }
    files.push(row.to_file() else fail Problem.incomplete_file(index + 1))
  }

  if files.is_empty() { fail Problem.no_files }
  Lesson { id: @id, title: @title.trim(), start, files }
}

fn FileDraft.to_file(self) -> LessonFile? {
  if @name.is_blank() { return none }
  FileDraft { id, name, size, can_resume, is_on_stick } = self
  LessonFile { id, name: name.trim(), size: try read_size(size.value()), can_resume, is_on_stick }
}
