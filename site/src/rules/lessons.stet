// Lessons, their files, and how much of each is still to be fetched.
import json { Json }
import ./attempts { Attempt, FileSize, Kilobytes }
import ./week { Minute }

pub data LessonFile is Json {
  key id: Text,
  name: Text,
  size: FileSize,
  can_resume: Bool,
  is_on_stick: Bool = false,
}

pub data Lesson is Json { key id: Text, title: Text, start: Minute, files: List<LessonFile> }

// Progress is read from the attempts, so correcting or deleting one corrects the plan too.
pub fn LessonFile.is_downloaded(self, attempts: [Attempt]) -> Bool {
  attempts.any(it => it.file_id == @id and it.outcome == :finished)
}

pub fn LessonFile.is_here(self, attempts: [Attempt]) -> Bool {
  @is_on_stick or @is_downloaded(attempts)
}

// How much of an unfinished file its latest attempt left to resume from.
pub fn LessonFile.kept(self, attempts: [Attempt]) -> Kilobytes {
  claim result < @size
  claim @can_resume or result == 0

  if not @can_resume { return 0 }
  watched = attempts.filter(it => it.file_id == @id and it.reached is not none)
  latest = watched.max_by(it => (it.start, it.resumed_from)) else return 0
  reached = latest.reached else 0

  // One that got this far and still didn't finish must be of some other size.
  if reached < @size { reached } else { 0 }
}

// A file that's wanted for a lesson, and isn't here yet.
pub data Need { file: LessonFile, lesson: Text, due: Minute, remaining: FileSize }

pub fn needs(lessons: [Lesson], attempts: [Attempt], now: Minute) -> List<Need> {
  // A file that can't resume is always planned in full.
  claim every need in result { need.file.can_resume or need.remaining == need.file.size }

  var found = List<Need>()
  for lesson in lessons {
    if lesson.start <= now { continue }
    for file in lesson.files {
      if file.is_here(attempts) { continue }
      remaining = file.size - file.kept(attempts)
      found.push(Need { file, lesson: lesson.title, due: lesson.start, remaining })
    }
  }

  found
}
