// Lessons, their files, and how much of each is still to be fetched.
import json { Json }
import ./attempts { Attempt, FileSize, Kilobytes }
import ./week { Minute }

pub data LessonFile is Json {
  key id: Text,
  name: Text,
  size: FileSize,
  can_resume: Bool,
  is_on_stick: Bool = false,
}

pub data Lesson is Json { key id: Text, title: Text, start: Minute, files: List<LessonFile> }

// Progress is read from the attempts, so correcting or deleting one corrects the plan too.
pub fn LessonFile.is_downloaded(self, attempts: [Attempt]) -> Bool {
  attempts.any(it => it.file_id == @id and it.outcome == :finished)
}

pub fn LessonFile.is_here(self, attempts: [Attempt]) -> Bool {
  // Neither a break, a pause nor another file's download brings it.
  spec is_missing = not @is_on_stick and every attempt in attempts {
    if attempt.file_id == @id { attempt.outcome is :broken | :stopped }
  }

  claim result == not is_missing

  @is_on_stick or @is_downloaded(attempts)
}

// Of two that started in the same minute, the later is the one that resumed from further on.
spec fn LessonFile.was_last_tried_in(self, last: Attempt, attempts: [Attempt]) -> Bool {
  last.file_id == @id and every other in attempts {
    if other.file_id == @id {
      other.start < last.start
        or (other.start == last.start and other.resumed_from <= last.resumed_from)
    }
  }
}

fn LessonFile.latest_in(self, attempts: [Attempt]) -> Attempt? {
  attempts.filter(it => it.file_id == @id).max_by(it => (it.start, it.resumed_from))
}

// How much of an unfinished file its latest attempt is known to have left to resume from.
pub fn LessonFile.kept(self, attempts: [Attempt]) -> Kilobytes {
  spec was_tried = any attempt in attempts { attempt.file_id == @id }
  claim result < @size
  claim (@can_resume and was_tried) or result == 0

  // Only the latest attempt counts, since it may have thrown away what the earlier ones fetched.
  claim if @can_resume and was_tried {
    any last in attempts {
      @was_last_tried_in(last, attempts) and match last.reached {
        some(reached) => result == if reached < @size { reached } else { 0 }
        none => result == if last.resumed_from < @size { last.resumed_from } else { 0 }
      }
    }
  }

  if not @can_resume { return 0 }
  latest = @latest_in(attempts) else return 0
  reached = latest.reached else latest.resumed_from

  // One that got this far and still didn't finish must be of some other size.
  if reached < @size { reached } else { 0 }
}

// Whether there may be more to resume from than `kept` knows of.
pub fn LessonFile.may_have_kept_more(self, attempts: [Attempt]) -> Bool {
  latest = @latest_in(attempts) else return false
  @can_resume and latest.reached != @kept(attempts)
}

// When the last of its unfinished attempts ended. What came before then is in `kept`, or is lost,
// so a running download can't count on that time again.
pub fn LessonFile.logged_until(self, attempts: [Attempt]) -> Int {
  claim every attempt in attempts {
    if attempt.file_id == @id and attempt.outcome != :finished {
      attempt.start + attempt.minutes <= result
    }
  }

  claim result == 0 or any attempt in attempts {
    attempt.file_id == @id
      and attempt.outcome != :finished
      and attempt.start + attempt.minutes == result
  }

  unfinished = attempts.filter(it => it.file_id == @id and it.outcome != :finished)
  unfinished.map(it => it.start + it.minutes).max() else 0
}

// A file that's wanted for a lesson, and isn't here yet. If it was tried, that didn't finish.
pub data Need {
  file: LessonFile,
  lesson: Text,
  due: Minute,
  remaining: FileSize,
  was_tried: Bool = false,
  logged_until: Int = 0,  // No minute before this can fetch any of what remains.
}

pub spec fn Lesson.wants(self, file: LessonFile, attempts: [Attempt], now: Minute) -> Bool {
  now < @start and not file.is_here(attempts)
}

// The need has this lesson's title and start, and all of the file that isn't here to resume from.
pub spec fn Need.is_for(self, lesson: Lesson, file: LessonFile, attempts: [Attempt]) -> Bool {
  @file == file
    and @lesson == lesson.title
    and @due == lesson.start
    and @remaining + file.kept(attempts) == file.size
    and @logged_until == file.logged_until(attempts)
    and @was_tried == any attempt in attempts { attempt.file_id == file.id }
}

spec fn files_of(lessons: [Lesson]) -> [LessonFile] { lessons.flat_map(lesson => lesson.files) }

spec fn are_among(found: [Need], files: [LessonFile]) -> Bool {
  every need in found { files.has(need.file) }
}

// The page gives each file a random id, and won't open a copy that repeats one.
pub spec fn have_distinct_files(lessons: [Lesson]) -> Bool {
  files_of(lessons).all_distinct(file => file.id)
}

pub fn needs(lessons: [Lesson], attempts: [Attempt], now: Minute) -> List<Need> {
  // There's a need for each file that's wanted, and for nothing else.
  claim every lesson in lessons {
    every file in lesson.files {
      if lesson.wants(file, attempts, now) {
        any need in result { need.is_for(lesson, file, attempts) }
      }
    }
  }

  claim every need in result {
    any lesson in lessons {
      any file in lesson.files {
        lesson.wants(file, attempts, now) and need.is_for(lesson, file, attempts)
      }
    }
  }

  claim if have_distinct_files(lessons) { result.all_distinct(need => need.file.id) }

  // A file that can't resume is always planned in full.
  claim every need in result { need.file.can_resume or need.remaining == need.file.size }

  var found = List<Need>()
  for done, lesson in lessons {
    if lesson.start <= now { continue }
    for index, file in lesson.files {
      // Each need comes from an earlier file, so this one's id can't be among them.
      invariant are_among(found, files_of(lessons[..done]) + lesson.files[..index])

      if file.is_here(attempts) { continue }
      remaining = file.size - file.kept(attempts)
      was_tried = attempts.any(it => it.file_id == file.id)
      logged_until = file.logged_until(attempts)
      found.push(Need {
        file,
        lesson: lesson.title,
        due: lesson.start,
        remaining,
        was_tried,
        logged_until,
      })
    }
  }

  found
}
