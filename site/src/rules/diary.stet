// All that a school writes down. Everything else on the page is worked out from this.
import json { Json }
import ./attempts { Attempt }
import ./lessons { Lesson, LessonFile }
import ./power { Power }
import ./week { Minute }

// How likely a download has to be to arrive before it's worth planning.
pub table Caution | percent: Int {
  hopeful         | 80
  careful         | 90
  strict          | 95
}

pub Caution is Json

// A download that's running now. It has the connection to itself at least `until` then.
pub data Timer is Json { file_id: Text?, start: Minute, until: Minute }

pub data Diary is Json {
  attempts: List<Attempt> = [],
  lessons: List<Lesson> = [],
  power: Power = Power {},
  caution: Caution = :careful,
  timer: Timer? = none,
}

pub fn Diary.put_attempt(edit self, attempt: Attempt) {
  match @attempts.find_where(it => it.id == attempt.id) {
    some(index) => @attempts[index] = attempt
    none => @attempts.push(attempt)
  }
}

pub fn Diary.put_lesson(edit self, lesson: Lesson) {
  match @lessons.find_where(it => it.id == lesson.id) {
    some(index) => @lessons[index] = lesson
    none => @lessons.push(lesson)
  }
}

pub fn Diary.file(self, id: Str) -> LessonFile? {
  for lesson in @lessons {
    if lesson.files.first_where(file => file.id == id) is some(file) { return file }
  }

  none
}

pub fn Diary.set_on_stick(edit self, file_id: Str, is_on_stick: Bool) {
  for edit lesson in @lessons {
    for edit file in lesson.files {
      if file.id == file_id { file.is_on_stick = is_on_stick }
    }
  }
}
