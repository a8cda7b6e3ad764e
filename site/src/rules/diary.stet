// All that a school writes down. Everything else on the page is worked out from this.
import json { Json }
import ./attempts { Attempt, FileSize }
import ./lessons { Lesson, LessonFile }
import ./power { Power }
import ./presence { Presence }
import ./week { Minute, Period, Span }

// How likely a download has to be to arrive before it's worth planning.
pub table Caution | percent: Int {
  hopeful         | 80
  careful         | 90
  strict          | 95
}

pub Caution is Json

// Nobody knows when a download with no time held will end, so the plan keeps this far ahead of it.
const clear_minutes = 15

// The stopwatch, for a download that's running now. From `start` to `until` is its held time, in
// which nothing else is planned. If the two are equal, it holds none.
pub data Timer is Json {
  file_id: Text?,
  start: Minute,
  until: Minute,
  // The sittings that the plan had given its file when Time it was pressed, which no other file may
  // take while it runs. The first is left out, since it's the one being timed, unless the press
  // came so early that the held time is over by that sitting's start.
  later: List<Span> = [],
  should_pause: Bool = false,  // Whether this sitting was planned to fetch only a part of the file.
  is_last_try: Bool = false,  // Whether this sitting's file was on the stick list at its start.
  is_tried_anyway: Bool = false,  // Whether it was started from the stick list, with no sitting.
}

pub spec fn Timer.was_on_stick_list(self) -> Bool { @is_last_try or @is_tried_anyway }

// Whether this minute is in the held time, or in a sitting that's kept.
pub fn Timer.has(self, minute: Minute) -> Bool {
  @start <= minute < @until or @later.any(span => span.has(minute))
}

pub fn Timer.has_time_held(self, now: Minute) -> Bool { max(@start, now) < @until }

// The soonest that a sitting may start.
pub fn Timer.frees_line_at(self, now: Minute) -> Int {
  if @has_time_held(now) { @until } else { max(@until, now + clear_minutes) }
}

pub data Diary is Json {
  attempts: List<Attempt> = [],
  lessons: List<Lesson> = [],
  power: Power = Power {},
  presence: Presence = Presence {},
  caution: Caution = :careful,
  timer: Timer? = none,
}

// Anything that the diary has a list of.
pub type Entry =
  | attempt(Attempt)
  | lesson(Lesson)
  | power_hours(Period)
  | cut(Span)
  | our_hours(Period)
  | absence(Span)

spec fn Entry.is_version_of(self, entry: Entry) -> Bool {
  match (self, entry) {
    (:attempt(one), :attempt(other)) => one.id == other.id
    (:lesson(one), :lesson(other)) => one.id == other.id
    else => self == entry
  }
}

spec fn Diary.has(self, entry: Entry) -> Bool {
  match entry {
    :attempt(attempt) => @attempts.has(attempt)
    :lesson(lesson) => @lessons.has(lesson)
    :power_hours(period) => @power.periods.has(period)
    :cut(cut) => @power.cuts.has(cut)
    :our_hours(period) => @presence.periods.has(period)
    :absence(absence) => @presence.absences.has(absence)
  }
}

pub fn Diary.remove(edit self, entry: Entry) {
  claim every other: Entry {
    @has(other) == ((old self).has(other) and not other.is_version_of(entry))
  }

  claim @timer == old @timer and @caution == old @caution

  match entry {
    :attempt(attempt) => @attempts.retain(other => other.id != attempt.id)
    :lesson(lesson) => @lessons.retain(other => other.id != lesson.id)
    :power_hours(period) => @power.periods.retain(other => other != period)
    :cut(cut) => @power.cuts.retain(other => other != cut)
    :our_hours(period) => @presence.periods.retain(other => other != period)
    :absence(absence) => @presence.absences.retain(other => other != absence)
  }
}

// An entry takes the place of its earlier version, so putting it twice does no harm.
pub fn Diary.put(edit self, entry: Entry) {
  claim every other: Entry {
    @has(other) == (other == entry or ((old self).has(other) and not other.is_version_of(entry)))
  }

  claim if entry is :attempt(saved) { @attempts.count(it => it.id == saved.id) == 1 }
  claim @timer == old @timer and @caution == old @caution

  @remove(entry)
  match entry {
    :attempt(attempt) => @attempts.push(attempt)
    :lesson(lesson) => @lessons.push(lesson)
    :power_hours(period) => @power.periods.push(period)
    :cut(cut) => @power.cuts.push(cut)
    :our_hours(period) => @presence.periods.push(period)
    :absence(absence) => @presence.absences.push(absence)
  }
}

pub fn Diary.file(self, id: Str) -> LessonFile? {
  for lesson in @lessons {
    if lesson.files.first_where(file => file.id == id) is some(file) { return file }
  }

  none
}

// The start of the latest attempt, if that's so far ahead that either it or the clock must be
// wrong.
pub fn Diary.start_ahead_of(self, now: Minute) -> Minute? {
  claim (result is not none) == any attempt in @attempts { attempt.start > now + 60 }
  claim if result is some(start) {
    @attempts.any(it => it.start == start) and @attempts.all(it => it.start <= start)
  }

  latest = try @attempts.map(attempt => attempt.start).max()
  if latest - now > 60 { latest } else { none }
}

pub fn Diary.timed_file(self) -> LessonFile? { @file(try @timer?.file_id) }

pub fn Diary.set_size(edit self, file_id: Str, size: FileSize) {
  for edit lesson in @lessons {
    for edit file in lesson.files {
      if file.id == file_id { file.size = size }
    }
  }
}

pub fn Diary.set_on_stick(edit self, file_id: Str, is_on_stick: Bool) {
  for edit lesson in @lessons {
    for edit file in lesson.files {
      if file.id == file_id { file.is_on_stick = is_on_stick }
    }
  }
}
