// An attempt as it stands in its form, where anything may still be missing or wrong.
import time { Date, TimeOfDay }
import ./attempts { Attempt, FileSize, Kilobytes, Length, Outcome }
import ./lessons { LessonFile }
import ./megabytes { Megabytes, in_kilobytes, in_megabytes, read_size }
import ./week { Minute, clock_of, date_of, last_minute, read_minute }

// The clock on the wall may be a little ahead of the computer's.
const clock_slack_minutes = 5

pub data AttemptDraft {
  id: Text,
  name: Text = "",
  file_id: Text? = none,
  date: Date? = none,
  clock: TimeOfDay? = none,
  hours: u16? = none,
  minutes: u16? = none,
  size: Megabytes? = none,
  outcome: Outcome = :finished,
  resumed_from: Megabytes? = none,
  is_resumed_unseen: Bool = false,
  reached: Megabytes? = none,
  is_end_unseen: Bool = false,
}

pub type Problem = no_size | no_start | bad_length | in_future | bad_resumed_from | bad_reached

pub fn AttemptDraft.from(attempt: Attempt) -> AttemptDraft {
  AttemptDraft {
    id: attempt.id,
    name: attempt.name,
    file_id: attempt.file_id,
    date: date_of(attempt.start),
    clock: clock_of(attempt.start),
    hours: u16(attempt.minutes / 60),
    minutes: u16(attempt.minutes % 60),
    size: in_megabytes(attempt.size),
    outcome: attempt.outcome,
    resumed_from: in_megabytes(attempt.resumed_from),
    is_resumed_unseen: attempt.is_resumed_unseen,
    reached: attempt.reached.map(in_megabytes),
    is_end_unseen: attempt.is_end_unseen,
  }
}

pub fn AttemptDraft.choose_file(edit self, file: LessonFile, attempts: [Attempt]) {
  (@file_id, @name, @size) = (file.id, file.name, in_megabytes(file.size))

  // Until it's given a start, an attempt is taken to be the latest.
  start = read_minute(@date, @clock) else last_minute
  earlier = attempts.filter(other => other.id != @id and other.start <= start)
  @resumed_from = in_megabytes(file.kept(earlier))
  @is_resumed_unseen = file.may_have_kept_more(earlier)
}

pub fn AttemptDraft.to_attempt(self, now: Minute) -> Attempt {
  size = read_size(@size) else fail Problem.no_size
  start = read_minute(@date, @clock) else fail Problem.no_start
  minutes = Length.of(Int(@hours else 0) * 60 + (@minutes else 0)) else fail Problem.bad_length
  if start + minutes > now + clock_slack_minutes { fail Problem.in_future }

  resumed_from = in_kilobytes(@resumed_from else 0) else fail Problem.bad_resumed_from
  if resumed_from >= size { fail Problem.bad_resumed_from }

  var reached: Kilobytes? = none
  if @outcome != :finished and @reached is some(typed) {
    kilobytes = in_kilobytes(typed) else fail Problem.bad_reached
    if kilobytes < resumed_from or kilobytes > size { fail Problem.bad_reached }
    reached = kilobytes
  }

  Attempt {
    id: @id,
    name: @name.trim(),
    file_id: @file_id,
    start,
    minutes,
    size,
    outcome: @outcome,
    resumed_from,
    reached,
    is_resumed_unseen: @is_resumed_unseen,
    is_end_unseen: @is_end_unseen,
  }
}
