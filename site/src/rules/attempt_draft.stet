// An attempt as it stands in its form, where anything may still be missing or wrong.
import editing { Draft }
import time { Date, TimeOfDay }
import ./attempts { Attempt, FileSize, Kilobytes, Length, Outcome, longest_attempt }
import ./diary { Diary, Timer }
import ./lessons { LessonFile }
import ./megabytes { Megabytes, in_kilobytes, in_megabytes, read_size }
import ./week { Minute, Span, clock_of, date_of, last_minute, read_minute }

// The clock on the wall may be a little ahead of the computer's.
const clock_slack_minutes = 5

// Whether anybody saw a timed download end. The stopwatch `ran` until its button was pressed, but
// if nobody saw, it's taken to have ended by `latest_end`.
pub data Question { ran: Span, power_went: Minute?, latest_end: Minute }

// A field that's tied to a plain number or date loses any text that doesn't read as one, as soon as
// a button changes the page. A Draft keeps it.
pub data AttemptDraft {
  id: Text,
  name: Text = "",
  file_id: Text? = none,
  date: Draft<Date> = Draft<Date>.blank(),
  clock: Draft<TimeOfDay> = Draft<TimeOfDay>.blank(),
  length: LengthDraft = LengthDraft(),
  size: Draft<Megabytes> = Draft<Megabytes>.blank(),
  size_filled_in: Megabytes? = none,  // What that field came with.
  outcome: Outcome = :finished,
  resumed_from: Draft<Megabytes> = Draft<Megabytes>.blank(),
  is_resumed_unseen: Bool = false,
  reached: Draft<Megabytes> = Draft<Megabytes>.blank(),
  question: Question? = none,
  was_end_seen: Bool? = true,  // It's none while the question is unanswered.
}

pub type Problem =
  | unreadable_size(typed: Text)
  | unreadable_length(typed: Text)
  | no_size
  | no_start
  | no_answer
  | bad_length
  | in_future
  | bad_resumed_from
  | bad_reached

// The two fields for how long it ran.
pub type LengthDraft {
  pub hours: Draft<u16> = Draft<u16>.blank(),
  pub minutes: Draft<u16> = Draft<u16>.blank(),
  is_typed: Bool = false,
}

pub fn LengthDraft.new() -> LengthDraft { LengthDraft {} }

fn LengthDraft.of(length: Length) -> LengthDraft {
  LengthDraft { hours: Draft.of(u16(length / 60)), minutes: Draft.of(u16(length % 60)) }
}

// Somebody has typed in one of the fields. That can't be told from their text, which may be just
// what was offered.
pub fn LengthDraft.note_typing(edit self) { @is_typed = true }

// No offer replaces a length that was typed. An offer of none empties the fields.
fn LengthDraft.offer(edit self, offered: Length?) {
  if @is_typed { return }
  self = offered.map(length => LengthDraft.of(length)) else LengthDraft()
}

fn LengthDraft.read(self) -> Int { read_count(@hours) * 60 + read_count(@minutes) }

fn read_count(field: Draft<u16>) -> Int {
  if field.text().is_blank() { return 0 }
  field.value() else fail Problem.unreadable_length(field.text())
}

pub fn AttemptDraft.from(attempt: Attempt) -> AttemptDraft {
  AttemptDraft {
    id: attempt.id,
    name: attempt.name,
    file_id: attempt.file_id,
    date: Draft.of(date_of(attempt.start)),
    clock: Draft.of(clock_of(attempt.start)),
    length: LengthDraft.of(attempt.minutes),
    size: Draft.of(in_megabytes(attempt.size)),
    size_filled_in: in_megabytes(attempt.size),
    outcome: attempt.outcome,
    resumed_from: Draft.of(in_megabytes(attempt.resumed_from)),
    is_resumed_unseen: attempt.is_resumed_unseen,
    reached: attempt.reached.map(it => Draft.of(in_megabytes(it))) else Draft<Megabytes>.blank(),
    was_end_seen: not attempt.is_end_unseen,
  }
}

// The attempt that the stopwatch has timed until now.
pub fn AttemptDraft.timed(id: Text, timer: Timer, diary: Diary, now: Minute) -> AttemptDraft {
  // A question starts out unanswered.
  claim (result.was_end_seen is none) == (result.question is not none)

  ran = Span { from: timer.start, to: max(now, timer.start + 1) }
  question = question_about(ran, timer, diary)
  var draft = AttemptDraft {
    id,
    date: Draft.of(date_of(timer.start)),
    clock: Draft.of(clock_of(timer.start)),
    length: LengthDraft.of(length_of(ran)),
    was_end_seen: if question is none { true } else { none },
    question,
  }

  if diary.timed_file() is some(file) { draft.choose_file(file, diary.attempts) }
  draft
}

fn length_of(ran: Span) -> Length { min(ran.minutes(), longest_attempt) }

fn question_about(ran: Span, timer: Timer, diary: Diary) -> Question? {
  // It's asked just if the power went, or nobody was there for some minute.
  claim (result is not none) == any minute in ran.from..ran.to {
    not diary.presence.is_there(minute)
      or (minute > ran.from and diary.power.is_on(minute - 1) and not diary.power.is_on(minute))
  }

  // An end that nobody saw is no later than any time that was held, or than when the power went.
  claim if result is some(question) {
    (timer.until <= timer.start or question.latest_end <= timer.until)
      and every minute in ran.from + 1..question.latest_end {
        diary.power.is_on(minute) or not diary.power.is_on(minute - 1)
      }
  }

  // It has the first time that the power went, if it did.
  claim if result is some(question) {
    question.ran == ran and question.power_went == diary.power.goes_in(ran)
  }

  power_went = diary.power.goes_in(ran)
  if power_went is none and diary.presence.first_alone(ran.from, ran.to) is none { return none }
  held_until = if timer.start < timer.until { timer.until } else { ran.to }
  Question { ran, power_went, latest_end: min(power_went else ran.to, held_until) }
}

// Somebody who saw it end may have seen the power go, or stay on, so then there's nothing to offer.
fn Question.offer(self, was_seen: Bool, start: Minute) -> Length? {
  claim (result is none) == (was_seen and @power_went is not none)
  claim if not was_seen and result is some(length) { length == 1 or start + length <= @latest_end }

  whole = length_of(@ran)
  if not was_seen { return (@latest_end - start).clamp(1, whole) }
  if @power_went is none { whole } else { none }
}

pub fn AttemptDraft.answer(edit self, was_seen: Bool) {
  @was_end_seen = was_seen
  @offer_length()
}

// An answer to the question brings its own length. That has to follow the start too, or it could
// run past the power's going.
pub fn AttemptDraft.offer_length(edit self) {
  if @question is some(question) and @was_end_seen is some(was_seen) {
    @length.offer(question.offer(was_seen, @start() else question.ran.from))
  }
}

// When the power went, if somebody who saw the end has to give the length because of that.
pub fn AttemptDraft.power_went(self) -> Minute? {
  if @was_end_seen == true { @question?.power_went } else { none }
}

fn AttemptDraft.start(self) -> Minute? { read_minute(@date.value(), @clock.value()) }

// Returns none if the field is blank.
fn read_amount(field: Draft<Megabytes>) -> Megabytes? {
  if field.text().is_blank() { return none }
  some(field.value() else fail Problem.unreadable_size(field.text()))
}

pub fn AttemptDraft.choose_file(edit self, file: LessonFile, attempts: [Attempt]) {
  (@file_id, @name, @size_filled_in) = (file.id, file.name, in_megabytes(file.size))
  @size.set(in_megabytes(file.size))

  // Until it's given a start, an attempt is taken to be the latest.
  start = @start() else last_minute
  earlier = attempts.filter(other => other.id != @id and other.start <= start)
  @resumed_from.set(in_megabytes(file.kept(earlier)))
  @is_resumed_unseen = file.may_have_kept_more(earlier)
}

pub fn AttemptDraft.to_attempt(self, now: Minute) -> Attempt {
  claim if succeeds {
    @was_end_seen is some(was_seen) and result.is_end_unseen != was_seen
  }

  size = read_size(read_amount(@size)) else fail Problem.no_size
  start = @start() else fail Problem.no_start
  was_end_seen = @was_end_seen else fail Problem.no_answer
  minutes = Length.of(@length.read()) else fail Problem.bad_length
  if start + minutes > now + clock_slack_minutes { fail Problem.in_future }

  resumed_from = in_kilobytes(read_amount(@resumed_from) else 0) else fail Problem.bad_resumed_from
  if resumed_from >= size { fail Problem.bad_resumed_from }

  var reached: Kilobytes? = none
  if @outcome != :finished and read_amount(@reached) is some(typed) {
    kilobytes = in_kilobytes(typed) else fail Problem.bad_reached
    if kilobytes < resumed_from or kilobytes > size { fail Problem.bad_reached }
    reached = kilobytes
  }

  Attempt {
    id: @id,
    name: @name.trim(),
    file_id: @file_id,
    start,
    minutes,
    size,
    outcome: @outcome,
    resumed_from,
    reached,
    is_resumed_unseen: @is_resumed_unseen,
    is_end_unseen: not was_end_seen,
  }
}

pub data Resize { file: LessonFile, size: FileSize }

// A size that's corrected in the form goes to the attempt's file too. One that's left as it came
// doesn't, since the file may have been given a better one since the attempt was logged.
pub fn AttemptDraft.resize_in(self, diary: Diary) -> Resize? {
  if @size.value() == @size_filled_in { return none }
  (file, size) = (try diary.file(try @file_id), try read_size(@size.value()))
  if size == file.size { none } else { Resize { file, size } }
}

// Saves the attempt that `to_attempt` gave, and any size that was corrected with it.
pub fn AttemptDraft.save_as(self, attempt: Attempt, edit diary: Diary) {
  diary.put(:attempt(attempt))
  if @resize_in(diary) is some(resize) { diary.set_size(resize.file.id, resize.size) }
}
