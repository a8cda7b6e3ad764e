// The diary as a file, to keep safe or to carry to another computer, and the checks on reading one.
import json { Json }
import ./attempts { longest_attempt }
import ./diary { Diary }
import ./lessons { have_distinct_files }

// The field's name tells a backup from any other JSON, which might pass for an empty diary.
data Backup is Json { school_download_diary: Diary }

pub fn write_backup(diary: Diary) -> Text { json.encode(Backup { school_download_diary: diary }) }

pub fn read_backup(text: Str) -> Diary? {
  claim if result is some(opened) { have_distinct_files(opened.lessons) }

  if_sound((try json.try_decode<Backup>(text)).school_download_diary)
}

pub fn read_stored(text: Str) -> Diary? {
  claim if result is some(opened) { have_distinct_files(opened.lessons) }

  if_sound(try json.try_decode<Diary>(text))
}

fn if_sound(take diary: Diary) -> Diary? {
  if has_repeats(diary) or holds_too_long(diary) { none } else { diary }
}

// The page holds the line for three days at most, after Try it anyway. A diary that was edited by
// hand could hold it for centuries, and drawing those would hang the page.
fn holds_too_long(diary: Diary) -> Bool {
  diary.timer is some(timer) and timer.until - timer.start > longest_attempt
}

// The page never writes an entry twice, but what it wrote may have been edited by hand.
fn has_repeats(diary: Diary) -> Bool {
  claim result or have_distinct_files(diary.lessons)

  lists: List<List<Text>> = [
    diary.attempts.map(attempt => attempt.id),
    diary.lessons.map(lesson => lesson.id),
    diary.lessons.flat_map(lesson => lesson.files).map(file => file.id),
    diary.power.periods.map(period => json.encode(period)),
    diary.power.cuts.map(cut => json.encode(cut)),
    diary.presence.periods.map(period => json.encode(period)),
    diary.presence.absences.map(absence => json.encode(absence)),
  ]

  lists.any(keys => Set.of(keys).size < keys.size)
}

// A copy opens as the very diary that was saved, or not at all.
pub proof fn copies_lose_nothing(diary: Diary) {
  claim if read_backup(write_backup(diary)) returns opened {
    opened == if has_repeats(diary) or holds_too_long(diary) { none } else { some(diary) }
  }
}
