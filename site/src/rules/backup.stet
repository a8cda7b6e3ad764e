// The diary as a file, to keep safe or to carry to another computer.
import json { Json }
import ./diary { Diary }

// The field's name tells a backup from any other JSON, which might pass for an empty diary.
data Backup is Json { school_download_diary: Diary }

pub fn write_backup(diary: Diary) -> Text { json.encode(Backup { school_download_diary: diary }) }

pub fn read_backup(text: Str) -> Diary? {
  diary = (try json.try_decode<Backup>(text)).school_download_diary
  if has_repeats(diary) { none } else { diary }
}

// The page never writes an entry twice, but a file may have been edited by hand.
fn has_repeats(diary: Diary) -> Bool {
  lists: List<List<Text>> = [
    diary.attempts.map(attempt => attempt.id),
    diary.lessons.map(lesson => lesson.id),
    diary.lessons.flat_map(lesson => lesson.files.map(file => file.id)),
    diary.power.periods.map(period => json.encode(period)),
    diary.power.cuts.map(cut => json.encode(cut)),
  ]

  lists.any(keys => Set.of(keys).size < keys.size)
}
