import json
import test_tabs { BrowserTab, css, open_tab, role }
import ../rules/attempts { Attempt }
import ../rules/diary { Diary, Timer }
import ../rules/lessons { LessonFile }
import ../rules/samples { at, broken, finished, lesson, span }
import ../visits {
  fill_in_a_lesson, listed, on_stick_list, open_on_tuesday, open_school, open_with, usual_school,
  wait_minutes,
}

with test_tabs

test "a lesson that's half filled in is explained, and stays in its form" {
  (field, typed, advice) = each(
    ("Lesson", " ", "Give the lesson a name."),
    ("Day", "2027-02-28", "already passed"),
    ("File 2", "Song", "File 2 needs"),
    ("Size in MB of file 1", "-4", "File 1 needs"),
  )

  tab = fill_in_a_lesson()
  tab.type(field, typed)
  tab.click("Save lesson")
  expect tab.has_text(role(:alert), advice) and tab.value("File 1") == "Map"
}

test "removing a file's row keeps what was typed in the next" {
  tab = fill_in_a_lesson()
  tab.type("File 2", "Song")
  tab.type("Size in MB of file 2", "4.5")
  tab.click("Remove file 1")
  tab.click("Save lesson")
  expect tab.texts(css("article b, article small")) == ["Song", "4.5 MB · starts over after a drop"]
}

test "a lesson can be put off even if its time comes while it's being changed" {
  tab = open_school([lesson("Film", 120, at(0, "09:02"))])
  tab.click("Lessons")
  tab.click("Change Film class")
  tab.type("Day", "2027-03-05")
  wait_minutes(2)
  tab.click("Save lesson")
  expect tab.texts(css("article hgroup p")) == ["Fri, Mar 5, 09:02"]
}

test "saving a lesson doesn't forget a stick that another tab has ticked off" {
  tab = open_school([lesson("Film", 120, at(3, "09:00"))])
  tab.click("Lessons")
  tab.click("Change Film class")
  other = open_tab("/")
  other.click("Lessons")
  other.click("Got it on a stick: Film")
  tab.click("Save lesson")
  expect tab.texts(css(".badge")) == ["Here on a stick"]
}

test "saving a lesson that another tab has deleted brings its file back on its stick" {
  tab = open_school([lesson("Film", 120, at(3, "09:00"))])
  tab.click("Lessons")
  tab.click("Got it on a stick: Film")
  tab.click("Change Film class")
  other = open_tab("/")
  other.click("Lessons")
  other.click("Delete Film class")
  tab.click("Save lesson")
  expect tab.texts(css(".badge")) == ["Here on a stick"]
}

// Returns the saved diary, after one tab has renamed the lesson and another has pressed `button`.
fn rename_around(title: Str, button: Str, is_form_open: Bool) -> Diary? {
  var film = lesson("Film", 120, at(3, "09:00"))
  film.files.push(LessonFile { ..film.files[0], id: "Map", name: "Map", is_on_stick: true })
  tab = open_school([film, lesson("Song", 5, at(3, "10:00"))])
  tab.click("Lessons")
  if is_form_open { tab.click("Change Film class") }

  other = open_tab("/")
  other.click(title)
  other.click(button)
  if not is_form_open { tab.click("Change Film class") }
  tab.type("Lesson", "Rivers")
  tab.click("Save lesson")
  json.try_decode<Diary>(try tab.stored(:unsent, "diary"))
}

test "whatever another tab does outside a lesson's form, it's as if the form was opened later" {
  (title, button) = each(
    ("Lessons", "Got it on a stick: Film"),
    ("Lessons", "Still need it: Map"),
    ("Lessons", "Got it on a stick: Song"),
    ("Lessons", "Delete Song class"),
    ("Diary", "Delete the attempt of Tue, Feb 23, 08:00"),
    ("Plan", "Time it: Film"),
    ("Plan", "95%"),
  )

  in_turn = rename_around(title, button, false)
  expect in_turn is not none and rename_around(title, button, true) == in_turn
}

fn open_song() -> BrowserTab { open_on_tuesday([lesson("Song", 60, at(3, "09:00"))]) }

fn type_over_song(tab: BrowserTab, name: Str, megabytes: Str) {
  tab.click("Lessons")
  tab.click("Change Song class")
  tab.type("File 1", name)
  tab.type("Size in MB of file 1", megabytes)
}

test "a downloaded file is replaced by a new name and size together, and its attempt stays" {
  (name, megabytes, badge, sticks) = each(
    ("Film", "900", "Bring on a stick", "Film"),
    ("Film", "60", "Downloaded", ""),
    ("Song", "900", "Downloaded", ""),
  )

  tab = open_song()
  tab.click("Time it: Song")
  wait_minutes(12)
  tab.click("It finished")
  tab.click("Save attempt")
  wait_minutes(48)
  type_over_song(tab, name, megabytes)
  tab.type("Day", "2027-03-11")
  tab.click("Save lesson")
  expect tab.texts(css(".badge")) == [badge]
  tab.click("Plan")
  expect on_stick_list(tab).join("") == sticks
  tab.click("Diary")
  expect tab.texts(css("tbody td"))[..4] == ["Song", "Tue, Mar 2, 08:00", "60 MB", "12 min"]
}

test "a file that replaces one on a stick is planned" {
  tab = open_song()
  tab.click("Lessons")
  tab.click("Got it on a stick: Song")
  type_over_song(tab, "Map", "100")
  tab.click("Save lesson")
  tab.click("Plan")
  expect listed(tab) == ["Map: Today 08:00 until 08:55"]
}

test "a file stays on its stick through a new name and then a new size, and a save that's refused" {
  tab = open_song()
  tab.click("Lessons")
  tab.click("Got it on a stick: Song")
  for megabytes in ["60", "65"] {
    type_over_song(tab, "Song 1", megabytes)
    tab.click("Save lesson")
  }

  card: List<Text> = ["Song 1", "65 MB · starts over after a drop", "Here on a stick"]
  expect tab.texts(css("article :is(b, small, .badge)")) == card
  tab.click("Change Song class")
  tab.click("Remove file 1")
  tab.click("Save lesson")
  expect tab.texts(role(:alert)) == ["Add at least one file."]
  tab.click("Cancel")
  expect tab.texts(css("article :is(b, small, .badge)")) == card
}

type Past = untouched | downloaded | on_a_stick | partly_here | running | dropped_in_another_tab

// Returns what the lessons and the plan show once Song's row has been typed over, or else removed
// and added again.
fn after_changing_song(past: Past, name: Str, megabytes: Str, is_removed: Bool) -> List<Text> {
  var diary = usual_school([lesson("Song", 600, at(3, "09:00"), can_resume: true)])
  start = at(-6, "08:00")
  match past {
    :untouched => {}
    :downloaded | :dropped_in_another_tab =>
      diary.attempts.push(Attempt { ..finished(start + 1, 120, 600), file_id: "Song" })
    :on_a_stick => diary.lessons[0].files[0].is_on_stick = true
    :partly_here => diary.attempts.push(Attempt { ..broken(start + 1, 8, 40), file_id: "Song" })
    :running => {
      (from, later) = (at(0, "08:50"), span(1, "08:00", "10:00"))
      diary.timer = Timer { file_id: "Song", start: from, until: from + 90, later: [later] }
    }
  }

  tab = open_with(diary)
  type_over_song(tab, name, megabytes)
  if past == :dropped_in_another_tab {
    other = open_tab("/")
    other.click("Lessons")
    other.click("Delete Song class")
    other.close()
  }

  if is_removed {
    tab.click("Remove file 1")
    tab.click("Add another file")
    tab.type("File 1", name)
    tab.type("Size in MB of file 1", megabytes)
    tab.click("File 1 can resume after a drop")
  }

  tab.click("Save lesson")
  lessons = tab.texts(css("article li"))
  tab.click("Plan")
  plan = tab.texts(css(".running, .sitting, .sticks"))
  tab.close()
  lessons + plan
}

test "whatever a file has been through, just a new name and size together start it afresh" {
  set_time_limit(120s)
  past = Past.all[each(0..Past.all.size)]
  (name, is_new_name) = each(("Film", true), (" Song ", false))
  (megabytes, is_new_size) = each(("100", true), ("600.0", false))
  is_like_a_new_file = after_changing_song(past, name, megabytes, false)
    == after_changing_song(past, name, megabytes, true)
  expect is_like_a_new_file == (past == :untouched or (is_new_name and is_new_size))
}
