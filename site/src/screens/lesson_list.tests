import json
import test_tabs { BrowserTab, css, open_tab, role, wait }
import ../rules/diary { Diary }
import ../rules/samples { at, lesson, span, steady_weeks }
import ../visits { open_school, open_with, wait_minutes, weekday_mornings }

with test_tabs

fn fill_in_a_lesson() -> BrowserTab {
  tab = open_with(Diary {
    attempts: steady_weeks(span(1, "08:00", "10:00"), 5),
    power: weekday_mornings(),
  })

  tab.click("Lessons")
  tab.click("Add a lesson")
  tab.type("Lesson", "Rivers")
  tab.type("Day", "2027-03-04")
  tab.type("Starts at", "10:00")
  tab.type("File 1", "Map")
  tab.type("Size in MB of file 1", "300")
  tab.click("Add another file")
  tab
}

test "a file moves from the stick to the plan once it's known to resume" {
  tab = fill_in_a_lesson()
  tab.click("Save lesson")
  expect tab.texts(css("article small, article .badge"))
    == ["300 MB · starts over after a drop", "Bring on a stick"]
  tab.click("Change Rivers")
  tab.click("File 1 can resume after a drop")
  tab.click("Save lesson")
  expect tab.texts(css("article small, article .badge"))
    == ["300 MB · can resume", "Start Tue, Mar 2, 08:00"]
  tab.click("Got it on a stick: Map")
  expect tab.texts(css(".badge")) == ["Here on a stick"]
  tab.click("Still need it: Map")
  tab.click("Delete Rivers")
  expect tab.is_visible("No lessons are coming up.")
  tab.click("Undo")
  expect tab.texts(css(".badge")) == ["Start Tue, Mar 2, 08:00"]
}

test "a lesson that's half filled in is explained, and stays in its form" {
  (field, typed, advice) = each(
    ("Lesson", " ", "Give the lesson a name."),
    ("Day", "2027-02-28", "already passed"),
    ("File 2", "Song", "File 2 needs"),
    ("Size in MB of file 1", "-4", "File 1 needs"),
  )

  tab = fill_in_a_lesson()
  tab.type(field, typed)
  tab.click("Save lesson")
  expect tab.has_text(role(:alert), advice) and tab.value("File 1") == "Map"
}

test "removing a file's row keeps what was typed in the next" {
  tab = fill_in_a_lesson()
  tab.type("File 2", "Song")
  tab.type("Size in MB of file 2", "4.5")
  tab.click("Remove file 1")
  tab.click("Save lesson")
  expect tab.texts(css("article b, article small")) == ["Song", "4.5 MB · starts over after a drop"]
}

test "a lesson joins the past ones when its time comes" {
  tab = fill_in_a_lesson()
  tab.type("Day", "2027-03-01")
  tab.click("Save lesson")
  wait(61m)
  tab.click("1 past lesson")
  expect tab.texts(css(".badge")) == ["Never arrived"]
}

test "a lesson can be put off even if its time comes while it's being changed" {
  tab = open_school([lesson("Film", 120, at(0, "09:02"))])
  tab.click("Lessons")
  tab.click("Change Film class")
  tab.type("Day", "2027-03-05")
  wait_minutes(2)
  tab.click("Save lesson")
  expect tab.texts(css("article hgroup p")) == ["Fri, Mar 5, 09:02"]
}

test "saving a lesson doesn't forget a stick that another tab has ticked off" {
  tab = open_school([lesson("Film", 120, at(3, "09:00"))])
  tab.click("Lessons")
  tab.click("Change Film class")
  other = open_tab("/")
  other.click("Lessons")
  other.click("Got it on a stick: Film")
  tab.click("Save lesson")
  expect tab.texts(css(".badge")) == ["Here on a stick"]
}

// Returns the saved diary, after one tab has renamed the lesson and another has pressed `button`.
fn rename_around(title: Str, button: Str, is_form_open: Bool) -> Diary? {
  var film = lesson("Film", 120, at(3, "09:00"))
  film.files.push(LessonFile { ..film.files[0], id: "Map", name: "Map", is_on_stick: true })
  tab = open_school([film, lesson("Song", 5, at(3, "10:00"))])
  tab.click("Lessons")
  if is_form_open { tab.click("Change Film class") }

  other = open_tab("/")
  other.click(title)
  other.click(button)
  if not is_form_open { tab.click("Change Film class") }
  tab.type("Lesson", "Rivers")
  tab.click("Save lesson")
  json.try_decode<Diary>(try tab.stored(:unsent, "diary"))
}

test "whatever another tab does outside a lesson's form, it's as if the form was opened later" {
  (title, button) = each(
    ("Lessons", "Got it on a stick: Film"),
    ("Lessons", "Still need it: Map"),
    ("Lessons", "Got it on a stick: Song"),
    ("Lessons", "Delete Song class"),
    ("Diary", "Delete the attempt of Tue, Feb 23, 08:00"),
    ("Plan", "Time it: Film"),
    ("Plan", "95%"),
  )

  in_turn = rename_around(title, button, false)
  expect in_turn is not none and rename_around(title, button, true) == in_turn
}
