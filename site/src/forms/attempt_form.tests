import json
import test_tabs { BrowserTab, css, role }
import ../rules/attempts { Attempt }
import ../rules/diary { Diary, Timer }
import ../rules/samples { at, broken, lesson }
import ../visits {
  fill_in_attempt_at, listed, on_stick_list, open_on_tuesday, open_school, open_with, skip_to,
  squares_show, time_course, usual_school, wait_minutes,
}

with test_tabs

// 90 MB of 100, in an hour and a half last Friday.
fn fill_in_a_break() -> BrowserTab {
  tab = open_with(Diary {})
  tab.click("Diary")
  tab.click("Log an attempt")
  tab.type("Name (optional)", " Atlas ")
  tab.type("Whole size in MB", "100")
  tab.type("Day", "2027-02-26")
  tab.type("Started at", "14:00")
  tab.type("Hours it ran", "1")
  tab.type("and minutes", "30")
  tab.click("Broke")
  tab.type("MB it had reached", "90")
  tab
}

test "a broken attempt is saved, listed and learned from" {
  tab = fill_in_a_break()
  tab.click("Save attempt")
  tab.reload()
  tab.click("Diary")
  expect tab.texts(css("tbody td"))[..6]
    == ["Atlas", "Fri, Feb 26, 14:00", "100 MB", "1 h 30 min", "60 MB/h", "Broke at 90%"]
  tab.click("Connection")
  expect tab.is_visible("Friday 15:00: 60 MB/h")
}

test "an attempt can be marked as one whose end nobody saw, and unmarked again" {
  mark = "Nobody saw it end, so its length is a guess"
  tab = fill_in_a_break()
  tab.click(mark)
  tab.click("Save attempt")
  tab.reload()
  tab.click("Diary")
  expect tab.texts(css("tbody td"))[3..6] == ["1 h 30 min (nobody saw it end)", "?", "Broke at 90%"]
  tab.click("Connection")
  expect tab.count(css(".square[data-shade]")) == 0
  tab.click("Drops")
  expect tab.count(css(".square[data-shade]")) == 1 and tab.is_visible("Friday 15:00: 95%")

  tab.click("Diary")
  tab.click("Correct the attempt of Fri, Feb 26, 14:00")
  expect tab.is_checked(mark)
  tab.click(mark)
  tab.click("Save attempt")
  expect tab.texts(css("tbody td"))[3..5] == ["1 h 30 min", "60 MB/h"]
}

test "with the storage full, an attempt isn't said to be in the diary until it is" {
  tab = fill_in_a_break()
  tab.set_storage_full(true)
  tab.click("Save attempt")
  expect tab.is_visible("Your changes couldn't be saved on this device.")
  expect not tab.screen().contains("It’s in the diary.")

  tab.set_storage_full(false)
  tab.click("Correct the attempt of Fri, Feb 26, 14:00")
  tab.click("Save attempt")
  expect tab.screen().contains("It’s in the diary.")
  tab.reload()
  tab.click("Diary")
  expect tab.texts(css("tbody td"))[0] == "Atlas"
}

test "a mistake in an attempt's form is explained, and nothing is saved" {
  (field, typed, advice) = each(
    ("Whole size in MB", "0", "Give the file’s size"),
    ("Day", "1927-02-26", "Give the day"),
    ("Day", "2027-03-01", "in the future"),
    ("Hours it ran", "72", "to three days"),
    ("MB already there", "100", "less than the whole size"),
    ("MB already there", "95", "What it reached"),
    ("MB it had reached", "100.5", "What it reached"),
  )

  tab = fill_in_a_break()
  tab.type(field, typed)
  tab.click("Save attempt")
  expect tab.has_text(role(:alert), advice)
  tab.click("Cancel")
  expect tab.texts(css(".stats dd")) == ["0", "0", "0", "0 min"]
}

test "the date field itself holds back a half-typed year" {
  tab = fill_in_a_break()
  tab.type("Day", "0202-02-26")
  tab.click("Save attempt")
  expect tab.count(css("input[type=date]:invalid")) == 1 and tab.is_visible("Save attempt")
}

test "what can't be read outlasts a choice of outcome, and stops the save until it's corrected" {
  (field, typed, corrected) = each(("Hours it ran", "1h", "1"), ("MB already there", "1 GB", "0"))
  outcome = each("Broke", "Paused", "Finished")
  skip_to(at(3, "11:00"))
  tab = open_school([])
  tab.click("Log an attempt")
  tab.type("Whole size in MB", "600")
  tab.type("Started at", "08:00")
  tab.type("Hours it ran", "1")
  tab.type("and minutes", "30")
  if outcome == "Finished" { tab.click("Broke") }
  tab.type(field, typed)
  tab.click(outcome)
  if outcome != "Finished" { tab.type("MB it had reached", "450") }
  expect tab.value(field) == typed
  tab.click("Save attempt")
  expect tab.has_text(role(:alert), "“{typed}” can’t be read")

  tab.type(field, corrected)
  tab.click("Save attempt")
  speed = if outcome == "Finished" { 400 } else { 300 }
  expect squares_show(tab, ["Thursday 08:00: {speed} MB/h", "Thursday 09:00: {speed} MB/h"])
}

test "an attempt may end five minutes from now, and what it had reached only counts while it shows" {
  tab = open_on_tuesday([])
  tab.click("Log an attempt")
  tab.type("Whole size in MB", "10")
  tab.type("Started at", "07:55")
  tab.type("and minutes", "11")
  tab.click("Save attempt")
  expect tab.has_text(role(:alert), "That would end in the future.")

  tab.type("and minutes", "10")
  tab.click("Broke")
  tab.type("MB it had reached", "lots")
  tab.click("Save attempt")
  expect tab.has_text(role(:alert), "“lots” can’t be read")

  tab.click("Finished")
  tab.click("Save attempt")
  tab.click("Diary")
  expect tab.texts(css("tbody td"))[1..6]
    == ["Tue, Mar 2, 07:55", "10 MB", "10 min", "60 MB/h", "Finished"]
}

fn break_course_at_900() -> BrowserTab {
  tab = open_on_tuesday([lesson("Course", 300, at(2, "08:00"), can_resume: true)])
  tab.click("Time it: Course")
  wait_minutes(50)
  tab.click("It broke")
  tab.type("Whole size in MB", "900")
  tab.type("MB it had reached", "250")
  tab
}

test "a size that's corrected in the stopwatch's form reaches the plan" {
  tab = break_course_at_900()
  said = tab.texts(css("dialog [role=status]"))
  tab.click("Save attempt")
  expect on_stick_list(tab) == ["Course"] and listed(tab).is_empty()
  expect tab.is_visible("900 MB · can resume · 250 MB already here")
  expect tab.has_text(css(".reason"), "too big")
  expect said == ["Saving will change the size of Course in its lesson, from 300 MB to 900 MB."]
}

test "a corrected size is given in full, and changes nothing if the form is canceled" {
  tab = break_course_at_900()
  tab.type("Whole size in MB", "1001")
  expect tab.has_text(css("dialog [role=status]"), "from 300 MB to 1,001 MB")
  tab.click("Cancel")
  tab.click("Lessons")
  expect tab.texts(css("article small")) == ["300 MB · can resume"]
}

test "correcting only an attempt's length leaves a size that its file has been given since" {
  tab = break_course_at_900()
  tab.click("Save attempt")
  tab.click("Lessons")
  tab.click("Change Course class")
  tab.type("Size in MB of file 1", "1000")
  tab.click("Save lesson")
  tab.click("Diary")
  tab.click("Correct the attempt of Tue, Mar 2, 08:00")
  tab.type("and minutes", "45")
  tab.click("Save attempt")
  expect tab.texts(css("tbody td"))[2..4] == ["900 MB", "45 min"]
  tab.click("Lessons")
  expect tab.texts(css("article small")) == ["1 GB · can resume · 250 MB already here"]
}

test "deleting an attempt takes away its progress, and leaves the size that it corrected" {
  tab = open_on_tuesday([lesson("Course", 300, at(3, "09:00"), can_resume: true)])
  fill_in_attempt_at(tab, "Course", 10)
  tab.type("Day", "2027-03-01")
  tab.type("Whole size in MB", "900")
  tab.click("Broke")
  tab.type("MB it had reached", "40")
  tab.click("Save attempt")
  tab.click("Diary")
  tab.click("Delete the attempt of Mon, Mar 1, 08:00")
  tab.click("Lessons")
  expect tab.texts(css("article small")) == ["900 MB · can resume"]
  tab.click("Undo")
  expect tab.texts(css("article small")) == ["900 MB · can resume · 40 MB already here"]
}

type Way = timed | logged | corrected
type Choice = course | map | no_file
type Hundreds = Int where 1 <= it <= 4
type Entry = choose(Choice) | type_size(Hundreds)

// Course is 300 MB, though its attempt has 200, and Map is 100 MB.
fn open_form_for_course(way: Way) -> BrowserTab {
  var diary =
    usual_school([lesson("Course", 300, at(3, "09:00")), lesson("Map", 100, at(3, "10:00"))])
  diary.attempts.push(Attempt {
    ..broken(at(-1, "08:00"), 5, none),
    size: 200_000,
    file_id: "Course",
  })

  diary.timer = Timer { file_id: "Course", start: at(0, "08:50"), until: at(0, "09:30") }
  tab = open_with(diary)
  match way {
    :timed => tab.click("It broke")
    :logged => fill_in_attempt_at(tab, "Course", 5)
    :corrected => {
      tab.click("Diary")
      tab.click("Correct the attempt of Sun, Feb 28, 08:00")
    }
  }

  tab
}

test "whatever is entered, a file takes just a size that was typed for it, and the form says so first" (
  way: Way,
  entries: [Entry; 3],
) {
  set_time_limit(120s)
  tab = open_form_for_course(way)
  var chosen = Choice.course, came = tab.value("Whole size in MB").to_float()
  for entry in entries {
    match entry {
      :type_size(hundreds) => tab.type("Whole size in MB", "{hundreds * 100}")
      :choose(choice) if choice != chosen => {
        options = ["Course (Course class)", "Map (Map class)", "One that isn’t in a lesson"]
        tab.type("Which file?", options[Int(choice)])
        (chosen, came) = (choice, tab.value("Whole size in MB").to_float())
      }
      :choose(_) => {}
    }
  }

  before: List<F64?> = [300.0, 100.0]
  var expected = copy before
  shown = tab.value("Whole size in MB").to_float()
  if chosen != :no_file and shown != came { expected[Int(chosen)] = shown }
  was_said = tab.has_text(css("dialog"), "Saving will change")

  tab.click("Save attempt")
  saved = json.decode<Diary>(tab.stored(:unsent, "diary") else "")
  expect saved.lessons.map(it => some(F64(it.files[0].size / 1000))) == expected
  expect was_said == (expected != before) and not tab.is_visible("Save attempt")
}

test "a download can be matched with its lesson's file afterward" {
  tab = open_school([lesson("Map", 12, at(3, "09:00"))])
  tab.click("Time a download")
  tab.click("It finished")
  tab.type("Which file?", "Map (Map class)")
  expect tab.value("Whole size in MB").to_float() == 12.0
  tab.click("Save attempt")
  tab.click("Lessons")
  expect tab.texts(css(".badge")) == ["Downloaded"]
}

test "an old attempt that's matched with its file doesn't take a later one's progress" {
  later = Attempt { ..broken(at(-6, "08:00"), 60, 300), file_id: "Course" }
  lessons = [lesson("Course", 1000, at(3, "09:00"), can_resume: true)]
  tab = open_with(Diary { attempts: [broken(at(-7, "08:00"), 60, 360), later], lessons })
  tab.click("Diary")
  tab.click("Correct the attempt of Mon, Feb 22, 08:00")
  tab.type("Which file?", "Course (Course class)")
  tab.click("Save attempt")
  tab.click("Connection")
  expect tab.is_visible("Monday 08:00: 360 MB/h")
}

// The pause left 480 MB that nobody wrote down, so the last 25 minutes didn't carry all 600.
test "resuming from where nobody saw teaches no speed, until someone says where that was" {
  tab = time_course()
  wait_minutes(120)
  tab.click("We paused it")
  tab.click("Save attempt")
  tab.click("Time a download")
  wait_minutes(25)
  tab.click("It finished")
  tab.type("Which file?", "Course (Course class)")
  tab.click("Save attempt")
  tab.click("Connection")
  expect tab.is_visible("Tuesday 10:00: Unknown")

  tab.reload()
  tab.click("Diary")
  tab.click("Correct the attempt of Tue, Mar 2, 10:00")
  expect tab.is_checked("It was resumed, and nobody saw from where")
  tab.type("MB already there", "475")
  tab.click("Save attempt")
  tab.click("Connection")
  expect tab.is_visible("Tuesday 10:00: 300 MB/h")
}
