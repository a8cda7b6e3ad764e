import json
import test_tabs { BrowserTab, css, role }
import ../rules/attempts { Attempt }
import ../rules/diary { Diary, Timer }
import ../rules/samples { at, broken, lesson }
import ../visits {
  length_offered, listed, on_stick_list, open_on_tuesday, open_school, open_with, reopen_after,
  skip_to, usual_school, wait_minutes,
}

with test_tabs

fn squares_show(tab: BrowserTab, labels: [Str]) -> Bool {
  tab.click("Connection")
  labels.all(label => tab.is_visible(label))
}

test "what can't be read outlasts a choice of outcome, and stops the save until it's corrected" {
  (field, typed, corrected) = each(("Hours it ran", "1h", "1"), ("MB already there", "1 GB", "0"))
  outcome = each("Broke", "Paused", "Finished")
  skip_to(at(3, "11:00"))
  tab = open_school([])
  tab.click("Log an attempt")
  tab.type("Whole size in MB", "600")
  tab.type("Started at", "08:00")
  tab.type("Hours it ran", "1")
  tab.type("and minutes", "30")
  if outcome == "Finished" { tab.click("Broke") }
  tab.type(field, typed)
  tab.click(outcome)
  if outcome != "Finished" { tab.type("MB it had reached", "450") }
  expect tab.value(field) == typed
  tab.click("Save attempt")
  expect tab.has_text(role(:alert), "“{typed}” can’t be read")

  tab.type(field, corrected)
  tab.click("Save attempt")
  speed = if outcome == "Finished" { 400 } else { 300 }
  expect squares_show(tab, ["Thursday 08:00: {speed} MB/h", "Thursday 09:00: {speed} MB/h"])
}

fn break_course_at_900() -> BrowserTab {
  tab = open_on_tuesday([lesson("Course", 300, at(2, "08:00"), can_resume: true)])
  tab.click("Time it: Course")
  wait_minutes(50)
  tab.click("It broke")
  tab.type("Whole size in MB", "900")
  tab.type("MB it had reached", "250")
  tab
}

test "a size that's corrected in the stopwatch's form reaches the plan" {
  tab = break_course_at_900()
  said = tab.texts(css("dialog [role=status]"))
  tab.click("Save attempt")
  expect on_stick_list(tab) == ["Course"] and listed(tab).is_empty()
  expect tab.is_visible("900 MB · can resume · 250 MB already here")
  expect tab.has_text(css(".reason"), "too big")
  expect said == ["Saving will change the size of Course in its lesson, from 300 MB to 900 MB."]
}

test "a corrected size is given in full, and changes nothing if the form is canceled" {
  tab = break_course_at_900()
  tab.type("Whole size in MB", "1001")
  expect tab.has_text(css("dialog [role=status]"), "from 300 MB to 1,001 MB")
  tab.click("Cancel")
  tab.click("Lessons")
  expect tab.texts(css("article small")) == ["300 MB · can resume"]
}

test "correcting only an attempt's length leaves a size that its file has been given since" {
  tab = break_course_at_900()
  tab.click("Save attempt")
  tab.click("Lessons")
  tab.click("Change Course class")
  tab.type("Size in MB of file 1", "1000")
  tab.click("Save lesson")
  tab.click("Diary")
  tab.click("Correct the attempt of Tue, Mar 2, 08:00")
  tab.type("and minutes", "45")
  tab.click("Save attempt")
  expect tab.texts(css("tbody td"))[2..4] == ["900 MB", "45 min"]
  tab.click("Lessons")
  expect tab.texts(css("article small")) == ["1 GB · can resume · 250 MB already here"]
}

type Way = timed | logged | corrected
type Choice = course | map | no_file
type Hundreds = Int where 1 <= it <= 4
type Entry = choose(Choice) | type_size(Hundreds)

// Course is 300 MB, though its attempt has 200, and Map is 100 MB.
fn open_form_for_course(way: Way) -> BrowserTab {
  var diary =
    usual_school([lesson("Course", 300, at(3, "09:00")), lesson("Map", 100, at(3, "10:00"))])
  diary.attempts.push(Attempt {
    ..broken(at(-1, "08:00"), 5, none),
    size: 200_000,
    file_id: "Course",
  })

  diary.timer = Timer { file_id: "Course", start: at(0, "08:50"), until: at(0, "09:30") }
  tab = open_with(diary)
  match way {
    :timed => tab.click("It broke")
    :logged => {
      tab.click("Log an attempt")
      tab.type("Which file?", "Course (Course class)")
      tab.type("Started at", "08:00")
      tab.type("and minutes", "5")
    }
    :corrected => {
      tab.click("Diary")
      tab.click("Correct the attempt of Sun, Feb 28, 08:00")
    }
  }

  tab
}

test "whatever is entered, a file takes just a size that was typed for it, and the form says so first" (
  way: Way,
  entries: [Entry; 3],
) {
  set_time_limit(120s)
  tab = open_form_for_course(way)
  var chosen = Choice.course, came = tab.value("Whole size in MB").to_float()
  for entry in entries {
    match entry {
      :type_size(hundreds) => tab.type("Whole size in MB", "{hundreds * 100}")
      :choose(choice) if choice != chosen => {
        options = ["Course (Course class)", "Map (Map class)", "One that isn’t in a lesson"]
        tab.type("Which file?", options[Int(choice)])
        (chosen, came) = (choice, tab.value("Whole size in MB").to_float())
      }
      :choose(_) => {}
    }
  }

  before: List<F64?> = [300.0, 100.0]
  var expected = copy before
  shown = tab.value("Whole size in MB").to_float()
  if chosen != :no_file and shown != came { expected[Int(chosen)] = shown }
  was_said = tab.has_text(css("dialog"), "Saving will change")

  tab.click("Save attempt")
  saved = json.decode<Diary>(tab.stored(:unsent, "diary") else "")
  expect saved.lessons.map(it => some(F64(it.files[0].size / 1000))) == expected
  expect was_said == (expected != before) and not tab.is_visible("Save attempt")
}

// The power went at noon, and it's the next morning.
fn pause_film_a_day_late() -> BrowserTab {
  tuesday = open_on_tuesday([lesson("Film", 1500, at(3, "09:00"), can_resume: true)])
  tuesday.click("Try it anyway: Film")
  tab = reopen_after(tuesday, 24h)
  tab.click("We paused it")
  tab.type("MB it had reached", "800")
  tab
}

test "if the power went, yes asks for the length, so that the night gets no speed" {
  tab = pause_film_a_day_late()
  tab.click("No, nobody saw")
  expect length_offered(tab) == "4 h 0 min"
  tab.click("Yes, somebody saw")
  expect tab.value("Hours it ran") == "" and tab.value("and minutes") == ""
  expect tab.has_text(css("dialog"), "The power first went off on Tue, Mar 2 at 12:00.")
  tab.click("Save attempt")
  expect tab.has_text(css("dialog [role=alert]"), "Say how long it ran")

  tab.type("Hours it ran", "4")
  tab.click("Save attempt")
  expect squares_show(tab, ["Tuesday 10:00: 200 MB/h", "Tuesday 11:00: 200 MB/h"])
  expect tab.count(css(".square[data-shade]")) == 6
}

test "what no offers still ends when the power went if the start is corrected afterward" {
  tab = pause_film_a_day_late()
  tab.click("No, nobody saw")
  tab.type("Started at", "08:30")
  expect length_offered(tab) == "3 h 30 min"
  tab.type("Day", "2027-03-03")
  expect length_offered(tab) == "0 h 1 min"
}

test "a typed length is taken after either answer, even the one that was on offer" {
  (first, hours, then) = each(
    ("", "24", "Yes, somebody saw"),
    ("", "24", "No, nobody saw"),
    ("No, nobody saw", "4", "Yes, somebody saw"),
    ("Yes, somebody saw", "9", "No, nobody saw"),
  )

  tab = pause_film_a_day_late()
  if not first.is_empty() { tab.click(first) }
  tab.type("Hours it ran", hours)
  tab.click(then)
  tab.click("Save attempt")
  tab.click("Diary")
  expect tab.texts(css("tbody td"))[3].replace(" (nobody saw it end)", "") == "{hours} h"
}

test "if the power didn't go, yes offers all the time that it ran" {
  tab = open_on_tuesday([lesson("Film", 300, at(1, "11:00"))], our_hours: ["08:00-08:15"])
  tab.click("Try it anyway: Film")
  wait_minutes(60)
  tab.click("It finished")
  tab.click("Yes, somebody saw")
  expect length_offered(tab) == "1 h 0 min" and not tab.has_text(css("dialog"), "The power first")
}
