import clock { FakeClock }
import test_tabs { css, open_tab, role }
import time
import ./rules/attempts { Attempt }
import ./rules/diary { Timer }
import ./rules/lessons { Lesson }
import ./rules/power { Power }
import ./rules/samples { at, finished, lesson, span }
import ./visits {
  listed, on_stick_list, open_school, open_with, skip_to, wait_minutes, weekday_mornings,
}

with test_tabs

test "a school's own diary has none of the example's evidence" {
  tab = open_tab("/")
  tab.click("Connection")
  expect tab.count(css(".square[data-shade]")) > 20
  tab.click("Start our own diary")
  tab.reload()
  tab.click("Connection")
  expect not tab.is_visible("Start our own diary")
  expect tab.is_visible("Learned from 0 attempts, finished or not.")
}

test "the worked example in README.md runs as shown, on any day of the week" {
  today = each(0..7)
  skip_to(at(today, each("09:00", "23:50")))
  tab = open_tab("/")
  tab.click("Start our own diary")

  for button in ["Hours", "Sat", "Sun"] { tab.click(button) }
  tab.type("On at", "08:00")
  tab.type("Off at", "12:00")
  tab.click("Add these hours")

  tab.click("Log an attempt")
  tab.type("Whole size in MB", "600")
  tab.type("Day", "{date_of(at(today - 1, "00:00"))}")
  tab.type("Started at", "08:00")
  tab.type("Hours it ran", "2")
  tab.click("Save attempt")
  tab.click("Connection")
  expect tab.texts(css(".square[data-shade]")) == ["300", "300"]

  tab.click("Lessons")
  tab.click("Add a lesson")
  tab.type("Lesson", "Rivers")
  tab.type("Day", "{date_of(at(today + 7, "00:00"))}")
  tab.type("Starts at", "09:00")
  tab.type("File 1", "Map")
  tab.type("Size in MB of file 1", "60")
  tab.click("Add another file")
  tab.type("File 2", "Film")
  tab.type("Size in MB of file 2", "900")
  tab.click("Save lesson")

  tab.click("Plan")
  expect tab.texts(css(".summary")) == ["1 file to download, and 1 to bring on a memory stick."]
  days = ["Sun", "Mon", "Tue", "Wed", "Thu", "Fri", "Sat"]
  expect listed(tab) == ["Map: {days[today]}, Mar {7 + today} 08:00 until 08:35"]
  expect tab.texts(css(".instruction")) == ["Should be here by 08:15 if nothing breaks."]
  expect tab.texts(css("figcaption > *")) == ["99% in time", "room for 1 retry"]
  expect on_stick_list(tab) == ["Film"]
  expect tab.texts(css(".reason"))
    == ["It has to come in one go, and no sitting before the lesson is long enough."]
}

test "a saved diary that can't be read is owned up to" {
  tab = open_tab("/")
  tab.store(:unsent, "diary", `{"attempts": 7}`)
  expect tab.has_text(css(".alert"), "couldn’t be read")
}

test "a saved diary that repeats a file isn't planned from" {
  film = lesson("Film", 60, at(3, "09:00"))
  tab = open_school([film, Lesson { ..film, id: "another" }])
  expect not listed(tab).any(it => it.starts_with("Film"))
  expect tab.has_text(css(".alert"), "couldn’t be read")
}

// In these three minutes a lesson starts, a cut ends, and the stopwatch's held time runs out.
test "no form loses what's been typed as time passes" {
  (title, opener, field, typed) = each(
    ("Plan", "Log an attempt", "Whole size in MB", "77"),
    ("Plan", "It broke", "MB it had reached", "77"),
    ("Diary", "Correct the attempt of Mon, Feb 22, 08:00", "Name (optional)", "Atlas"),
    ("Lessons", "Add a lesson", "Lesson", "Rivers"),
    ("Lessons", "Change Film class", "Lesson", "Rivers"),
    ("Hours", "Sat", "On at", "07:00"),
    ("Hours", "Sat", "Cut at", "07:00"),
    ("Hours", "There on Sat", "There from", "07:00"),
    ("Hours", "There on Sat", "Away at", "07:00"),
  )

  tab = open_with(Diary {
    attempts: [finished(at(-7, "08:00"), 120, 600)],
    lessons: [lesson("Film", 120, at(0, "09:02"))],
    power: Power { ..weekday_mornings(), cuts: [span(0, "09:01", "09:02")] },
    timer: Timer { file_id: "Film", start: at(0, "08:30"), until: at(0, "09:01") },
  })

  tab.click(title)
  tab.click(opener)
  tab.type(field, typed)
  wait_minutes(3)
  expect tab.value(field) == typed
}

test "on paper, any screen that speaks of today or tomorrow gives today's date" {
  tab = open_school([lesson("Film", 120, at(3, "09:00"))])
  tab.click(each("Plan", "Lessons", "Connection", "Diary", "Hours"))
  tab.set_printing(true)
  paper = tab.screen()
  expect paper.contains("Mon, Mar 1") or not (paper.contains("Today") or paper.contains("Tomorrow"))
}

fn set_to(when: Str) -> FakeClock {
  FakeClock { ms: (time.parse("{when}:00Z") else panic("not a time")).ms() }
}

test "with the clock at 1970, every screen says to check it, on paper too"
    with Clock = set_to("1970-01-01T00:00") {
  tab = open_school([lesson("Film", 120, at(3, "09:00"))])
  tab.click(each("Plan", "Lessons", "Connection", "Diary", "Hours"))
  if each(false, true) { tab.set_printing(true) }
  expect tab.has_text(role(:alert), "Check this computer’s clock.")
  expect tab.has_text(role(:alert), "February 24, 2027")
}

test "the alert about the clock goes once that's within an hour of the latest attempt"
    with Clock = set_to("2027-02-24T06:59") {
  tab = open_school([])
  expect tab.has_text(role(:alert), "February 24, 2027")
  wait_minutes(1)
  expect not tab.has_text(css("main"), "February 24, 2027")
}

// The clock says 09:00 on Monday, March 1, and the attempts are in no order.
test "there's an alert just if an attempt starts over an hour from now, and it dates the latest" {
  (start, date) = each(
    (at(0, "08:00"), ""),
    (at(0, "10:00"), ""),
    (at(0, "10:01"), "March 1, 2027"),
    (at(366, "08:00"), "March 1, 2028"),
  )

  var attempts: List<Attempt> = [finished(start - 1440, 30, 90), finished(start - 9000, 30, 90)]
  attempts.insert(each(0..3), finished(start, 120, 90))
  alerts = open_with(Diary { attempts }).texts(role(:alert))
  expect if date.is_empty() {
    alerts.is_empty()
  } else {
    alerts is [alert] and alert.contains(date)
  }
}
