import test_tabs { BrowserTab, css, open_tab }
import ../rules/attempts { Attempt }
import ../rules/diary { Timer }
import ../rules/samples { at, broken, finished, lesson, span }
import ../visits { listed, on_stick_list, open_on_tuesday, open_with, usual_school, wait_minutes }

with test_tabs

fn open_song() -> BrowserTab { open_on_tuesday([lesson("Song", 60, at(3, "09:00"))]) }

fn type_over_song(tab: BrowserTab, name: Str, megabytes: Str) {
  tab.click("Lessons")
  tab.click("Change Song class")
  tab.type("File 1", name)
  tab.type("Size in MB of file 1", megabytes)
}

test "a downloaded file is replaced by a new name and size together, and its attempt stays" {
  (name, megabytes, badge, sticks) = each(
    ("Film", "900", "Bring on a stick", "Film"),
    ("Film", "60", "Downloaded", ""),
    ("Song", "900", "Downloaded", ""),
  )

  tab = open_song()
  tab.click("Time it: Song")
  wait_minutes(12)
  tab.click("It finished")
  tab.click("Save attempt")
  wait_minutes(48)
  type_over_song(tab, name, megabytes)
  tab.type("Day", "2027-03-11")
  tab.click("Save lesson")
  expect tab.texts(css(".badge")) == [badge]
  tab.click("Plan")
  expect on_stick_list(tab).join("") == sticks
  tab.click("Diary")
  expect tab.texts(css("tbody td"))[..4] == ["Song", "Tue, Mar 2, 08:00", "60 MB", "12 min"]
}

test "a file that replaces one on a stick is planned" {
  tab = open_song()
  tab.click("Lessons")
  tab.click("Got it on a stick: Song")
  type_over_song(tab, "Map", "100")
  tab.click("Save lesson")
  tab.click("Plan")
  expect listed(tab) == ["Map: Today 08:00 until 08:55"]
}

type Past = untouched | downloaded | on_a_stick | partly_here | running | dropped_in_another_tab

// Returns what the lessons and the plan show once Song's row has been typed over, or else removed
// and added again.
fn after_changing_song(past: Past, name: Str, megabytes: Str, is_removed: Bool) -> List<Text> {
  var diary = usual_school([lesson("Song", 600, at(3, "09:00"), can_resume: true)])
  start = at(-6, "08:00")
  match past {
    :untouched => {}
    :downloaded | :dropped_in_another_tab =>
      diary.attempts.push(Attempt { ..finished(start + 1, 120, 600), file_id: "Song" })
    :on_a_stick => diary.lessons[0].files[0].is_on_stick = true
    :partly_here => diary.attempts.push(Attempt { ..broken(start + 1, 8, 40), file_id: "Song" })
    :running => {
      (from, later) = (at(0, "08:50"), span(1, "08:00", "10:00"))
      diary.timer = Timer { file_id: "Song", start: from, until: from + 90, later: [later] }
    }
  }

  tab = open_with(diary)
  type_over_song(tab, name, megabytes)
  if past == :dropped_in_another_tab {
    other = open_tab("/")
    other.click("Lessons")
    other.click("Delete Song class")
    other.close()
  }

  if is_removed {
    tab.click("Remove file 1")
    tab.click("Add another file")
    tab.type("File 1", name)
    tab.type("Size in MB of file 1", megabytes)
    tab.click("File 1 can resume after a drop")
  }

  tab.click("Save lesson")
  lessons = tab.texts(css("article li"))
  tab.click("Plan")
  plan = tab.texts(css(".running, .sitting, .sticks"))
  tab.close()
  lessons + plan
}

test "whatever a file has been through, just a new name and size together start it afresh" {
  set_time_limit(120s)
  past = Past.all[each(0..Past.all.size)]
  (name, is_new_name) = each(("Film", true), (" Song ", false))
  (megabytes, is_new_size) = each(("100", true), ("600.0", false))
  is_like_a_new_file = after_changing_song(past, name, megabytes, false)
    == after_changing_song(past, name, megabytes, true)
  expect is_like_a_new_file == (past == :untouched or (is_new_name and is_new_size))
}
