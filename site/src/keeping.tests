import test_tabs { BrowserTab, css, open_tab }
import ./rules/diary { Timer }
import ./rules/lessons { Lesson }
import ./rules/samples { at, lesson, made_up_school }
import ./visits {
  add_one_off, add_our_hours, listed, on_stick_list, open_on_tuesday, open_school, open_with,
}

with test_tabs

fn choose(tab: BrowserTab, contents: [u8]) {
  tab.add_file("copy.json", "application/json", contents)
  tab.type(css("input[type=file]"), "copy.json")
}

test "a saved copy brings back a diary that was erased" {
  tab = open_school([lesson("Film", 120, at(3, "09:00"))])
  tab.click("Save a copy")
  tab.click("Erase the diary")
  tab.click("Cancel")
  expect tab.is_visible("until 09:05")
  tab.click("Erase the diary")
  tab.click("Erase it all")
  expect not tab.is_visible("until 09:05")

  choose(tab, tab.downloads()[0].body)
  expect tab.is_visible("The copy has 20 attempts and 1 lesson.")
  tab.click("Replace")
  expect tab.is_visible("until 09:05")
}

test "the plan keeps to our hours and absences, which outlast a reload and come back with a copy" {
  tab = open_on_tuesday([lesson("Song", 100, at(3, "09:00"))])
  expect listed(tab) == ["Song: Today 08:00 until 08:55"]
  add_our_hours(tab, "09:00", "12:00")
  expect listed(tab) == ["Song: Today 09:00 until 09:55"]
  tab.reload()
  expect listed(tab) == ["Song: Today 09:00 until 09:55"]

  tab.click("Save a copy")
  tab.click("Erase the diary")
  tab.click("Erase it all")
  choose(tab, tab.downloads()[0].body)
  tab.click("Replace")
  expect listed(tab) == ["Song: Today 09:00 until 09:55"]

  add_one_off(tab, :absence, "2027-03-02", "00:00", "00:00", back_on: "2027-03-03")
  expect listed(tab) == ["Song: Tomorrow 09:00 until 09:55"]
  tab.click("Hours")
  tab.click("Remove our hours 09:00–12:00 · Mon, Tue, Wed, Thu, Fri")
  tab.click("Plan")
  expect listed(tab) == ["Song: Tomorrow 08:00 until 08:55"]
}

// Opens the tab's diary again with this stopwatch, from a copy or from the storage.
fn reopen_with(tab: BrowserTab, timer: Str) {
  diary = (tab.stored(:unsent, "diary") else "").replace(`"caution"`, timer + `,"caution"`)
  if each(false, true) {
    choose(tab, `{"school_download_diary":` + diary + "}")
    tab.click("Replace")
  } else {
    tab.store(:unsent, "diary", diary)
    tab.reload()
  }
}

test "a diary or a copy whose stopwatch has no record of later sittings still opens" {
  tab = open_on_tuesday([lesson("A", 60, at(1, "11:00")), lesson("B", 60, at(1, "11:30"))])
  timer = `"timer":{"file_id":"A","start":14285280,"until":14285315}`
  reopen_with(tab, timer)
  expect tab.is_visible("The plan keeps the line free until 08:35.")
  expect listed(tab) == ["B: Today 08:35 until 09:10"]
  expect tab.attribute(css(".held"), "aria-label") == "A, 08:00–08:35"
}

test "a diary or a copy whose stopwatch doesn't say if it's a last try still opens, unflagged" {
  tab = open_on_tuesday([lesson("Course", 600, at(3, "09:00"), can_resume: true)])
  held = `"timer":{"file_id":"Course","start":14285280,"until":14285400,"should_pause":true,`
  reopen_with(tab, held + `"later":[{"from":14286720,"to":14286760}]}`)
  expect tab.is_visible("Pause it at 10:00, and resume at its next sitting.")
  expect listed(tab) == ["Course: Tomorrow 08:00 until 08:40"] and on_stick_list(tab).is_empty()
}

// The attempt is 600 MB on Tuesday, February 23, from 08:00 until 10:00.
test "a diary or a copy from before our hours has somebody always there, and every end seen" {
  attempt = `{"id":"a","name":"","start":14275200,"minutes":120,"size":600000,"outcome":"finished"}`
  file = `{"id":"Map","name":"Map","size":20000,"can_resume":false}`
  diary = `{"attempts":[`
    + attempt
    + `],"lessons":[{"id":"l","title":"Maps","start":14288220,`
    + `"files":[`
    + file
    + `]}],"power":{"periods":[{"days":[1],"from":480,"to":720}],"cuts":[]}}`

  tab = open_tab("/")
  if each(false, true) {
    choose(tab, `{"school_download_diary":` + diary + "}")
    tab.click("Replace")
  } else {
    tab.store(:unsent, "diary", diary)
  }

  expect listed(tab) == ["Map: Tomorrow 08:00 until 08:15"] and tab.count(css(".nobody")) == 0
  expect tab.texts(css(".instruction")) == ["Should be here by 08:05 if nothing breaks."]
}

test "the browser's storage is refused whenever a copy of it would be" {
  var diary = made_up_school(1)
  flaw = each(0..9)
  match flaw {
    0 => diary.attempts.push(copy diary.attempts[0])
    1 => diary.lessons.push(Lesson { ..diary.lessons[0], files: [] })
    2 => diary.lessons.push(Lesson { ..diary.lessons[0], id: "another" })
    3 => diary.power.periods.push(copy diary.power.periods[0])
    4 => diary.power.cuts.push(diary.power.cuts[0])
    5 => diary.timer = Timer { file_id: none, start: at(0, "08:00"), until: at(3, "08:01") }
    6 => diary.presence.periods = List.filled(2, diary.power.periods[0])
    7 => diary.presence.absences = List.filled(2, diary.power.cuts[0])
    else => {}
  }

  is_sound = flaw == 8
  expect (read_backup(write_backup(diary)) is not none) == is_sound
  expect open_with(diary).has_text(css("main"), "couldn’t be read") == not is_sound
}

test "a file that isn't a sound diary changes nothing" {
  film = lesson("Film", 120, at(3, "09:00"))
  tab = open_school([film])
  repeated = write_backup(Diary { lessons: [film, film] })
  negative = write_backup(Diary { lessons: [film] }).replace("120000", "-1")
  same_file = write_backup(Diary { lessons: [film, Lesson { ..film, id: "another" }] })
  timer = Timer { file_id: none, start: at(0, "08:00"), until: at(100_000, "08:00") }
  texts: List<Text> = ["", `{}`, repeated, negative, same_file, write_backup(Diary { timer })]
  choose(tab, texts[each(0..6)])
  expect tab.has_text(css(".toast"), "Nothing was changed.") and tab.is_visible("until 09:05")
}

// Each of these changes an entry, and is answered by a toast.
fn change_an_entry(tab: BrowserTab) {
  steps: List<List<Text>> = [
    ["It finished", "Save attempt"],
    ["It broke", "Save attempt"],
    ["Diary", "Correct the attempt of Tue, Feb 23, 08:00", "Paused", "Save attempt"],
    ["Diary", "Delete the attempt of Tue, Feb 23, 08:00"],
    ["Lessons", "Delete Film class"],
    ["Hours", "Remove 08:00–12:00 · Mon, Tue, Wed, Thu, Fri"],
  ]

  for button in steps[each(0..steps.size)] { tab.click(button) }
}

test "whatever changes an entry says that it's done just if that was stored, and else that it wasn't" {
  tab = open_school([lesson("Film", 120, at(3, "09:00"))])
  tab.click("Time it: Film")
  before = tab.stored(:unsent, "diary")
  tab.set_storage_full(each(false, true))
  change_an_entry(tab)

  is_stored = tab.stored(:unsent, "diary") != before
  [toast] = tab.texts(css(".toast")) else panic("there should be one toast")
  expect ["in the diary", "deleted", "Removed"].any(word => toast.contains(word)) == is_stored
  expect toast.contains("couldn’t be saved") == not is_stored
}

test "an attempt that's logged in the example isn't said to be in the diary" {
  tab = open_tab("/")
  tab.click("Time a download")
  tab.click("It finished")
  tab.type("Whole size in MB", "5")
  tab.click("Save attempt")
  expect tab.has_text(css(".toast"), "Nothing you change here is saved.")
  expect not tab.has_text(css(".toast"), "in the diary")
}

test "a copy has the attempt that the storage had no room for" {
  tab = open_school([lesson("Film", 120, at(3, "09:00"))])
  tab.click("Time it: Film")
  tab.set_storage_full(true)
  tab.click("It broke")
  tab.click("Save attempt")
  tab.click("Save a copy")
  expect read_backup(tab.downloads()[0].body.utf8_lossy())?.attempts.size == 21
}
