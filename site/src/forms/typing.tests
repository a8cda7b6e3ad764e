// What every form owes to whoever is typing in it.
import test_tabs { BrowserTab, css }
import ../rules/diary { Timer }
import ../rules/samples { at, lesson }
import ../visits { open_with, usual_school }

with test_tabs

// `fields` has a good entry for each number, date and time. None of the `presses`, each of which is
// a button or several in turn, is meant to change them.
data Form {
  within: Text,
  opened_by: List<Text>,
  fields: List<(Text, Text)>,
  presses: List<List<Text>>,
  save: Text,
}

fn forms() -> List<Form> {
  attempt = Form {
    within: "dialog",
    opened_by: ["It broke", "No, nobody saw"],
    fields: [
      ("Whole size in MB", "600"),
      ("MB already there", "10"),
      ("Day", "2027-02-26"),
      ("Started at", "08:00"),
      ("Hours it ran", "2"),
      ("and minutes", "30"),
      ("MB it had reached", "450"),
    ],
    presses: [
      ["Paused"],
      ["Finished", "Broke"],
      ["Yes, somebody saw"],
      ["No, nobody saw"],
      ["It was resumed, and nobody saw from where"],
    ],
    save: "Save attempt",
  }

  a_lesson = Form {
    within: "dialog",
    opened_by: ["Lessons", "Change Film class", "Add another file", "Remove file 2"],
    fields: [("Day", "2027-03-05"), ("Starts at", "10:00"), ("Size in MB of file 1", "70")],
    presses: [["File 1 can resume after a drop"], ["Add another file", "Remove file 2"]],
    save: "Save lesson",
  }

  [
    attempt,
    a_lesson,
    hours_form(".periods", ["On at", "Off at"], "Add these hours"),
    hours_form(".our-hours", ["There from", "There until"], "Add our hours"),
    hours_form(".cuts", ["Cut at", "Back at", "Cut on", "Back on"], "Add this cut"),
    hours_form(
      ".absences",
      ["Away at", "Returning at", "Away on", "Returning on"],
      "Add this absence",
    ),
  ]
}

fn hours_form(within: Text, labels: List<Text>, save: Text) -> Form {
  entries: List<Text> = ["13:00", "14:00", "2027-03-04", "2027-03-05"]
  Form {
    within,
    opened_by: ["Hours"],
    fields: List.filled_by(labels.size, i => (labels[i], entries[i])),
    presses: [["Sat"], ["There on Sat"], ["Time a download", "Discard"]],
    save,
  }
}

// The stopwatch has run since Friday, so its form asks who saw the end.
fn fill_in(form: Form) -> BrowserTab {
  var diary = usual_school([lesson("Film", 60, at(3, "09:00"))])
  if form.save == "Save attempt" {
    diary.timer = Timer { file_id: "Film", start: at(-3, "08:00"), until: at(-3, "09:00") }
  }

  tab = open_with(diary)
  for button in form.opened_by { tab.click(button) }
  for (label, entry) in form.fields { tab.type(label, entry) }
  tab
}

fn shown(tab: BrowserTab, form: Form) -> List<Text> { form.fields.map(it => tab.value(it.0)) }

fn is_saved(tab: BrowserTab, form: Form) -> Bool {
  before = tab.stored(:unsent, "diary")
  tab.click(form.save)
  tab.stored(:unsent, "diary") != before
}

test "in every form, each entry outlasts each button, and one that can't be read stops the save" {
  set_time_limit(120s)
  form = forms()[each(0..6)]
  tab = fill_in(form)
  kinds = "[inputmode], [type=date], [type=time]"
  expect tab.count(css("{form.within} :is({kinds})")) == form.fields.size

  for (label, entry) in form.fields {
    match tab.attribute(label, "type") {
      some("date") => tab.type(label, "0202-02-26")
      some("time") => tab.press_in(label, "backspace")
      else => tab.type(label, "1 or 2")
    }

    // A time that's half typed has no value, and only shows by being invalid.
    typed = (shown(tab, form), tab.count(css("[type=time]:invalid")))
    for buttons in form.presses {
      for button in buttons { tab.click(button) }
      expect (shown(tab, form), tab.count(css("[type=time]:invalid"))) == typed
    }

    expect not is_saved(tab, form)
    tab.type(label, entry)
  }

  expect is_saved(tab, form)
}

test "a form under Hours keeps its entries through a look at another screen" {
  form = forms()[each(2..6)]
  tab = fill_in(form)
  tab.click("Plan")
  tab.click("Hours")
  expect shown(tab, form) == form.fields.map(it => it.1) and is_saved(tab, form)
}
