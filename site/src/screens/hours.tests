import test_tabs { BrowserTab, css, role }
import ../rules/diary { Diary }
import ../rules/samples { at, lesson, span, steady_weeks }
import ../visits {
  OneOff, add_one_off, add_our_hours, open_on_tuesday, open_with, type_one_off, weekday_mornings,
}

with test_tabs

fn standing(tab: BrowserTab) -> Text {
  tab.click("Lessons")
  badges = tab.texts(css(".badge"))
  tab.click("Hours")
  badges[0]
}

test "the plan follows the power hours and the cuts" {
  attempts = steady_weeks(span(1, "08:00", "12:00"), 5)
  tab = open_with(Diary { attempts, lessons: [lesson("Map", 20, at(3, "09:00"))] })
  expect standing(tab) == "Bring on a stick"

  tab.click("Mon")
  tab.click("Sun")
  tab.type("On at", "08:27")
  tab.type("Off at", "12:00")
  tab.click("Add these hours")
  expect tab.texts(css(".periods li")) == ["08:27–12:00 · Tue, Wed, Thu, Fri, Sun"]
  expect standing(tab) == "Start Tue, Mar 2, 08:30"

  type_one_off(tab, :cut, "2027-03-02", "08:44", "10:10", back_on: "2027-03-01")
  tab.click("Add this cut")
  expect tab.has_text(role(:alert), "has to end after it starts")
  tab.type("Back on", "2027-03-02")
  tab.click("Add this cut")
  expect standing(tab) == "Start Tue, Mar 2, 10:10"

  tab.click("Remove Tue, Mar 2, 08:44 – Tue, Mar 2, 10:10")
  expect standing(tab) == "Start Tue, Mar 2, 08:30"
}

test "hours that are half given are refused, and those given twice are listed once" {
  tab = open_with(Diary {})
  tab.click("Hours")
  for _ in 0..2 {
    tab.type("On at", "19:00")
    tab.click("Add these hours")
    expect tab.has_text(role(:alert), "give both times")
    tab.type("Off at", "01:00")
    tab.click("Add these hours")
  }

  expect tab.texts(css(".periods li"))
    == ["19:00–01:00 · Mon, Tue, Wed, Thu, Fri · into the next day"]
}

test "our hours are checked, listed once and saved, apart from the power's" {
  tab = open_with(Diary {})
  tab.click("Hours")
  tab.click("There on Mon")
  tab.click("There on Sat")
  for _ in 0..2 {
    tab.type("There from", "19:00")
    tab.click("Add our hours")
    expect tab.has_text(role(:alert), "give both times")
    tab.type("There until", "01:00")
    tab.click("Add our hours")
  }

  tab.reload()
  tab.click("Hours")
  expect tab.texts(css(".our-hours li"))
    == ["19:00–01:00 · Tue, Wed, Thu, Fri, Sat · into the next day"]
  expect tab.count(css(".periods li")) == 0
}

test "an absence has to end after it starts, and in the future" {
  (from, to, is_sound) =
    each(("10:00", "10:00", false), ("08:00", "09:00", false), ("08:00", "09:01", true))
  tab = open_with(Diary {})
  tab.click("Hours")
  type_one_off(tab, :absence, "2027-03-01", from, to)
  tab.click("Add this absence")
  expect tab.has_text(css(".absences"), "The absence has to end after") == not is_sound
  expect tab.count(css(".absences li")) == Int(is_sound) and tab.count(css(".cuts li")) == 0
}

test "removing our hours or an absence leaves the power's twin of it, and can be undone" {
  (button, ours, twin) = each(
    ("Remove our hours 08:00–12:00 · Mon, Tue, Wed, Thu, Fri", ".our-hours li", ".periods li"),
    ("Remove the absence Tue, Mar 2, 08:00 – Tue, Mar 2, 09:00", ".absences li", ".cuts li"),
  )

  tab = open_with(Diary { power: weekday_mornings() })
  add_one_off(tab, :cut, "2027-03-02", "08:00", "09:00")
  add_our_hours(tab, "08:00", "12:00")
  add_one_off(tab, :absence, "2027-03-02", "08:00", "09:00")
  tab.click("Hours")
  tab.click(button)
  expect tab.count(css(ours)) == 0 and tab.count(css(twin)) == 1
  tab.click("Undo")
  expect tab.texts(css(ours)) == tab.texts(css(twin))
}

fn values(tab: BrowserTab, labels: [Str]) -> List<Text> { labels.map(label => tab.value(label)) }

fn typed_in(tab: BrowserTab, form: OneOff) -> List<Text> {
  values(tab, [form.first_day, form.from, form.last_day, form.to])
}

fn days_chosen(tab: BrowserTab, panel: Str) -> Text {
  tab.texts(css("{panel} [aria-pressed=true]")).join(" ")
}

test "adding from one form under Hours empties just that one, and leaves its days chosen" {
  tab = open_on_tuesday([])
  tab.click("Hours")
  tab.click("There on Sat")
  tab.type("There from", "08:00")
  tab.type("There until", "09:00")
  type_one_off(tab, :cut, "2027-03-04", "08:00", "09:00")
  type_one_off(tab, :absence, "2027-03-05", "10:00", "11:00")
  absence: List<Text> = ["2027-03-05", "10:00", "2027-03-05", "11:00"]

  tab.click("Add this cut")
  expect typed_in(tab, :cut) == ["", "", "", ""] and tab.count(css(".cuts li")) == 1
  expect values(tab, ["There from", "There until"]) == ["08:00", "09:00"]
  expect typed_in(tab, :absence) == absence

  tab.click("Add our hours")
  expect values(tab, ["There from", "There until"]) == ["", ""]
  expect tab.texts(css(".our-hours li")) == ["08:00–09:00 · Mon, Tue, Wed, Thu, Fri, Sat"]
  expect days_chosen(tab, ".our-hours") == "Mon Tue Wed Thu Fri Sat"
  expect days_chosen(tab, ".periods") == "Mon Tue Wed Thu Fri"
  expect typed_in(tab, :absence) == absence and tab.count(css(".absences li")) == 0
}
