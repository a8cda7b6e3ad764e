import test_tabs { BrowserTab, css, role }
import ../rules/diary { Diary }
import ../rules/samples { at, span, steady_weeks }
import ../visits { lesson, open_with }

with test_tabs

fn standing(tab: BrowserTab) -> Text {
  tab.click("Lessons")
  badges = tab.texts(css(".badge"))
  tab.click("Power")
  badges[0]
}

test "the plan follows the power hours and the cuts" {
  attempts = steady_weeks(span(1, "08:00", "12:00"), 5)
  tab = open_with(Diary { attempts, lessons: [lesson("Map", 20, at(3, "09:00"))] })
  expect standing(tab) == "Bring on a stick"

  tab.click("Mon")
  tab.click("Sun")
  tab.type("On at", "08:27")
  tab.type("Off at", "12:00")
  tab.click("Add these hours")
  expect tab.texts(css(".periods li")) == ["08:27–12:00 · Tue, Wed, Thu, Fri, Sun"]
  expect standing(tab) == "Start Tue, Mar 2, 08:30"

  tab.type("Cut on", "2027-03-02")
  tab.type("Cut at", "08:44")
  tab.type("Back on", "2027-03-01")
  tab.type("Back at", "10:10")
  tab.click("Add this cut")
  expect tab.has_text(role(:alert), "has to end after it starts")
  tab.type("Back on", "2027-03-02")
  tab.click("Add this cut")
  expect standing(tab) == "Start Tue, Mar 2, 10:10"

  tab.click("Remove Tue, Mar 2, 08:44 – Tue, Mar 2, 10:10")
  expect standing(tab) == "Start Tue, Mar 2, 08:30"
}

test "hours that are half given are refused, and those given twice are listed once" {
  tab = open_with(Diary {})
  tab.click("Power")
  for _ in 0..2 {
    tab.type("On at", "19:00")
    tab.click("Add these hours")
    expect tab.has_text(role(:alert), "give both times")
    tab.type("Off at", "01:00")
    tab.click("Add these hours")
  }

  expect tab.texts(css(".periods li"))
    == ["19:00–01:00 · Mon, Tue, Wed, Thu, Fri · into the next day"]
}
