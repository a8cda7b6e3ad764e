import test_tabs { BrowserTab, css, open_tab, role }
import ../rules/samples { at, lesson }
import ../visits { add_one_off, open_on_tuesday, open_school }

with test_tabs

fn style_of(tab: BrowserTab, target: Str) -> Text {
  (tab.attribute(target, "style") else "").replace(" ", "").replace(";", " ").trim()
}

// The days are drawn from 08:00 to 12:00, so an hour is a quarter of the width.
test "a download and its lesson are drawn where they fall" {
  tab = open_school([lesson("Film", 200, at(2, "11:00"), can_resume: true)])
  expect tab.texts(css(".day-name")) == ["Today", "Tomorrow", "Wed, Mar 3"]
  expect tab.texts(css(".axis span")) == ["8", "9", "10", "11"]
  expect tab.count(css(".track:nth-of-type(3) .bar")) == 1 and tab.count(css(".bar")) == 1
  expect style_of(tab, css("[aria-label='Film, 08:00–09:00']")) == "left:0% width:25%"
  expect style_of(tab, css(".bar i")).starts_with("width:83.3")
  expect style_of(tab, css(".track:last-child .flag")) == "left:75%"
  expect style_of(tab, css(".gone")) == "left:0% width:25%"
}

test "the time that a running download holds is drawn on today's row, with its name" {
  tab = open_on_tuesday([lesson("Course", 600, at(3, "09:00"), can_resume: true)])
  tab.click("Time it: Course")
  expect style_of(tab, css(".track:nth-of-type(2) .held")) == "left:0% width:50%"
  expect tab.texts(css(".held")) == ["Course"] and tab.is_visible("Running now")
}

test "untried hours are drawn as unknown, and the weekend as without power" {
  tab = open_school([lesson("Film", 20, at(5, "11:00"))])
  expect style_of(tab, css(".track:nth-of-type(2) .unknown")) == "left:0% width:100%"
  expect style_of(tab, css(".track:nth-of-type(3) .unknown")) == "left:50% width:50%"
  expect style_of(tab, css(".track .unpowered")) == "left:0% width:100%"
  expect tab.count(css(".track [data-shade='4']")) == 2
}

test "the times when nobody is there are drawn over the ground, on paper too" {
  tab = open_on_tuesday([lesson("Film", 20, at(2, "11:00"))], our_hours: ["08:00-09:03"])
  add_one_off(tab, :absence, "2027-03-03", "08:00", "08:30")
  if each(false, true) { tab.set_printing(true) }
  expect style_of(tab, css(".track:nth-of-type(2) .nobody")) == "left:26.25% width:73.75%"
  expect style_of(tab, role(:img, "Nobody there, 08:00–08:30")) == "left:0% width:12.5%"
  expect tab.count(css(".track .nobody")) == 3 and tab.is_visible("Nobody there")
  expect tab.count(css(".track .unknown")) == 2 and tab.count(css(".track [data-shade]")) == 2
}

test "a diary with no hours of ours draws none, and the example has some" {
  is_example = each(false, true)
  tab = if is_example { open_tab("/") } else { open_school([lesson("Film", 20, at(2, "11:00"))]) }
  expect (tab.count(css(".nobody")) > 0) == is_example and tab.count(css(".bar")) > 0
}
