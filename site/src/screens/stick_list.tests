import test_tabs { css }
import ../rules/samples { at, lesson }
import ../visits { open_school }

with test_tabs

test "the stick's list has reasons and a total, and can be copied and ticked off" {
  tab = open_school([lesson("Film", 1200, at(3, "09:00")), lesson("Map", 30, at(0, "11:00"))])
  expect tab.texts(css(".summary")) == ["Nothing to download, and 2 to bring on a memory stick."]
  expect tab.texts(css(".reason")) == [
    "No free hour before the lesson has both power and a known speed.",
    "It has to come in one go, and no sitting before the lesson is long enough.",
  ]
  expect tab.is_visible("1.23 GB in all")
  tab.click("Got it on a stick: Map")
  tab.click("Copy the list")
  expect tab.copied() == "Bring on a memory stick:\n- Film (1.2 GB), by Thu, Mar 4, 09:00"
}
