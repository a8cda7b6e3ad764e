import test_tabs { css, open_tab }

with test_tabs

test "a school's own diary has none of the example's evidence" {
  tab = open_tab("/")
  tab.click("Connection")
  expect tab.count(css(".square[data-shade]")) > 20
  tab.click("Start our own diary")
  tab.reload()
  tab.click("Connection")
  expect not tab.is_visible("Start our own diary")
  expect tab.is_visible("Learned from 0 attempts, finished or not.")
}

test "a saved diary that can't be read is owned up to" {
  tab = open_tab("/")
  tab.store(:unsent, "diary", `{"attempts": 7}`)
  expect tab.has_text(css(".alert"), "couldn’t be read")
}
