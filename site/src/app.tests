import test_tabs { css, open_tab }

with test_tabs

test "waiting turns the calendar, and a reload keeps the place" {
  tab = open_tab("/")
  expect tab.is_visible("Morning 1 of 12")
  tab.click("Wait for tomorrow")
  tab.reload()
  expect tab.is_visible("Morning 2 of 12")
}

test "the shore is drawn where the bank is now" {
  expect open_tab("/").attribute(css(".shore"), "d") == "M 50 180 L 750 200"
}
