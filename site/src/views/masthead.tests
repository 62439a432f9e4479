import test_tabs
import ../page_helpers { start }

with test_tabs

test "a double click waits for one morning" {
  tab = start()
  tab.double_click("Wait for tomorrow")
  expect tab.is_visible("Morning 2 of 12")
}
