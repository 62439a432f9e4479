import test_tabs { css }
import ../page_helpers { pass_mornings, start }

with test_tabs

test "the mud cracks by the desert before it does by the river" {
  tab = start()
  (desert, river) = (css("#crust stop:first-child"), css("#crust stop:last-child"))
  expect tab.attribute(desert, "stop-opacity") == "0%"
  pass_mornings(tab, 6)
  expect tab.attribute(desert, "stop-opacity") == "24%"
  expect tab.attribute(river, "stop-opacity") == "0%"
}
