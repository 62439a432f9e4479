import test_tabs { css }
import ../playing { pass_mornings, start }

with test_tabs

test "signs come up on the map, on the old lines" {
  tab = start()
  expect tab.attribute(css(".sign"), "transform") == "translate(120 721)"
  pass_mornings(tab, 3)
  expect tab.count(css(".sign")) == 5
}
