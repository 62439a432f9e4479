import test_tabs { css }
import ../playing { pass_mornings, start }

with test_tabs

test "each find becomes a plate, with the newest first" {
  tab = start()
  pass_mornings(tab, 2)
  expect tab.texts(css(".thumbnail b")) == ["Stray flax", "Scarab", "Nile acacia"]
  expect tab.count(css(".thumbnail .new")) == 2
}

test "a plate opens to its labels, and closes again" {
  tab = start()
  pass_mornings(tab, 4)
  tab.click("Plate VI: Nut sedge")
  expect tab.texts(css(".plate li"))
    == ["Three-sided stem", "This year's silt", "The buried ditch, still wet"]
  expect tab.is_visible("Found on morning 5, on the temple ditch between Userhat and Kawit.")
  tab.press("escape")
  expect tab.count(css(".plate")) == 0
}
