import test_tabs { css }
import ./playing { pass_mornings, start, start_flood, take_rope }

with test_tabs

test "a plate that was open in the last flood doesn't open by itself in the next" {
  tab = start()
  pass_mornings(tab, 2)
  tab.click("Plate II: Scarab")
  pass_mornings(start_flood(each(1, 4)), 2)
  expect tab.count(css(".plate")) == 0
  expect tab.is_visible("Plate II: Scarab")
}

test "the rope isn't left in the river when another tab begins a flood with less land" {
  tab = start()
  take_rope(tab, "thorn hedge")
  tab.type("Knot on the north dike", "64")
  _ = start_flood(4)
  expect tab.texts(css(".handle text")) == ["9", "10"]
}

test "the scribe's question goes when another tab begins a flood" {
  tab = start()
  pass_mornings(tab, 11)
  tab.click("End the season")
  _ = start_flood(4)
  expect tab.count(css("dialog")) == 0
}
