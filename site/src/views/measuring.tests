import test_tabs { css, role }
import ../page_helpers { hear, measure, pass_mornings, start }

with test_tabs

test "one sign tests a memory, and a second proves the line" {
  tab = start()
  hedge = css("[data-boundary=hedge] small")
  hear(tab, "Nakht")
  measure(tab, "thorn hedge")
  expect tab.texts(hedge) == ["1 sign, 1 measured.", "Ipuy is unheard · Nakht is 2.1 knots out"]
  expect tab.is_disabled("Measure the thorn hedge") and tab.is_disabled("Measure the old channel")
  expect tab.count(css(".old-line")) == 0

  pass_mornings(tab, 3)
  measure(tab, "thorn hedge")
  expect tab.texts(hedge)
    == ["Proved: knot 10 to knot 9.", "Ipuy is unheard · Nakht is 2.9 knots out"]
  expect tab.attribute(css(".old-line"), "d") == "M 50 720 L 750 730"
}

test "a measurement is written on its plate" {
  tab = start()
  measure(tab, "thorn hedge")
  tab.click("Plate I: Nile acacia")
  expect tab.is_visible("Measured at 9.9 knots from the desert.")
}

test "wading out finds the strip that the river took" {
  tab = start()
  expect tab.count(css(".lost-strip")) == 0
  tab.click(role(:tab, "Measure"))
  tab.click("Wade out")
  expect tab.is_visible("The river has taken 18 beds.") and tab.is_visible("Drowned tamarisk")
  expect tab.texts(css(".lost")) == ["Taken by the river: 18 beds"]
  expect tab.attribute(css(".lost-strip"), "d") == "M 50 180 L 750 200 V 120 L 50 80 Z"
}
