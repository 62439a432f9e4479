import test_tabs { css, role }
import ../page_helpers { hear, ledger, measure, pass_mornings, stake, start, take_rope }

with test_tabs

test "two stakes make a plot, which is drawn where they are" {
  tab = start()
  stake(tab, "thorn hedge", 12, 7)
  expect tab.attribute(css(".plot"), "d") == "M 50 820 L 750 820 V 750 L 50 700 Z"
  expect tab.attribute(css(".stake:last-child"), "transform") == "translate(750 750)"
  expect tab.texts(css(".holder .beds")) == ["19 beds"]
  expect tab.is_visible("2 tasks left") and tab.is_disabled("The north stake is in")
}

test "the rope shows what each neighbor would get, before a task is spent" {
  tab = start()
  hear(tab, "Ipuy")
  take_rope(tab, "thorn hedge")
  tab.click("Ipuy's line")
  expect tab.texts(css(".preview > *"))
    == ["Ipuy: 23 beds", "expects 23", "Nakht: about 20 beds", "not yet heard"]
  expect tab.is_visible("3 tasks left") and tab.count(css(".stake")) == 0
}

test "the rope can be laid only on lines that the player knows" {
  tab = start()
  take_rope(tab, "thorn hedge")
  expect tab.count(css(".guides button")) == 0
  pass_mornings(tab, 3)
  measure(tab, "thorn hedge")
  take_rope(tab, "thorn hedge")
  expect tab.texts(css(".guides button")) == ["The old line"]
  tab.click("The old line")
  expect tab.texts(css(".handle text")) == ["10", "9"]
  pass_mornings(tab, 3)
  expect tab.texts(css(".guides button")) == ["The old line"]
  pass_mornings(tab, 1)
  tab.click("The line that shares the loss")
  expect tab.texts(css(".handle text")) == ["8", "8"]
}

test "the rope's hint allows for a sign that's been measured" {
  tab = start()
  measure(tab, "thorn hedge")
  take_rope(tab, "thorn hedge")
  expect tab.texts(css(".guides"))
    == ["Drag the rope on the map. You have no line to lay it on yet."]
}

test "a stake can't crowd its neighbor, and the page says why" {
  tab = start()
  stake(tab, "thorn hedge", 12, 7)
  take_rope(tab, "cattle path")
  tab.type("Knot on the north dike", "16")
  expect tab.is_disabled("Drive the north stake")
  expect tab.is_visible("Too close to the thorn hedge's stake. Each plot needs 5 knots.")
  tab.type("Knot on the north dike", "17")
  expect not tab.is_disabled("Drive the north stake")
}

test "a stake can be picked on the map, and moved" {
  tab = start()
  stake(tab, "old channel", 50, 50)
  take_rope(tab, "thorn hedge")
  tab.click(role(:tab, "Hear"))
  tab.click(css(".stake:last-child"))
  tab.type("Knot on the south dike", "47")
  tab.click("Move the south stake")
  expect tab.texts(css(".holder .beds")) == ["29 beds"] and tab.count(css(".stake")) == 2
}

test "moving a stake costs its neighbor damp and trust" {
  tab = start()
  stake(tab, "thorn hedge", 10, 9)
  pass_mornings(tab, 4)
  tab.type("Knot on the south dike", "10")
  tab.click("Move the south stake")
  expect tab.texts(css(".remark p"))[0]
    .starts_with("You moved the thorn hedge's south stake to knot 10.")
  expect ["Beds", "Damp", "Trust", "Harvest"].map(heading => ledger(tab, heading)[5])
    == ["20", "92%", "43", "73 / ?"]
  tab.click(role(:tab, "Hear"))
  tab.click("Trust 43")
  expect tab.texts(css(".reasons li"))
    == ["You carry the rope +45", "You pulled up their stakes -2"]
}

test "laying the rope on another memory leaves the staked line where it is" {
  tab = start()
  for name in ["Ipuy", "Nakht"] { hear(tab, name) }
  stake(tab, "thorn hedge", 12, 7)
  tab.click("Nakht's line")
  expect tab.attribute(css(".strand"), "d") == "M 50 740 L 750 760"
  expect tab.attribute(css(".cord"), "d") == "M 50 700 L 750 750"
}
