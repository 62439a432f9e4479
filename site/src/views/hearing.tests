import test_tabs { css, role }
import ../page_helpers { hear, pass_mornings, start }

with test_tabs

test "hearing a household costs a task, and draws what it remembers" {
  tab = start()
  expect tab.count(css("#map .remembered")) == 0
  hear(tab, "Nakht")
  expect tab.is_visible("3 tasks left") and tab.is_visible("Remembers 30 beds.")
  expect tab.has_text(css("blockquote"), "a spear through the thigh")
  expect tab.attribute(css("#map .remembered"), "d") == "M 50 740 L 750 760 V 600 L 50 600 Z"
  tab.click(role(:tab, "Daybook"))
  expect tab.has_text(css(".daybook"), "a spear through the thigh")
}

test "a double click hears a household, and doesn't go on to accuse it" {
  tab = start()
  tab.double_click("Hear Ipuy")
  expect tab.is_visible("3 tasks left") and tab.is_visible("Trust 55")
}

test "a fifth task has to wait for tomorrow" {
  tab = start()
  for name in ["Ipuy", "Nakht", "Senet", "Kawit"] { hear(tab, name) }
  tab.click("Visit Merit")
  expect tab.is_disabled("Hear Merit")
  expect tab.attribute("Hear Merit", "data-tip") == "It's too hot for more work today."
  pass_mornings(tab, 1)
  expect not tab.is_disabled("Hear Merit")
}

test "the liar confesses, and the honest take offense" {
  tab = start()
  hear(tab, "Kawit")
  tab.click("Call it a lie")
  expect tab.has_text(css("blockquote"), "We sailed reed boats in it.")
  pass_mornings(tab, 1)
  hear(tab, "Merit")
  tab.click("Call it a lie")
  tab.click("Trust 40")
  expect tab.texts(css(".reasons b")) == ["+45", "+10", "+10", "-25"]
}

test "a household can be asked for land only once the loss is known" {
  tab = start()
  hear(tab, "Merit")
  expect not tab.is_visible("Ask to give up 3 beds")
  pass_mornings(tab, 7)
  tab.click("Ask to give up 3 beds")
  expect tab.is_visible("Agreed to give up 3 beds.")
}

test "clicking someone on the map visits them" {
  tab = start()
  tab.click(css(".holder .name", text: "Senet"))
  expect tab.is_visible("Senet, the weaver")
}

test "a double click on a request that's refused spends one task" {
  tab = start()
  hear(tab, "Ipuy")
  pass_mornings(tab, 7)
  tab.double_click("Ask to give up 3 beds")
  expect tab.is_visible("3 tasks left") and tab.has_text(css("blockquote"), "pay its debts")
}
