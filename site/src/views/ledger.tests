import test_tabs { css, open_tab }
import ../page_helpers { hear, ledger, measure, pass_mornings, seal, stake, start, wade_out }

with test_tabs

test "at first all the land is unclaimed, and nobody's hopes are known" {
  tab = start()
  expect ledger(tab, "Family") == ["Merit", "Kawit", "Userhat", "Senet", "Nakht", "Ipuy"]
  expect ledger(tab, "Beds") == ["–", "–", "–", "–", "–", "–"]
  expect ledger(tab, "Expects") == ["?", "?", "?", "?", "?", "?"]
  expect tab.texts(css(".total")) == ["0 staked + 126 unclaimed = 126 beds of land"]
}

test "a sown plot keeps its harvest while the others' forecasts dry up" {
  tab = start()
  hear(tab, "Ipuy")
  stake(tab, "thorn hedge", 9, 12)
  pass_mornings(tab, 6)
  expect ledger(tab, "Beds") == ["–", "–", "–", "–", "–", "21"]
  expect ledger(tab, "Expects") == ["?", "?", "?", "?", "?", "23"]
  expect ledger(tab, "Damp") == ["94%", "94%", "94%", "90%", "86%", "100%"]
  expect ledger(tab, "Trust") == ["45", "45", "45", "45", "45", "60"]
  expect ledger(tab, "Harvest")
    == ["≈78 / ?", "≈78 / ?", "≈78 / ?", "≈75 / ?", "≈72 / ?", "84 / says 55"]
  expect tab.count(css(".hungry")) == 0
  expect tab.texts(css(".total")) == ["21 staked + 105 unclaimed = 126 beds of land"]
}

test "a harvest that's just enough isn't marked as hunger" {
  tab = start()
  pass_mornings(tab, 5)
  measure(tab, "thorn hedge")
  stake(tab, "thorn hedge", 7, 6)
  expect ledger(tab, "Harvest")[5] == "45 / 45" and tab.count(css(".hungry")) == 0
}

test "the first screen gives away no need, and the harvest shows them all" {
  tab = open_tab("/")
  expect ledger(tab, "Harvest")
    == ["≈88 / ?", "≈84 / ?", "≈80 / ?", "≈88 / ?", "≈84 / ?", "≈80 / ?"]
  expect tab.count(css(".hungry")) == 0

  // By now Merit's forecast is below her true need, which the player has no way to know.
  tab.click("Take up the rope")
  pass_mornings(tab, 11)
  expect ledger(tab, "Harvest")[0] == "≈67 / ?" and tab.count(css(".hungry")) == 0
  seal(tab, button: "End the season")
  expect tab.texts(css(".hungry")) == ["0 / 81", "0 / 60", "0 / 57", "0 / 48", "0 / 52", "0 / 45"]
}

test "a household's word falls when it confesses, but not when it agrees to share" {
  tab = start()
  hear(tab, "Kawit")
  expect ledger(tab, "Expects")[1] == "40" and tab.texts(css(".hungry")) == ["≈84 / says 96"]
  tab.click("Call it a lie")
  expect (ledger(tab, "Expects")[1], ledger(tab, "Harvest")[1]) == ("29", "≈84 / says 69")
  expect tab.count(css(".hungry")) == 0
  wade_out(tab)
  tab.click("Hear")
  tab.click("Ask to give up 4 beds")
  expect (ledger(tab, "Expects")[1], ledger(tab, "Harvest")[1]) == ("25", "≈84 / says 69")
}

test "a true need shows once each of the household's lines is proved, heard or not" {
  tab = start()
  hear(tab, "Ipuy")
  expect ledger(tab, "Harvest")[5] == "≈80 / says 55"
  measure(tab, "thorn hedge")
  expect ledger(tab, "Harvest")[5] == "≈80 / says 55"
  pass_mornings(tab, 3)
  for boundary in ["thorn hedge", "cattle path"] { measure(tab, boundary) }
  expect ledger(tab, "Harvest")[3..] == ["≈85 / ?", "≈81 / 52", "≈77 / 45"]
}

test "Merit's word stands until the channel is proved, though the loss is known" {
  tab = start()
  wade_out(tab)
  hear(tab, "Merit")
  expect tab.texts(css(".hungry")) == ["≈88 / says 91"]
  pass_mornings(tab, 7)
  measure(tab, "old channel")
  expect ledger(tab, "Harvest")[0] == "≈81 / 81" and tab.count(css(".hungry")) == 0
}

test "the rules explain the mark on a household's own word" {
  tab = start()
  tab.click("How to play")
  expect tab.has_text(css("dialog"), "marked “says”, since you have only their own word for it")
}
