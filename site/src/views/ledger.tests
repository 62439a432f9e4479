import test_tabs { css, open_tab }
import ../playing { hear, ledger, pass_mornings, stake, start }

with test_tabs

test "at first all the land is unclaimed, and nobody's hopes are known" {
  tab = start()
  expect ledger(tab, "Family") == ["Merit", "Kawit", "Userhat", "Senet", "Nakht", "Ipuy"]
  expect ledger(tab, "Beds") == ["–", "–", "–", "–", "–", "–"]
  expect ledger(tab, "Expects") == ["?", "?", "?", "?", "?", "?"]
  expect tab.texts(css(".total")) == ["0 staked + 126 unclaimed = 126 beds of land"]
}

test "a sown plot keeps its harvest while the others' forecasts dry up" {
  tab = start()
  hear(tab, "Ipuy")
  stake(tab, "thorn hedge", 9, 12)
  pass_mornings(tab, 6)
  expect ledger(tab, "Beds") == ["–", "–", "–", "–", "–", "21"]
  expect ledger(tab, "Expects") == ["?", "?", "?", "?", "?", "23"]
  expect ledger(tab, "Damp") == ["94%", "94%", "94%", "90%", "86%", "100%"]
  expect ledger(tab, "Trust") == ["45", "45", "45", "45", "45", "60"]
  expect ledger(tab, "Harvest")
    == ["≈78 / 81", "≈78 / 60", "≈78 / 57", "≈75 / 48", "≈72 / 52", "84 / 45"]
  expect tab.texts(css(".hungry")) == ["≈78 / 81"]
  expect tab.texts(css(".total")) == ["21 staked + 105 unclaimed = 126 beds of land"]
}

test "a harvest that's just enough isn't marked as hunger" {
  tab = start()
  pass_mornings(tab, 5)
  stake(tab, "thorn hedge", 7, 6)
  expect ledger(tab, "Harvest")[5] == "45 / 45" and tab.count(css(".hungry")) == 0
}

test "the first screen gives away no need, and the harvest shows them all" {
  tab = open_tab("/")
  expect ledger(tab, "Harvest")
    == ["≈88 / ?", "≈84 / ?", "≈80 / ?", "≈88 / ?", "≈84 / ?", "≈80 / ?"]
  expect tab.count(css(".hungry")) == 0

  // By now Merit's forecast is below her true need, which the player has no way to know.
  tab.click("Take up the rope")
  pass_mornings(tab, 11)
  expect ledger(tab, "Harvest")[0] == "≈67 / ?" and tab.count(css(".hungry")) == 0
  tab.click("End the season")
  tab.click("Go to the harvest")
  expect tab.texts(css(".hungry")) == ["0 / 81", "0 / 60", "0 / 57", "0 / 48", "0 / 52", "0 / 45"]
}
