import test_tabs { css, open_tab }
import ./playing { ledger }

with test_tabs

// A game of flood 9999 as the first release saved it, with every kind of move. That flood's truth
// is in rules/floods.tests.
const old_save = `{"seed":9999,"moves":[`
  + `{"work":"sound_river"},{"work":{"hear":"senet"}},{"work":{"challenge":"senet"}},`
  + `{"work":{"ask_to_share":"senet"}},"wait","wait",{"work":{"measure":"hedge"}},`
  + `{"work":{"stake":["hedge","north",10]}},{"work":{"stake":["hedge","south",8]}},"seal"`
  + `],"has_begun":true}`

test "an old save comes back in its own village, with every move's effect" {
  tab = open_tab("/")
  tab.store(:local, "season", old_save)
  tab.reload()
  expect tab.is_visible("Flood no. 9999") and tab.is_visible("The Year of Sedge")
  expect tab.has_text(css(".reckoning"), "The river took 15 beds. The liar was Senet.")
  expect ledger(tab, "Had") == ["29", "20", "25", "19", "23", "18"]
  expect ledger(tab, "Beds") == ["–", "–", "–", "–", "–", "18"]
  expect ledger(tab, "Trust") == ["0", "0", "10", "0", "5", "65"]
  expect ledger(tab, "Harvest")[5] == "70 / 43"
  tab.click("Nebet's daybook")
  expect tab.has_text(css(".daybook"), "Senet will accept 2 beds less.")
}
