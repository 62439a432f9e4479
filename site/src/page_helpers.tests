// Helpers that press the page's buttons and read what it shows. There are no tests here.
// rules/move_helpers.tests has those that need no page, and the truth of flood 1.
import json { Json }
import test_tabs { BrowserTab, css, open_tab, role }
import ./rules/game { Move }
import ./rules/land { Boundary }

pub fn start() -> BrowserTab {
  tab = open_tab("/")
  tab.click("Take up the rope")
  tab
}

pub fn start_flood(number: Int) -> BrowserTab {
  tab = open_tab("/")
  choose_flood(tab, number)
  tab
}

pub fn choose_flood(tab: BrowserTab, number: Int) {
  tab.click("New flood")
  tab.type("Flood number", "{number}")
  tab.click("Let the river rise")
}

data Save { seed: Int, moves: List<Move>, has_begun: Bool }
Save is Json

// The save of a game in which these moves have been made.
pub fn save_after(moves: List<Move>, flood: Int = 1) -> Text {
  json.encode(Save { seed: flood, moves, has_begun: true })
}

pub fn save_of(tab: BrowserTab) -> Text {
  tab.stored(:local, "season") else panic("nothing was saved")
}

// Replaces the save, as another tab would. If this one hasn't heard, it's left behind.
pub fn put_save(tab: BrowserTab, save: Str?, is_heard: Bool = true) {
  tab.store(:local, "season", save, is_heard: is_heard)
}

// Goes back to an earlier save, with no dialog open and this kind of work showing.
pub fn rewind(tab: BrowserTab, save: Str, work: Str) {
  tab.press("escape")
  put_save(tab, save)
  tab.click(role(:tab, work))
}

pub fn resume(save: Str) -> BrowserTab {
  tab = open_tab("/")
  put_save(tab, save)
  tab.reload()
  tab
}

pub fn resume_after(moves: List<Move>, flood: Int = 1) -> BrowserTab {
  resume(save_after(moves, flood: flood))
}

pub fn pass_mornings(tab: BrowserTab, count: Int) {
  for _ in 0..count { tab.click("Wait for tomorrow") }
}

pub fn hear(tab: BrowserTab, name: Str) {
  tab.click(role(:tab, "Hear"))
  tab.click("Visit {name}")
  tab.click("Hear {name}")
}

pub fn measure(tab: BrowserTab, boundary: Str) {
  tab.click(role(:tab, "Measure"))
  tab.click("Measure the {boundary}")
}

pub fn wade_out(tab: BrowserTab) {
  tab.click(role(:tab, "Measure"))
  tab.click("Wade out")
}

pub fn take_rope(tab: BrowserTab, boundary: Str) {
  tab.click(role(:tab, "Stake"))
  tab.click("Take the rope to the {boundary}")
}

pub fn stake(tab: BrowserTab, boundary: Str, north: Int, south: Int) {
  take_rope(tab, boundary)
  for (dike, knot) in [("north", north), ("south", south)] {
    tab.type("Knot on the {dike} dike", "{knot}")
    tab.click("Drive the {dike} stake")
  }
}

// Stakes lines from the desert down, and waits for tomorrow each time that `a_morning` are in.
pub fn stake_lines(tab: BrowserTab, knots: [(Int, Int)], a_morning: Int = 2) {
  for index, (north, south) in knots {
    expect not tab.is_visible("Seal the survey")
    stake(tab, Boundary.all[index].title, north, south)
    if (index + 1) % a_morning == 0 { pass_mornings(tab, 1) }
  }
}

// Presses a button that ends the season, and says yes to its question.
pub fn seal(tab: BrowserTab, button: Str = "Seal the survey") {
  tab.click(button)
  tab.click("Go to the harvest")
}

pub fn take_up_quarrel(tab: BrowserTab, boundary: Str) {
  tab.click(role(:tab, "Quarrels"))
  tab.click("The {boundary}'s quarrel")
}

pub fn dig(tab: BrowserTab, boundary: Str) {
  take_up_quarrel(tab, boundary)
  tab.click("Dig along the {boundary}")
}

pub fn rule(tab: BrowserTab, boundary: Str, against: Str) {
  take_up_quarrel(tab, boundary)
  tab.click("Rule against {against}")
}

// The label of every button that can be pressed. The screen writes one as "[Label: its text, on]".
pub fn buttons(tab: BrowserTab) -> List<Text> {
  var labels = List<Text>()
  for part in tab.screen().split('[') {
    (control, some(_)) = part.cut(']') else continue
    if not control.ends_with(", disabled") { labels.push(control.cut_last(':').0.cut(',').0) }
  }

  labels
}

// One column of the ledger, from Merit by the river to Ipuy by the desert.
pub fn ledger(tab: BrowserTab, heading: Str) -> List<Text> {
  index = tab.texts(css(".ledger thead th")).find(heading) else panic("no such column")
  tab.texts(css(".ledger tbody tr > :nth-child({index + 1})"))
}

// Whether all of every match shows in the open dialog, as it's scrolled now.
pub fn is_in_dialog_frame(tab: BrowserTab, target: Str) -> Bool {
  frame = tab.bounding_box(css("dialog"))
  tab.bounding_boxes(target).all(box => {
    0.0 <= frame.y <= box.y and box.y + box.height <= frame.y + frame.height
  })
}
