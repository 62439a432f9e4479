import test_tabs { css, wait }
import ../page_helpers {
  dig, is_in_dialog_frame, measure, pass_mornings, resume_after, start, wade_out,
}
import ../rules/land { Boundary }
import ../rules/move_helpers { every_dig, story_of }

with test_tabs

test "each find becomes a plate, with the newest first" {
  tab = start()
  pass_mornings(tab, 2)
  expect tab.texts(css(".thumbnail b")) == ["Stray flax", "Scarab", "Nile acacia"]
  expect tab.count(css(".thumbnail .new")) == 2
}

test "a plate opens to its labels, and closes again" {
  tab = start()
  pass_mornings(tab, 4)
  tab.click("Plate VI: Nut sedge")
  expect tab.texts(css(".plate li"))
    == ["Three-sided stem", "This year's silt", "The buried ditch, still wet"]
  expect tab.is_visible("Found on morning 5, on the temple ditch between Userhat and Kawit.")
  tab.press("escape")
  expect tab.count(css(".plate")) == 0
}

test "on a phone, a plate opens at its top, and does again after it's been put back" {
  set_time_limit(120s)
  tab = start()
  tab.set_reduced_motion(true)
  for (width, height) in [(390, 664), (390, 844), (844, 390)] {
    tab.resize(width, height)
    for _ in 0..2 {
      tab.tap("Plate I: Nile acacia")
      expect tab.bounding_box(css(".plate figure")).y > tab.bounding_box(css(".plate")).y
      expect is_in_dialog_frame(tab, css(".plate figure > svg > *"))
      if width > height { expect is_in_dialog_frame(tab, css(".plate hgroup")) }
      wait(1s)
      tab.scroll_by(css(".plate"), 0.0, 2000.0)
      expect is_in_dialog_frame(tab, "Put it back")
      tab.tap("Put it back")
      expect tab.count(css(".plate")) == 0
      wait(1s)
    }
  }
}

test "an object takes the next numeral, and keeps it when the tamarisk is found that morning" {
  set_time_limit(120s)
  tab = start()
  pass_mornings(tab, 3)
  measure(tab, "thorn hedge")
  dig(tab, "thorn hedge")
  expect tab.is_visible("Plate VI: Smoke pot") and tab.is_visible("6 of 16")
  tab.click("Smoke pot, plate VI")
  expect tab.texts(css(".plate li"))
    == ["Thorn twigs, cut clean", "This year's silt", "Roots of the old hedge"]
  expect tab.is_visible("Dug up on morning 4, on the thorn hedge between Ipuy and Nakht.")
  tab.press("escape")
  wade_out(tab)
  for _ in 0..2 {
    expect tab.is_visible("Plate VI: Smoke pot") and tab.is_visible("Plate VII: Drowned tamarisk")
    tab.reload()
  }
}

test "the tamarisk's plate is dated by the wading that found it" {
  tab = start()
  pass_mornings(tab, 2)
  wade_out(tab)
  tab.click("Plate IV: Drowned tamarisk")
  expect tab.texts(css(".plate li")) == ["The ferryman's knot", "The river", "The old bank"]
  expect tab.is_visible("Found on morning 3, in the river beyond Merit's field.")
}

test "on morning 8, the tamarisk is news only if nobody has waded out to it" {
  set_time_limit(120s)
  (has_waded, opening, new_plates) = each(
    (true, "The river fell a full cubit in the night.", "Sacred ibis"),
    (
      false,
      "The water has dropped, and there is a tree standing in it.",
      "Drowned tamarisk, Sacred ibis",
    ),
  )

  tab = start()
  pass_mornings(tab, 2)
  if has_waded { wade_out(tab) }
  pass_mornings(tab, 5)
  remark = tab.texts(css(".remark p"))[0]
  expect remark.starts_with(opening) and remark.ends_with("New today: Sacred ibis.")
  expect tab.texts(css(".thumbnail:has(.new) b")).join(", ") == new_plates
}

test "once every sign is up, the shelf says to dig and not to wait" {
  tab = start()
  pass_mornings(tab, 6)
  expect tab.has_text(css(".blank"), "Give it a morning or two.")
  pass_mornings(tab, 1)
  expect tab.texts(css(".blank")) == ["Nothing more will come up unless you dig for it."]
}

test "each of the ten objects has its own drawing, and a note that points to the one in the wrong" {
  set_time_limit(120s)
  (flood, clues) = each(
    (
      1,
      [
        ("XII: Smoke pot", "Ipuy", "A pot for smoking bees"),
        ("XIII: Spindle whorl", "Nakht", "So it arrived"),
        ("XIV: Clay crocodile", "Senet", "from the direction of the loom"),
        ("XV: Beer jar", "Kawit", "It still smells of malt"),
        ("XVI: Healer's flask", "Merit", "as the mother wished"),
      ],
    ),
    (
      101,
      [
        ("XII: Ox bell", "Nakht", "broad, flat teeth"),
        ("XIII: Clay letter", "Senet", "the seal is whole"),
        ("XIV: Steward's purse", "Userhat", "Must take it round tomorrow"),
        ("XV: Sluice board", "Userhat", "always from the temple's side"),
        ("XVI: Maltster's tally", "Kawit", "for his sister"),
      ],
    ),
  )

  tab = resume_after(every_dig(), flood: flood)
  expect tab.is_visible("16 of 16") and tab.count(css(".blank")) == 0
  for index, (plate, wrongdoer, clue) in clues {
    story = story_of(flood, Boundary.all[index])
    expect story.boundary.neighbor(story.at_fault).title == wrongdoer
    tab.click("Plate {plate}")
    expect tab.has_text(css(".note"), clue)
    expect tab.count(css(".plate [data-relic={story.name}]")) == 1
    tab.press("escape")
  }
}
