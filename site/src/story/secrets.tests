// Nothing gives away who's in the wrong before that quarrel's own dig or ruling.
import test_tabs { css }
import ../page_helpers { ledger, resume_after, take_up_quarrel }
import ../rules/game { Move, replay }
import ../rules/land { Boundary, Household }
import ../rules/move_helpers { four_a_morning, hearings, measurings, story_of, waits }
import ../rules/quarrel { Story }
import ../rules/shelf { plates }
import ../rules/trust { reasons }
import ../rules/village { Seed }
import ./captions { caption }
import ./families { family_after }
import ./narration { remark, speeches }

// Learns all that there is to learn, but leaves one quarrel alone.
fn prying(spared: Boundary) -> List<Move> {
  others = Boundary.all.filter(boundary => boundary != spared)
  var talk = [Move.work(:sound_river)] + hearings(Household.all)
  for who in Household.all { talk += [:work(:challenge(who)), :work(:ask_to_share(who))] }
  talk += others.map(boundary => Move.work(:rule(boundary, :inland)))
  fieldwork = measurings(Boundary.all) + others.map(boundary => Move.work(:dig(boundary)))
  four_a_morning(talk) + waits(3) + four_a_morning(fieldwork)
}

// Every sentence that the player could read. The figures are left out, since each flood has its
// own.
fn sentences(seed: Seed, spared: Boundary) -> List<Text> {
  game = replay(seed, prying(spared))
  expect plates(game).size == 15 and not game.is_over
  var texts = plates(game).map(plate => caption(plate).note)
  for index, entry in game.daybook {
    texts += speeches(game, index).map(said => said.words) + [remark(game, entry)]
  }

  for who in Household.all {
    texts.push(family_after(game.daybook, who).about)
    for reason in reasons(game, who) { texts.push("{who.title}: {reason.cause.label}") }
  }

  texts.join(".").bytes
    .filter(byte => not byte.is_digit())
    .utf8_lossy()
    .split('.')
    .list()
    .map(part => "{part}")
}

test "no sentence goes with just one of a quarrel's stories, until it's dug or ruled on" {
  set_time_limit(120s)
  spared = each(Boundary.all)
  var read = Map<Story, Set<Text>>()
  for seed in 1..=400 {
    edit seen = read.get_or_insert(story_of(seed, spared), Set())
    for sentence in sentences(seed, spared) { seen.add(sentence) }
  }

  [one, other] = read.values() else panic("a quarrel has two stories")
  expect one == other
}

fn quarrels_shown(flood: Int) -> List<Text> {
  proofs = four_a_morning(measurings(Boundary.all))
  tab = resume_after(four_a_morning(hearings(Household.all)) + waits(7) + proofs, flood: flood)
  var shown = ledger(tab, "Trust")
  for boundary in Boundary.all {
    take_up_quarrel(tab, boundary.title)
    expect tab.count(css(".quarrel button:not([aria-disabled=true], [data-tip])")) == 3
    shown += tab.texts(css(".workbench"))
  }

  expect tab.count(css("[data-relic]")) == 0
  tab.close()
  shown
}

test "the page shows the same quarrels in two floods whose stories all differ" with test_tabs {
  set_time_limit(120s)
  expect Boundary.all.all(boundary => story_of(1, boundary) != story_of(101, boundary))
  expect quarrels_shown(1) == quarrels_shown(101)
}
