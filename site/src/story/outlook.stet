// The outlook, in the words that come before the survey is handed over.
import ../rules/game { Game }
import ../rules/land { Household }
import ../rules/need { shown_need }
import ../rules/outlook { prospect }

pub fn outlook(game: Game) -> List<Text> {
  // It reassures just when it has judged all six households, and none of them looks short.
  claim result.has("Nobody looks likely to go short.")
    == every who: Household { prospect(game, who) is :has_enough | :fed_by_neighbors }

  households = Household.all.reversed()
  short = households.filter_map(who => shortfall(game, who))
  unjudged = households.filter(who => prospect(game, who) == :cannot_tell)
  var sentences: List<Text> = if not short.is_empty() {
    ["Likely to go short: {short.join(", ")}."]
  } else if not unjudged.is_empty() {
    ["You haven't heard enough to tell whether anyone will go short."]
  } else {
    ["Nobody looks likely to go short."]
  }

  prove every who: Household { households.has(who) }
  prove short.is_empty() == every who: Household { shortfall(game, who) is none }
  prove unjudged.is_empty() == every who: Household { prospect(game, who) != :cannot_tell }
  spec is_reassuring = sentences.has("Nobody looks likely to go short.")

  fed = households.filter(who => prospect(game, who) == :fed_by_neighbors)
  unproved = households.filter(who => shown_need(game, who) is :own_word(_))
  for (heading, named) in [
    ("Likely to be fed by neighbors", fed),
    ("Taken at their word on what they need", unproved),
    ("Left out, since you haven't heard what they need", unjudged),
  ] {
    invariant sentences.has("Nobody looks likely to go short.") == is_reassuring

    if named.is_empty() { continue }
    sentences.push("{heading}: {named.map(who => who.title).join(", ")}.")
  }

  sentences
}

fn shortfall(game: Game, household: Household) -> Text? {
  match prospect(game, household) {
    :short(lack) => "{household.title} by {lack.with_noun("sack", "sacks")}"
    :short_by_unknown => "{household.title} by an unknown amount"
    :has_enough | :fed_by_neighbors | :cannot_tell => none
  }
}
