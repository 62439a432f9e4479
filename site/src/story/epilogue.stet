// What came of it all: for the village, for each household, and for the surveyor.
import ../rules/ending { Ending, honest_losers, loss, windfall }
import ../rules/game { Game }
import ../rules/giving { gifts }
import ../rules/land { Boundary, Household }
import ../rules/lot { Lot, has_had_help, lot }
import ../rules/quarrel { Standing, Story, ruling_in }
import ../rules/trust { trust, willing_trust }
import ./units { beds }

pub table title(ending: Ending) -> Str {
  :unsown          => "The Year of Sedge"
  :old_lines       => "The Letter of the Mud"
  :lie_rewarded(_) => "A Lie Takes Root"
  :favorite(_)     => "A Friend with a Rope"
  :shared          => "The Loss Divided"
  :liar_pays(_)    => "The Price of a Story"
  :widow_pays      => "Downhill, Like Water"
  :scapegoat(_)    => "The Flood Moves Inland"
}

pub fn tale(game: Game, ending: Ending) -> Text {
  match ending {
    :unsown => "The scribe came, and there was ground that you had given to nobody. It grew the"
      + " finest sedge and poppies that I ever saw. I have drawn them all, and cannot eat the"
      + " drawings. A wrong line would at least have grown barley."
    :old_lines => "Every stake stands within a knot of where the old one stood. The scribe had"
      + " never seen such work, and no court could fault it. So the river's bill was left with"
      + " Merit{if has_had_help(game, :merit) { ", though she had help with it" } else { "" }}."
      + " The mud knows just what was. It never claimed to know what should be."
    :lie_rewarded(who) => "{who.title} invented a boundary, and your stakes strayed the same way."
      + " People will dig along your line now, and things will seed there. After the next flood the"
      + " mud will swear to it, quite truthfully. That is what frightens me."
    :favorite(who) => "In a year when there was less land, {who.title} came out with"
      + " {how_much(game, who)} more. Perhaps you had your reasons. The village has thought of"
      + " several, and one of them has been set to music."
    :shared => "You did not put things back as they were. You walked the river's bite uphill,"
      + " until it was spread across the village. The old signs came up in the wrong people's"
      + " barley, and were hoed. Next flood, the mud will remember this instead."
    :liar_pays(who) => "{who.title} was the liar, and {who.title} paid well over a fair share. It"
      + " makes a good story, and the village enjoyed it for a month. But the river took more than"
      + " the liar had to give, and the rest of that household had told no lies at all."
    :widow_pays => "Your lines are not quite the old ones, and not quite fair ones either. Too"
      + " much of the loss rolled down the slope, as things do, until it came to Merit, who had"
      + " nobody below her. I notice that this is how it is usually done."
    :scapegoat(who) => "The river took its strip from the bank, and by the time that you had"
      + " finished, too much of the hole had moved to {who.title}'s field. One can forgive a"
      + " river, which has no idea what it is doing. You had a rope."
  }
}

fn how_much(game: Game, favorite: Household) -> Text {
  gain = -loss(game.village, game.survey, favorite)
  if gain >= windfall { "a good deal" } else { beds(gain) }
}

pub fn reckoning(game: Game) -> Text {
  (village, survey) = (game.village, game.survey)
  losers = honest_losers(village, survey).map(who => "{who.title} {loss(village, survey, who)}")
  "The river took {beds(village.lost_beds())}. The liar was {village.liar().title}. Beds lost by"
    + " the honest: {losers.join(", ")}."
}

// It's none if no sack changed hands.
pub fn charity(game: Game) -> Text? {
  sentences = gifts(game).map(
    gift => "{gift.giver.title} gave {gift.taker.title} {gift.sacks.with_noun("sack", "sacks")}."
  )

  if sentences.is_empty() { none } else { sentences.join(" ") }
}

pub fn fate(game: Game, household: Household) -> Text {
  opening = fortune(household, lot(game, household), game.standing(:path))
  "{opening} {regard(household, is_friend(game, household))}"
}

fn is_friend(game: Game, household: Household) -> Bool { trust(game, household) >= willing_trust }

// The cattle path's quarrel is over Nakht's proposal. If that has left him and Senet embittered, he
// can't be said to be rehearsing another. No other line here speaks of a quarrel.
table fortune(household: Household, lot: Lot, proposal: Standing) -> Str {
  :ipuy    | :own_crop | _           => "fills his bin, and all three girls outgrow their sandals."
  :ipuy    | :gave_all | _           => "keeps just what three girls will eat, and parts with the rest."
  :ipuy    | :helped   | _           => "gets by on barley that he didn't grow, and keeps his hives."
  :ipuy    | :short    | _           => "sells the hives, and the eldest girl goes into service."
  :nakht   | :own_crop | :embittered => "keeps all four oxen, and talks mostly to them."
  :nakht   | :own_crop | _           => "keeps all four oxen, and is rehearsing a second proposal."
  :nakht   | :gave_all | _           => "issues every spare sack, and puts the oxen on marching rations."
  :nakht   | :helped   | _           => "is relieved by a column of sacks, and keeps all four oxen."
  :nakht   | :short    | _           => "leads two oxen to market, and walks home the long way."
  :senet   | :own_crop | _           => "has enough put by to string a second loom."
  :senet   | :gave_all | _           => "counts out exactly enough, and the second loom can wait."
  :senet   | :helped   | _           => "has enough, thanks to a gift, and is weaving one in return."
  :senet   | :short    | _           => "weaves by night now, with another woman's thread."
  :userhat | :own_crop | _           => "feeds all nine relations, and a tenth gets wind of it."
  :userhat | :gave_all | _           => "feeds nine relations, gives away the rest, and denies it."
  :userhat | :helped   | _           => "feeds all nine relations with help, which he enters as an offering."
  :userhat | :short    | _           => "grows thin, and so, for the first time, does the god."
  :kawit   | :own_crop | _           => "clears her debt, and the beer improves."
  :kawit   | :gave_all | _           => "feeds her five, and gives away what would have been beer."
  :kawit   | :helped   | _           => "feeds her five on barley that nobody will ask to have back."
  :kawit   | :short    | _           => "borrows again, against next year's mud."
  :merit   | :own_crop | _           => "brings in enough, and her boy plants a tamarisk."
  :merit   | :gave_all | _           => "has just enough left, and has found that she likes giving."
  :merit   | :helped   | _           => "is fed from another's bin, and keeps the ferry for her boy."
  :merit   | :short    | _           => "sells the ferry, and goes gleaning in the next village."
}

table regard(household: Household, is_friend: Bool) -> Str {
  :ipuy    | true  => "There is honey on your step."
  :ipuy    | false => "He has told the bees about you."
  :nakht   | true  => "He salutes when you pass."
  :nakht   | false => "His cattle now go by way of your garden."
  :senet   | true  => "She mends your rope, unasked."
  :senet   | false => "She has offered to weave your shroud."
  :userhat | true  => "He says that he recommended you."
  :userhat | false => "He is writing to someone about you."
  :kawit   | true  => "Your jug is never watered."
  :kawit   | false => "Your jug is mostly Nile."
  :merit   | true  => "She teaches the boy your knots."
  :merit   | false => "She is always very polite to you."
}

// How a quarrel stands, four months on.
pub fn aftermath(game: Game, boundary: Boundary) -> Text {
  ruling = ruling_in(game.daybook, boundary) else return left_open(boundary)
  if ruling.is_right() { made_up(ruling.story) } else { soured(ruling.story) }
}

table left_open(boundary: Boundary) -> Str {
  :hedge   => "Ipuy and the ox go on staring at each other."
  :path    => "It is entering its tenth year."
  :flax    => "Senet still asks after it by name."
  :ditch   => "Userhat is working on a third cold."
  :channel => "Two women tend one grave, on different days."
}

table made_up(story: Story) -> Str {
  :smoke_pot    => "Ipuy has apologized to the ox, in person."
  :ox_bell      => "Nakht has planted a new one, and stands guard."
  :whorl        => "Senet is teaching Nakht to read."
  :letter       => "Senet now delivers her answers herself."
  :crocodile    => "Senet has her copper, and shakes every present."
  :purse        => "Userhat has paid, and only then written it down."
  :sluice_board => "The god has a new latch, and sulks."
  :beer_jar     => "Kawit's children come by day, and shut it after them."
  :tally        => "Kawit goes down to the water with Merit."
  :flask        => "Merit and Kawit tell the boy about him, together."
}

table soured(story: Story) -> Str {
  :smoke_pot    => "The ox was innocent, and Nakht won't forget it."
  :ox_bell      => "Ipuy has turned his back, and the ox has had seconds."
  :whorl        => "Senet did answer, and wishes that she hadn't."
  :letter       => "Nakht never got his answer, and has stopped waiting."
  :crocodile    => "Userhat did send the price, and buys his linen elsewhere."
  :purse        => "Senet was never paid, and now never will be."
  :sluice_board => "Kawit has the blame, and the god has the mud."
  :beer_jar     => "The ditch runs dry, and Userhat glares at the brewery."
  :tally        => "Merit bears the blame for Kawit's malt."
  :flask        => "Kawit bears the blame for an errand that wasn't hers."
}

pub fn farewell(game: Game) -> Text {
  match Household.all.count(household => is_friend(game, household)) {
    6 => "All six households ask for you next flood. I shall bring more ink."
    0 => "Nobody asks for you next flood. I hear that the Delta has interesting frogs."
    1 => "One household asks for you next flood. It is a beginning."
    friends => "{friends} of the six households ask for you next flood. The toad abstains."
  }
}
