// A season in progress: twelve mornings, with four tasks in each.
//
// Each subject has a part of its own in game/. They're parts of this module, and not modules, so
// that they can share what nothing else may see: the signs still to come, and the true stories.
part game/moves, game/refusals, game/play, game/replay
part game/daybook, game/signs, game/measuring, game/secret_stories

import random
import ./finds { Find, Specimen, has_no_repeats, is_on_old_line, is_whole_season, place_signs }
import ./land { Boundary, Dike, Edge, Household, Side, bank_edge }
import ./quarrel { Ruling, Standing, Story, standing_after }
import ./survey { Survey }
import ./trust { will_share }
import ./village { Seed, Village }

pub const last_morning = 12
pub const tasks_a_morning = 4

pub type Morning = Int where 1 <= it <= last_morning

pub type Game {
  pub readonly seed: Seed,
  pub readonly village: Village,
  pub readonly survey: Survey,
  pub readonly morning: Morning = 1,
  pub readonly tasks_left: Int = tasks_a_morning,
  pub readonly is_over: Bool = false,
  pub readonly daybook: List<Entry> = [Entry { morning: 1, event: :dawned }],
  all_finds: List<Find>,
}
  claim 0 <= @tasks_left <= tasks_a_morning
  // The truth is the seed's, however the game was come by.
  claim identical(@village, Village(@seed)) and identical(@all_finds, place_signs(@seed, @village))
  claim @survey.bank() == @village.bank
  claim every find in @all_finds { is_on_old_line(find, @village) }
  claim is_whole_season(@all_finds)
  claim every entry in @daybook { entry.morning <= @morning }
  // Only the liar ever confesses, and only the honest are insulted.
  claim every entry in @daybook {
    match entry.event {
      :confessed(who) => who == @village.liar()
      :insulted(who) => who != @village.liar()
      else => true
    }
  }
  // The daybook tells only true stories.
  claim every entry in @daybook {
    if entry.event is :dug(story) | :ruled(Ruling { story, .. }) {
      story == true_story(@seed, story.boundary)
    }
  }

pub fn Game.new(seed: Seed) -> Game {
  claim result.seed == seed and result.village == Village(seed)
  claim result.morning == 1 and result.tasks_left == 4 and not result.is_over
  claim every boundary: Boundary {
    every dike: Dike { result.survey.stake(boundary, dike) is none }
  }

  claim every boundary: Boundary {
    result.standing(boundary) == :open and not result.has_dug(boundary)
  }

  village = Village(seed)
  Game { seed, survey: Survey(village.bank), all_finds: place_signs(seed, village), village }
}
