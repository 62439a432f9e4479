// The map, layer by layer.
import ../rules/land { Household }
import ../season
import ./evidence { LostStrip, Memory, OldLines, Sign }
import ./holdings { Holder }
import ./layout { height, width }
import ./mud { Mud }
import ./scenery { Desert, River, Shore }

pub view FieldMap() {
  live game = season.now

  <svg id="map" viewBox="0 0 {width} {height}" role="img" aria-label="Map of the six fields">
    <River/>
    <Mud bank={@game.village.bank} morning={@game.morning}/>
    for household in Household.all {
      if @game.has_heard(household) and not @game.is_over { <Memory household={household}/> }
    }
    if @game.knows_of_loss() or @game.is_over { <LostStrip/> }
    <OldLines/>
    <Shore bank={@game.village.bank}/>
    <Desert/>
    for household in Household.all { <Holder household={household}/> }
    for find in @game.finds() { <Sign find={find}/> }
  </svg>
}
