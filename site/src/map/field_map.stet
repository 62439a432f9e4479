// The map, layer by layer. Whatever can be clicked or dragged here also has a control beside the
// map, so to a screen reader it's just a picture.
import ../desk
import ../rope
import ../rules/land { Boundary, Household }
import ../season
import ./evidence { LostStrip, OldLines, Sign }
import ./holdings { CropPatterns, Holder, Plot }
import ./layout { height, knot_height, width }
import ./memories { MemoryLines, MemoryTags }
import ./mud { Mud }
import ./scenery { Desert, River, Shore }
import ./stakes { Rope, Stakes }

pub view FieldMap() {
  live game = season.now
  live has_rope = desk.tab == :stake and not @game.is_over

  <svg
    id="map"
    class.has-rope={@has_rope}
    viewBox="0 0 {width} {height}"
    role="img"
    aria-label="Map of the six fields"
    on.pointermove={rope.drag(event.client_y, event.height * F64(knot_height) / F64(height))}
    on.pointerup={rope.let_go()}
    on.pointercancel={rope.let_go()}
  >
    <River/>
    <Mud bank={@game.village.bank} morning={@game.morning}/>
    <CropPatterns/>
    for household in Household.all { <Plot household={household}/> }
    if @game.knows_of_loss() or @game.is_over { <LostStrip/> }
    <OldLines/>
    <Shore bank={@game.village.bank}/>
    <Desert/>
    for boundary in Boundary.all { <Stakes boundary={boundary}/> }
    if not @game.is_over { <MemoryLines/> }
    for household in Household.all { <Holder household={household}/> }
    if @has_rope { <Rope/> }
    if not @game.is_over { <MemoryTags/> }
    for find in @game.finds() { <Sign find={find}/> }
  </svg>
}
