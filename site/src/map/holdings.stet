// The households, each on its own ground.
import ../art/people { Villager, look }
import ../desk
import ../rules/harvest { sown_on }
import ../rules/land { Household }
import ../season
import ./layout { along_x, band_path, depth_y }

// Before there are stakes, people stand at even distances, so that they give nothing away.
pub view Holder(household: Household) {
  live survey = season.now.survey
  live near = @survey.estimate(household.inland_edge).depth(5)
  live far = @survey.estimate(household.river_edge).depth(5)

  <g
    class="holder"
    role="presentation"
    on.click={desk.visit(household)}
    style.transform="translate({along_x(5) - 52}px, {depth_y((@near + @far) / 2)}px)"
  >
    <g transform="translate(0 31) scale(0.54)"><Villager household={household}/></g>
    <text class="name" x="34" y="0" fill={look(household).color}>{household.title}</text>
    if @survey.has_plot(household) {
      <text class="beds" x="34" y="21">"{@survey.beds(household)} beds"</text>
    }
  </g>
}

// A staked plot is plowed, then sprouts, and at last ripens. Unclaimed ground stays bare.
pub view Plot(household: Household) {
  live game = season.now
  live has_sprouted = sown_on(@game, household) is some(morning) and morning < @game.morning

  near = @game.survey.line(household.inland_edge) else return
  far = @game.survey.line(household.river_edge) else return
  outline = band_path(near, far)

  <path class="plot" class.ripe={@game.is_over} data-household={household} d={outline}/>
  <path d={outline} fill="url(#furrows)"/>
  if @game.is_over {
    <path class="crop" d={outline} fill="url(#barley)"/>
  } else if @has_sprouted {
    <path class="crop" d={outline} fill="url(#shoots)"/>
  }
}

pub view CropPatterns() {
  <defs>
    <pattern id="furrows" width="10" height="14" patternUnits="userSpaceOnUse">
      <path d="M0 12H10" stroke="#24150a" stroke-opacity="0.2" stroke-width="3"/>
    </pattern>
    <pattern id="shoots" width="26" height="28" patternUnits="userSpaceOnUse">
      <path d="M3 5l3 6 4-8M16 18l3 7 3-6" fill="none" stroke="#9cc468" stroke-width="1.5"/>
    </pattern>
    <pattern id="barley" width="26" height="56" patternUnits="userSpaceOnUse">
      for index, (x, y) in [(6, 27), (19, 55)] key index {
        <path
          d="M{x} {y}v-24m-4 0l4 5 4-5m-8 4l4 5 4-5m-8 4l4 5 4-5"
          fill="none"
          stroke="#edc95f"
          stroke-width="1.5"
        />
      }
    </pattern>
  </defs>
}
