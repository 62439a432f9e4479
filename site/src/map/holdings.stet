// The households, each on its own ground.
import ../art/people { Villager, look }
import ../desk
import ../rules/land { Household }
import ../season
import ./layout { along_x, depth_y }

// Before there are stakes, people stand at even distances, so that they give nothing away.
pub view Holder(household: Household) {
  live survey = season.now.survey
  live near = @survey.estimate(household.inland_edge).depth(5)
  live far = @survey.estimate(household.river_edge).depth(5)

  <g
    class="holder"
    on.click={desk.visit(household)}
    style.transform="translate({along_x(5) - 52}px, {depth_y((@near + @far) / 2)}px)"
  >
    <g transform="translate(0 29) scale(0.5)"><Villager household={household}/></g>
    <text class="name" x="32" y="2" fill={look(household).color}>{household.title}</text>
  </g>
}
