// The words that teach the game: a prologue, the rules, and the map's legend.
import widgets/dialog
import ../art/people { Portrait, nebet }
import ../season

pub view Prologue() {
  <article class="prologue">
    <Portrait who={nebet} trust={70}/>
    <p class="opening">
      "The Nile has gone down, and the boundary stakes have gone with it. Six households are"
      " standing in the mud, and every one of them remembers its field generously."
    </p>
    <p>
      "You carry the knotted rope. Old Nebet, who painted birds on tomb walls for thirty years,"
      " follows with her brushes. You have twelve mornings, with four tasks in each."
    </p>
    <Choices/>
    <button class="primary" on.click={_ = season.begin(season.now, season.seed)}>
      "Take up the rope"
    </button>
  </article>
}

view Choices() {
  <dl>
    <dt>"Hear"</dt>
    <dd>"a household, and its memory goes on your map. One of the six is lying."</dd>
    <dt>"Wait"</dt>
    <dd>
      "and seedlings and birds give away the old lines. They never lie, but the soil is drying."
    </dd>
    <dt>"Measure"</dt>
    <dd>"one sign to test a memory, or two to prove a line to both neighbors."</dd>
    <dt>"Stake"</dt>
    <dd>"both ends of all five boundaries. Nobody can sow until their plot is closed."</dd>
    <dt>"Settle"</dt>
    <dd>"old quarrels, and neighbors at peace will feed the hungry."</dd>
  </dl>
}

pub view HowToPlay(on.close) {
  <dialog.Dialog class="help" aria-label="How to play" on.close={on.close()}>
    <div class="stack">
      <h2 tabindex="-1" autofocus>"How to play"</h2>
      <Choices/>
      <p>
        <b>"Land "</b>
        "is counted in beds. Moving one stake by one knot hands one bed to the neighbor."
      </p>
      <p>
        <b>"Harvest "</b>
        "is four sacks a bed, times how damp the soil was at sowing. High ground dries first, and"
        " moving a stake means sowing again. A forecast supposes that unclaimed ground is split"
        " evenly and sown today."
      </p>
      <p>
        <b>"Need "</b>
        "is “?” until you hear a household. Then it's marked “says”, since you have only their own"
        " word for it. The true need shows once you've proved every edge of their old field, or"
        " the season is over. A harvest that's below the need shown, after any gifts, is bold and"
        " red."
      </p>
      <p>
        <b>"Trust "</b>
        "grows when you listen, prove lines and give people what they expect. They expect what"
        " they remember, until you prove otherwise or they agree to less. Calling an honest"
        " neighbor a liar costs dearly."
      </p>
      <p>
        <b>"Quarrels "</b>
        "lie along all five boundaries, and in each, one neighbor is in the wrong. That has nothing"
        " to do with who the liar is."
      </p>
      <p>
        <b>"Dig "</b>
        "along a proved line, once, and read the new plate with care. Any plot beside that line"
        " that's already sown must be sown again that morning."
      </p>
      <p>
        <b>"Rule "</b>
        "against one neighbor when you've heard both, whether or not you've dug. It can't be undone."
        " The one that you rule for gains 10 trust. If you're right, the other loses 15, and they're"
        " at peace. If you're wrong, the other loses 25, and they're embittered."
      </p>
      <p>
        <b>"Gifts "</b>
        "come after the harvest, so the ledger's forecasts leave them out. From Merit up to Ipuy,"
        " whoever is below their true need takes the nearest spare sacks, across any unbroken run"
        " of boundaries at peace. Who's fed goes by the sacks after giving."
      </p>
      <p>
        <b>"Before sealing "</b>
        "you're told who looks likely to go short after the gifts, going by the needs that the"
        " ledger shows. It costs nothing to look and answer “Not yet”."
      </p>
      <button on.click={on.close()}>"Back to the mud"</button>
    </div>
  </dialog.Dialog>
}

pub view Legend() {
  <ul class="legend">
    <li><i class="key-memory"></i>"A memory"</li>
    <li><i class="key-truth"></i>"True old line"</li>
    <li><i class="key-cord"></i>"Your staked line"</li>
  </ul>
}
