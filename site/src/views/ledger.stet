// Every family's land, trust and likely harvest.
import fields
import extra/data_table { Column, column }
import ../art/people { look }
import ../rules/belief { expected_beds }
import ../rules/game { Game }
import ../rules/giving { gifts, received }
import ../rules/harvest { seedbed }
import ../rules/land { Household }
import ../rules/need { Need, looks_short, sacks_shown, shown_need }
import ../rules/trust { trust, willing_trust }
import ../season

pub data Account {
  household: Household,
  beds: Int,
  // Until the harvest this is what they expect, if they've said. Then it's what they really had.
  yardstick: Int?,
  moisture: Int,
  trust: Int,
  sacks: Int,
  // How many of those sacks were got from neighbors. It's negative for a giver.
  gift: Int,
  need: Need,
  is_short: Bool,
}

pub Account is fields.Fields

fn account(game: Game, household: Household) -> Account {
  Account {
    household,
    beds: game.survey.beds(household),
    yardstick: yardstick(game, household),
    moisture: seedbed(game, household),
    trust: trust(game, household),
    sacks: sacks_shown(game, household),
    gift: received(gifts(game), household),
    need: shown_need(game, household),
    is_short: looks_short(game, household),
  }
}

fn yardstick(game: Game, household: Household) -> Int? {
  if game.is_over { return game.village.old_beds(household) }
  if game.has_heard(household) { expected_beds(game, household) } else { none }
}

// The rows stay in the map's order, from the river to the desert.
fn figures(field: Str, heading: Str) -> Column {
  column(field, heading, sortable: false, numeric: true)
}

pub view Ledger() {
  live game = season.now
  live accounts = Household.all.reversed().map(household => account(@game, household))
  live columns = [
    column("household", "Family", sortable: false),
    figures("beds", "Beds"),
    figures("yardstick", if @game.is_over { "Had" } else { "Expects" }),
    figures("moisture", "Damp"),
    figures("trust", "Trust"),
    figures("sacks", "Harvest"),
  ]
  live table = data_table.table(@accounts, row => row.household.name, @columns)

  <section class="ledger">
    <h2>
      "Ledger "
      <small>
        "sacks grown"
        if @accounts.any(row => row.gift != 0) { " + got − given" }
        " / needed" if not @game.is_over { "; ≈ is a forecast" }
      </small>
    </h2>
    <data_table.Table table={@table} label="Ledger" cards={false}>
      view cell(row, field) { <Cell row={row} field={field}/> }
    </data_table.Table>
    <p class="total">
      "{@accounts.sum(row => row.beds)} staked + {@game.survey.unclaimed()} unclaimed = "
      <b>"{@game.survey.land()} beds of land"</b>
    </p>
  </section>
}

view Cell(row: Account, field: Str) {
  match field {
    "household" => {
      <i class="swatch" style.background-color={look(row.household).color}></i>
      {row.household.title}
    }
    "beds" => if row.beds > 0 { <b>{row.beds}</b> } else { "–" }
    "yardstick" => if row.yardstick is some(beds) { {beds} } else { "?" }
    "moisture" => "{row.moisture}%"
    "trust" => {
      <span class="gauge" class.willing={row.trust >= willing_trust}>
        <i style.width="{row.trust}%"></i>
      </span>
      <span class="points">{row.trust}</span>
    }
    "sacks" => <Harvest row={row}/>
    // There are no other columns, but a match on text needs this.
    else => {}
  }
}

view Harvest(row: Account) {
  <span class.hungry={row.is_short}>
    if row.beds == 0 and not season.now.is_over { "≈" }
    if row.gift != 0 {
      sign = if row.gift > 0 { "+" } else { "−" }
      <span class="gift">"{row.sacks - row.gift} {sign} {row.gift.abs()} ="</span>
      " "
    }
    "{row.sacks} / "
    match row.need {
      :unknown => "?"
      :own_word(needed) => <i class="own-word">"says {needed}"</i>
      :known(needed) => "{needed}"
    }
  </span>
}
