// Ending the season, which can't be undone.
import widgets/dialog
import ../rules/land { Household }
import ../season
import ../story/outlook { outlook }

pub action seal_survey() {
  skip if running

  game = season.now
  landless = Household.all.count(household => not game.survey.has_plot(household))
  warning: Text = if landless > 0 {
    "With no plot, {landless.with_noun("household", "households")} will harvest nothing."
  } else {
    "No stake can be moved afterward."
  }

  is_agreed = await dialog.confirm(
    "Hand the survey to the scribe?",
    detail: ([warning] + outlook(game)).join("\n\n"),
    accept: "Go to the harvest",
    decline: "Not yet",
  )

  if is_agreed { season.play(game, :seal) }
}

// If another tab changes the game, the question is about a survey that's gone.
task withdraw_question {
  restart on season.now

  seal_survey.stop()
}

pub view SealOffer() {
  if season.now.survey.is_complete() {
    <p class="row">
      <b>"All ten stakes are in."</b>
      <button class="primary end" on.click={seal_survey()}>"Seal the survey"</button>
    </p>
  }
}
