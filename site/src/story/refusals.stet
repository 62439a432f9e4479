// Why a task can't be done, in the player's terms.
import ../rules/game { Refusal }
import ../rules/land { Boundary, Edge, bank_edge, narrowest_plot }

pub fn explain(refusal: Refusal) -> Text {
  match refusal {
    :season_over => "The season is over."
    :too_hot => "It's too hot for more work today."
    :already_done => "That's done already."
    :not_heard => "Hear them first."
    :side_unheard => "Hear both neighbors first."
    :loss_unknown => "You know of no loss to share."
    :nothing_to_measure => "No new sign has come up here."
    :not_proved => "Prove the old line first."
    :too_close(edge) => "Too close to the {landmark(edge)}. Each plot needs {narrowest_plot} knots."
  }
}

fn landmark(edge: Edge) -> Text {
  if edge == 0 { return "desert" }
  if edge == bank_edge { "river" } else { "{Boundary.all[edge - 1].title}'s stake" }
}
