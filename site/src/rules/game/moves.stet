// What the player can do. A save holds moves by these names, so the names can't change.
part of game

pub type Task =
  | hear(Household)
  | challenge(Household)
  | ask_to_share(Household)
  | measure(Boundary)
  | sound_river
  | stake(boundary: Boundary, dike: Dike, knot: Int)
  | dig(Boundary)
  | rule(boundary: Boundary, against: Side)

pub type Move = work(Task) | wait | seal
