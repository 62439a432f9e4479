// Which of a quarrel's two stories is true in this flood.
part of game

// This is private, so the rest of the program can learn who's in the wrong only from the daybook.
fn true_story(seed: Seed, boundary: Boundary) -> Story {
  claim result.boundary == boundary

  // Streams 0 and 1 grow the village and its signs, and each quarrel has one of its own.
  var rng = random.stream(seed, 1 + boundary.edge)
  Story.all[2 * Int(boundary) + rng.below(2)]
}
