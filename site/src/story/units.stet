// Areas and distances in words, for the story and the views alike.
import ../rules/finds { Find }

pub fn beds(count: Int) -> Text { count.with_noun("bed", "beds") }

pub fn knots(tenths: Int) -> Text { "{tenths / 10}.{tenths % 10} knots" }

pub fn distance(find: Find) -> Text { knots(find.depth) }
