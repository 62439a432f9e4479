// What every drawing is outlined in. A sheet can't read this, so style.css has it too, as --ink.
pub const ink: Literal = "#2f2216"
