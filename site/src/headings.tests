// The heading of each screen, by which the page tests know it.
pub const welcome = "Colors That Are Not There"
pub const studio = "Painted for your eyes"
pub const typical_studio = "Painted for typical eyes"

pub const rest = "Rest your eyes"
pub const stare = "Keep your eyes on the dot"
pub const paused = "Paused"

pub const ghost = "Match the ghost"

// This is for a fade that's marked as soon as its ghost has been reached.
pub const marked = "It lasted 0.6 s"

// A landscape that has turned gray says the first while it's left in peace, and then the second.
pub const gray = "Keep looking at the dot"
pub const bloomed = "There's no color in this picture"
