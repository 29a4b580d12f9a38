"""The heading of each screen, by which the scripts know it."""
WELCOME = "Colors That Are Not There"
STUDIO = "Painted for your eyes"
TYPICAL_STUDIO = "Painted for typical eyes"

REST = "Rest your eyes"
STARE = "Keep your eyes on the dot"
PAUSED = "Paused"

GHOST = "Match the ghost"

# This one goes on with a time.
MARKED = "It lasted"

# A landscape that has turned gray says the first while it's left in peace, and then the second.
# While it's held, it says what a stare does.
GRAY = "Keep looking at the dot"
BLOOMED = "There's no color in this picture"
