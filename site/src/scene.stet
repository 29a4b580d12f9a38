// Which landscape is meant, and how it's being looked at.

pub table Place | title: Str {
  lake          | "Mountain lake"
  fields        | "Summer fields"
  coast         | "Evening coast"
}

// The seed moves the hills, the trees and the clouds.
pub data Scene { place: Place = :lake, seed: Int = 0 }

pub table Look | title: Str  | caption: Str {
  painted      | "Painted"   | "What you'll stare at."
  gray         | "Gray"      | "All that's on the screen afterward."
  predicted    | "Predicted" | "What your ghosts should make of the gray."
  wanted       | "Wanted"    | "The natural shades that it aims for."
}
