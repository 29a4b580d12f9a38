// Which landscape is meant, and how it's being looked at.

pub table Place | title: Str {
  lake          | "Mountain lake"
  fields        | "Summer fields"
  coast         | "Evening coast"
}

// The seed moves the hills, the trees and the clouds.
pub data Scene { place: Place = :lake, seed: Int = 0 }

pub type Look = painted | gray | predicted | wanted
