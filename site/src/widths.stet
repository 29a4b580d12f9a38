// The 5% rule. A ghost keeps the size of what was stared at, so it wouldn't fit a picture that has
// grown or shrunk.

// The width of the stage's picture, and the least and most that it has been since a stare began.
pub type Widths {
  pub readonly now: Size = 0,
  pub readonly least: Size = 0,
  pub readonly most: Size = 0,
}
  claim @least <= @now <= @most

pub fn Widths.new() -> Widths { Widths {} }

// Whether a width is within 5% of each that the picture has had.
pub fn Widths.are_near(self, width: Size) -> Bool { @most * 95 <= width * 100 <= @least * 105 }

pub fn Widths.add(edit self, width: Size) {
  (@now, @least, @most) = (width, min(@least, width), max(@most, width))
}

pub fn Widths.forget_earlier(edit self) { (@least, @most) = (@now, @now) }
