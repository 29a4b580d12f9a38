// What's holding a landscape that has turned gray.
part of session

// A way of holding a landscape, to bring its paint back. A pointer is a finger or the mouse.
pub type Hold = arrow | pointer(id: Int)

// A hold that begins any earlier does nothing, so that a resting thumb can't cost the bloom.
pub fn Session.hold(edit self, way: Hold) {
  claim every other: Hold {
    @holds.has(other)
      == ((old @holds).has(other) or (other == way and @screen is :blooming(_) | :topping_up(_)))
  }

  claim identical(self, Session { ..old self, holds: @holds })

  if @screen.can_be_held() { _ = @holds.add(way) }
}

pub fn Session.let_go(edit self, way: Hold) {
  claim every other: Hold {
    @holds.has(other) == ((old @holds).has(other) and other != way)
  }

  claim identical(self, Session { ..old self, holds: @holds })

  _ = @holds.swap_remove(way)
}
