// The two players, and a container that has one thing for each of them.

// `vent_x` is how far the player's vent is from the middle of the seabed.
pub table Side | title: Str | vent_x: Int {
  pink         | "Pink"     | -130
  blue         | "Blue"     | 130
}

pub fn Side.rival(self) -> Side {
  if self == :pink { :blue } else { :pink }
}

pub data Both<T> { pink: T, blue: T }

pub fn Both.of(self, side: Side) -> edit T {
  if side == :pink { @pink } else { @blue }
}
