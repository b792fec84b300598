// The two players, and a container that has one thing for each of them.

// `outward` is the direction from the middle of the seabed to the player's vent.
pub table Side | title: Str | outward: F64 {
  pink         | "Pink"     | -1.0
  blue         | "Blue"     | 1.0
}

pub fn Side.rival(self) -> Side {
  if self == :pink { :blue } else { :pink }
}

pub data Both<T> { pink: T, blue: T }

pub fn Both.of(self, side: Side) -> edit T {
  if side == :pink { @pink } else { @blue }
}
