// The two ships of a game, by name.

pub table Side | title: Str {
  alpha        | "Alpha"
  bravo        | "Bravo"
}

pub fn Side.other(self) -> Side {
  claim result != self

  if self is :alpha { :bravo } else { :alpha }
}

// One of something for each side.
pub data Both<T> { alpha: T, bravo: T }

pub fn Both.of(self, side: Side) -> edit T {
  if side is :alpha { @alpha } else { @bravo }
}

pub fn both<T>(make: fn(Side) -> T) -> Both<T> { Both { alpha: make(:alpha), bravo: make(:bravo) } }
