// Scores are kept in the narrowest type that holds them all, so that a vector has many.

// A lane that's too narrow for a score is left at its greatest value, and is then full.
pub trait Lane: Plain + Ordered {
  of_score(score: u16) -> Self
  score(self) -> Int
  plus(self, other: Self) -> Self
  is_full(self) -> Bool
}

pub u16 is Lane {
  fn of_score(score: u16) -> u16 { score }
  fn score(self) -> Int { self }
  fn plus(self, other: u16) -> u16 { @saturating_add(other) }
  fn is_full(self) -> Bool { self == u16.max_value() }
}

pub u32 is Lane {
  fn of_score(score: u16) -> u32 { score }
  fn score(self) -> Int { self }
  fn plus(self, other: u32) -> u32 { @saturating_add(other) }
  fn is_full(self) -> Bool { self == u32.max_value() }
}

pub Int is Lane {
  fn of_score(score: u16) -> Int { score }
  fn score(self) -> Int { self }
  fn plus(self, other: Int) -> Int { self + other }
  fn is_full(self) -> Bool { false }
}

pub simd fn has_full_lane<T: Lane>(lanes: [T]) -> Bool {
  claim every lane in lanes {
    if lane.is_full() { result }
  }

  var greatest = T.of_score(0)
  for lane in lanes { greatest = max(greatest, lane) }
  greatest.is_full()
}
