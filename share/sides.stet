// A survey has two sides, each with its own wording and its own group of people.

pub table Side | letter: Str {
  a            | "A"
  b            | "B"
}

// One of something for each side.
pub data Pair<T> { a: T, b: T }

pub fn Pair.at<T: Copy>(self, side: Side) -> T {
  match side {
    :a => @a
    :b => @b
  }
}

pub fn pair_by<T: Owned>(value_for: fn(Side) -> T) -> Pair<T> {
  Pair { a: value_for(:a), b: value_for(:b) }
}

pub fn total(counts: Pair<Int>) -> Int { counts.a + counts.b }
