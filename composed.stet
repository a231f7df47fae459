// The three ways to build a larger domain: pairs, alternatives and optional keys. Each is proved
// one to one for any parts that are, so they can be nested to any depth.
//
// Each `position` reads `Self.key_count` first. That costs nothing, and tells the prover that the
// count didn't overflow, which would have stopped the build.

part of totalmap

import type_parts { Optional }

pub type Pair<A, B> = (A, B)

// Pairs are in order of their first part, and then of their second.
pub Pair<A: Finite, B: Finite> is Finite {
  key_count = A.key_count * B.key_count

  fn position(self) -> Size {
    _ = Self.key_count
    self.0.position() * B.key_count + self.1.position()
  }

  fn key_at(position: Size) -> Self {
    (A.key_at(position / B.key_count), B.key_at(position % B.key_count))
  }

  fn label(self) -> Text { "({self.0.label()}, {self.1.label()})" }
  fn label_shape() -> Shape { :pair(part_of<A>(), part_of<B>()) }
}

// A key from one domain or from another. The two sides stay apart even if they're the same domain.
pub type Either<A, B> = left(A) | right(B)

// All the left keys come before the right ones.
pub Either<A: Finite, B: Finite> is Finite {
  key_count = A.key_count + B.key_count

  fn position(self) -> Size {
    _ = Self.key_count
    match self {
      :left(key) => key.position()
      :right(key) => A.key_count + key.position()
    }
  }

  fn key_at(position: Size) -> Self {
    if position < A.key_count {
      :left(A.key_at(position))
    } else {
      :right(B.key_at(position - A.key_count))
    }
  }

  fn label(self) -> Text {
    match self {
      :left(key) => "left({key.label()})"
      :right(key) => "right({key.label()})"
    }
  }

  fn label_shape() -> Shape { :either(part_of<A>(), part_of<B>()) }
}

// None comes first.
pub Optional<K: Finite> is Finite {
  key_count = 1 + K.key_count

  fn position(self) -> Size {
    _ = Self.key_count
    if self is some(key) { 1 + key.position() } else { 0 }
  }

  fn key_at(position: Size) -> Self {
    if position == 0 { none } else { some(K.key_at(position - 1)) }
  }

  fn label(self) -> Text {
    if self is some(key) { "some({key.label()})" } else { "none" }
  }

  fn label_shape() -> Shape { :optional(part_of<K>()) }
}
