part of totalmap

import type_parts { Nothing }

// A domain: a type whose values correspond one to one with the positions from 0 up to `key_count`.
// Maps, sets and builders find a key's place by the claims here alone. Reading also relies on the
// labels, about which nothing is claimed here, so it refuses one that's shared or could be misread.
pub trait Finite: Plain + Key reads, builds {
  const key_count: Size

  // Every key has a position in the array.
  position(self) -> Size uses nothing
    claim result < Self.key_count

  // Every position has a key, and only one.
  key_at(position: Size) -> Self uses nothing
    require position < Self.key_count
    claim result.position() == position
    claim every key: Self {
      if key.position() == position { identical(key, result) }
    }

  // How a message names the key. Optionals aren't Shown, so that trait wouldn't cover every domain.
  label(self) -> Text uses nothing

  // How labels lead back to keys. Without a better way, they're compared with each key's own.
  internal label_shape() -> Shape uses nothing { :simple(labeled_vocabulary<Self>()) }
}

// No two keys share a position.
pub proof fn position_identifies<K: Finite>(key: K) {
  claim if key.position() returns position {
    identical(K.key_at(position), key) and every other: K {
      if other.position() == position { identical(other, key) }
    }
  }
}

// These three reach the members of any domain. A dot doesn't find them on a plain variant.
pub fn key_count<K: Finite>() -> Size { K.key_count }

pub fn position_of<K: Finite>(key: K) -> Size {
  claim result < K.key_count and identical(K.key_at(result), key)

  key.position()
}

// Returns none if the position is outside the domain.
pub fn key_at<K: Finite>(position: Int) -> K? {
  claim (result is not none) == (0 <= position < K.key_count)
  claim if result is some(key) { key.position() == position }

  if 0 <= position < K.key_count { some(K.key_at(position)) } else { none }
}

// Returns all of a domain's keys, in order of position.
pub fn all_keys<K: Finite>() -> List<K> {
  claim result.size == K.key_count
  claim every key: K { identical(result[key.position()], key) }

  List.filled_by(K.key_count, position => K.key_at(position))
}

// The same list for claims to use, since a proof can't take it that `all_keys` has enough memory.
pub spec fn key_order<K: Finite>() -> [K] {
  claim result.size == K.key_count
  claim every position in 0..K.key_count { identical(result[position], K.key_at(position)) }

  range_list(0, K.key_count).map(position => K.key_at(position))
}

// A variant whose cases hold nothing is a list of keys already, and can't omit or repeat one.
every variant of Nothing is Finite {
  key_count = Self.facts.size

  fn position(self) -> Size {
    match self {
      for case(_) => case.index
    }
  }

  fn key_at(position: Size) -> Self {
    match Int(position) {
      for case in Self => case { for _ => never }
      else => never
    }
  }

  fn label(self) -> Text {
    match self {
      for case(_) => case.name
    }
  }
}

pub Bool is Finite {
  key_count = 2

  fn position(self) -> Size {
    if self { 1 } else { 0 }
  }

  fn key_at(position: Size) -> Bool { position == 1 }
  fn label(self) -> Text { "{self}" }
}

// The numbers from 0 to n - 1, such as `Below<24>` for the hours of a day.
pub type Below<n> = distinct Int where 0 <= Int(it) < n

pub Below<n> is Finite {
  key_count = n
  fn position(self) -> Size { Int(self) }
  fn key_at(position: Size) -> Self { Below<n>(position) }
  fn label(self) -> Text { "{self}" }
  fn label_shape() -> Shape { :simple(:numbers(n)) }
}
