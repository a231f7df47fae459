// Sets of keys, with one bit at each key's position.

part of totalmap

import bitset { BitSet }

pub type KeySet<K: Finite> { bits: BitSet }
  // No bit is set beyond the domain, where it would have no key.
  claim every position: Int {
    if @bits.has(position) { 0 <= position < K.key_count }
  }

// Two sets are equal if they have the same keys.
KeySet<K> is Equal {
  fn equals(self, other: Self) -> Bool {
    claim result == every key: K { @has(key) == other.has(key) }

    @has_all(other) and other.has_all(self)
  }
}

pub fn KeySet.empty() -> KeySet<K> {
  claim every key: K { not result.has(key) }

  KeySet { bits: BitSet.new() }
}

pub fn KeySet.full() -> KeySet<K> {
  claim every key: K { result.has(key) }

  KeySet<K>.empty().complement()
}

// Returns the set of these keys, which may be in any order, and may repeat.
pub fn KeySet.of(keys: [K]) -> KeySet<K> {
  claim every key: K {
    result.has(key) == any listed in keys { identical(listed, key) }
  }

  var set = KeySet<K>.empty()
  for key in keys { set.add(key) }
  set
}

// Returns the set of the keys that pass a test. It tries each key once, in order, and stops if the
// test fails.
pub fn KeySet.matching<K: Finite, E>(is_member: fn(K) -> Bool fails E) -> KeySet<K> fails E {
  claim if succeeds {
    every key: K { is_member(key) returns answer and result.has(key) == answer }
  }

  // It only fails as the test does, at the first key where that fails.
  claim if fails failure {
    any key: K {
      is_member(key) fails first and identical(failure, first) and every other: K {
        if other.position() < key.position() { is_member(other) returns _ }
      }
    }
  }

  var set = KeySet<K>.empty()
  for position in 0..K.key_count {
    invariant every other: K {
      if other.position() < position {
        is_member(other) returns answer and set.has(other) == answer
      } else {
        not set.has(other)
      }
    }

    key = K.key_at(position)
    if is_member(key) { set.add(key) }
  }

  set
}

// Returns the block of pairs that have one of these first parts and one of these second parts.
pub fn product<A: Finite, B: Finite>(firsts: KeySet<A>, seconds: KeySet<B>) -> KeySet<(A, B)> {
  claim every key: (A, B) {
    result.has(key) == (firsts.has(key.0) and seconds.has(key.1))
  }

  var pairs = KeySet<(A, B)>.empty()
  first_keys = firsts.keys()
  second_keys = seconds.keys()
  for row, first in first_keys {
    for column, second in second_keys {
      invariant every key: (A, B) {
        pairs.has(key)
          == ((first_keys[..row].has(key.0) and seconds.has(key.1))
            or (key.0 == first and second_keys[..column].has(key.1)))
      }

      pairs.add((first, second))
    }
  }

  pairs
}

pub fn KeySet.has(self, key: K) -> Bool { @bits.has(key.position()) }

// Adds a key, and returns true if it's new.
pub fn KeySet.add(edit self, key: K) -> ignorable Bool {
  claim result == not (old self).has(key)
  claim every other: K {
    @has(other) == (identical(other, key) or (old self).has(other))
  }

  proof position_identifies(key)
  @bits.add(key.position())
}

// Removes a key, and returns true if it was there.
pub fn KeySet.remove(edit self, key: K) -> ignorable Bool {
  claim result == (old self).has(key)
  claim every other: K {
    @has(other) == (not identical(other, key) and (old self).has(other))
  }

  proof position_identifies(key)
  @bits.remove(key.position())
}

// Returns the keys in order of position.
pub fn KeySet.keys(self) -> List<K> {
  claim every key: K {
    @has(key) == any listed in result { identical(listed, key) }
  }

  claim every j in 0..result.size {
    every i in 0..j { result[i].position() < result[j].position() }
  }

  @bits.list().map(position => K.key_at(known_position(position, K.key_count)))
}

pub fn KeySet.count(self) -> Size { @bits.count() }

pub fn KeySet.is_empty(self) -> Bool {
  claim result == every key: K { not @has(key) }

  first = @bits.first_from(0)
  prove if first is some(position) { @has(K.key_at(position)) }
  first is none
}

// Returns the rest of the domain.
pub fn KeySet.complement(self) -> KeySet<K> {
  // Every key is in exactly one of the two.
  claim every key: K { result.has(key) != @has(key) }

  KeySet { bits: @bits.complement(K.key_count) }
}

pub fn KeySet.union(self, other: KeySet<K>) -> KeySet<K> {
  claim every key: K { result.has(key) == (@has(key) or other.has(key)) }

  var bits = copy @bits
  bits.add_all(other.bits)
  KeySet { bits }
}

pub fn KeySet.intersection(self, other: KeySet<K>) -> KeySet<K> {
  claim every key: K { result.has(key) == (@has(key) and other.has(key)) }

  var bits = copy @bits
  bits.retain_all(other.bits)
  KeySet { bits }
}

// Returns the keys that aren't in `other`.
pub fn KeySet.difference(self, other: KeySet<K>) -> KeySet<K> {
  claim every key: K { result.has(key) == (@has(key) and not other.has(key)) }

  var bits = copy @bits
  bits.remove_all(other.bits)
  KeySet { bits }
}

// Returns true if every key of `other` is in this set.
pub fn KeySet.has_all(self, other: KeySet<K>) -> Bool {
  claim result == every key: K { @has(key) or not other.has(key) }

  prove every position in 0..K.key_count {
    other.bits.has(position) == other.has(K.key_at(position))
  }

  @bits.has_all(other.bits)
}

KeySet<K> is Shown {
  fn text(self) -> Text { "\{{@keys().map(key => key.label()).join(", ")}}" }
}
