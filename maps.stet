// The map itself: one array, with a value at each key's position.

part of totalmap

pub type TotalMap<K: Finite, V: Owned> { values: List<V> } where values.size == K.key_count

// Two maps are equal if they have equal values at every key.
TotalMap is Equal

// Gives every key the same value.
pub fn TotalMap.filled<K: Finite, V: Owned + Copy>(value: V) -> TotalMap<K, V> {
  claim every key: K { identical(result.get(key), value) }

  TotalMap { values: List.filled(K.key_count, value) }
}

// Calls `value_for` once for each key, in order, and stops if it fails.
pub fn TotalMap.filled_by<K: Finite, V: Owned, E>(value_for: fn(K) -> V fails E) -> TotalMap<K, V>
    fails E {
  claim if succeeds {
    every key: K {
      value_for(key) returns _ and identical(result.get(key), value_for(key))
    }
  }

  var values = List<V>()
  values.reserve(K.key_count)
  for position in 0..K.key_count {
    invariant values.size == position
    invariant every key: K {
      if key.position() < position {
        value_for(key) returns _ and identical(values[key.position()], value_for(key))
      }
    }

    values.push(value_for(K.key_at(position)))
  }

  TotalMap { values }
}

// Returns the value itself and not a copy, so `map.get(key) += 1` changes it in place.
pub fn TotalMap.get(self, key: K) -> edit V { @values[known_position(key.position(), K.key_count)] }

// Replaces a key's value, and returns the one that it had.
pub fn TotalMap.put(edit self, key: K, take value: V) -> ignorable V {
  claim identical(@get(key), old value) and identical(result, (old self).get(key))
  claim every other: K {
    identical(other, key) or identical(@get(other), (old self).get(other))
  }

  proof position_identifies(key)
  replace(edit @get(key), value)
}

// Borrows the array, in which each value is at its key's position.
pub fn TotalMap.values(self) -> [V] {
  claim result.size == K.key_count
  claim every key: K { identical(result[key.position()], @get(key)) }

  @values
}

// Calls `visit` with each key and its value, in order, and stops if it fails.
pub fn TotalMap.each<K: Finite, V: Owned, E>(self, visit: fn(K, V) fails E) fails E {
  for position, value in @values { visit(K.key_at(position), value) }
}

// Makes a map with the same keys, and a new value for each.
pub fn TotalMap.map<K: Finite, V: Owned, R: Owned, E>(
  self,
  convert: fn(K, V) -> R fails E,
) -> TotalMap<K, R> fails E {
  claim if succeeds {
    every key: K { identical(result.get(key), convert(key, @get(key))) }
  }

  TotalMap<K, R>.filled_by(key => convert(key, @get(key)))
}

TotalMap<K: Finite, V: Owned + Shown> is Shown {
  fn text(self) -> Text {
    entries = all_keys<K>().map(key => "{key.label()}: {@get(key)}")
    "\{{entries.join(", ")}}"
  }
}
