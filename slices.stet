// Assigning a whole slice of a builder's keys at once. Each key is treated as `Builder.set` would
// treat it, in order of position, so a conflict at one key doesn't keep the rest from being set.

part of totalmap

// Gives one value to every key in a set.
pub fn Builder.set_slice(edit self, keys: KeySet<K>, value: V, source: Str) {
  claim every key: K {
    if keys.has(key) { @has_taken(old self, key, value, source) } else { @has_left(old self, key) }
  }

  claim identical(@conflicts, old @conflicts + slice_clashes(old self, keys.keys(), value, source))

  shared_source = Frozen.of(Text(source))
  listed = keys.keys()
  for done, key in listed {
    invariant every other: K {
      if keys.has(other) and (done == listed.size or other.position() < listed[done].position()) {
        @has_taken(old self, other, value, source)
      } else {
        @has_left(old self, other)
      }
    }

    // A key comes up only once, so it clashes with what it had before the call, if with anything.
    invariant identical(
      @conflicts,
      old @conflicts + slice_clashes(old self, listed[..done], value, source),
    )

    @assign(key, value, shared_source)
  }
}

// Gives one value to the keys that a pattern names. `set_slice` would do, but a KeySet takes time
// for all the keys that come before its own.
fn Builder.set_selection(edit self, keys: Selection, value: V, source: Str) {
  claim every key: K {
    if keys.has(key.position(), keys.count) {
      @has_taken(old self, key, value, source)
    } else {
      @has_left(old self, key)
    }
  }

  shared_source = Frozen.of(Text(source))
  for index in 0..keys.count {
    @assign(K.key_at(known_position(keys.position(index), K.key_count)), value, shared_source)
  }
}

// Assigns every key that has this first part. It's the opposite of `fix_first`.
pub fn set_row<A: Finite, B: Finite, V: Owned + Copy + Equal>(
  edit builder: Builder<(A, B), V>,
  first: A,
  row: TotalMap<B, V>,
  source: Str,
) {
  claim every key: (A, B) {
    if identical(key.0, first) {
      builder.has_taken(old builder, key, row.get(key.1), source)
    } else {
      builder.has_left(old builder, key)
    }
  }

  claim identical(
    builder.conflicts,
    old builder.conflicts + row_clashes(old builder, first, key_order<B>(), row, source),
  )

  shared_source = Frozen.of(Text(source))
  for position, value in row.values {
    invariant identical(
      builder.conflicts,
      old builder.conflicts
        + row_clashes(old builder, first, key_order<B>()[..position], row, source),
    )
    invariant every key: (A, B) {
      if identical(key.0, first) and key.1.position() < position {
        builder.has_taken(old builder, key, row.get(key.1), source)
      } else {
        builder.has_left(old builder, key)
      }
    }

    builder.assign((first, B.key_at(position)), value, shared_source)
  }
}

// Assigns every key that has this second part. It's the opposite of `fix_second`.
pub fn set_column<A: Finite, B: Finite, V: Owned + Copy + Equal>(
  edit builder: Builder<(A, B), V>,
  second: B,
  column: TotalMap<A, V>,
  source: Str,
) {
  claim every key: (A, B) {
    if identical(key.1, second) {
      builder.has_taken(old builder, key, column.get(key.0), source)
    } else {
      builder.has_left(old builder, key)
    }
  }

  claim identical(
    builder.conflicts,
    old builder.conflicts + column_clashes(old builder, second, key_order<A>(), column, source),
  )

  shared_source = Frozen.of(Text(source))
  for position, value in column.values {
    invariant identical(
      builder.conflicts,
      old builder.conflicts
        + column_clashes(old builder, second, key_order<A>()[..position], column, source),
    )
    invariant every key: (A, B) {
      if identical(key.1, second) and key.0.position() < position {
        builder.has_taken(old builder, key, column.get(key.0), source)
      } else {
        builder.has_left(old builder, key)
      }
    }

    builder.assign((A.key_at(position), second), value, shared_source)
  }
}

// These three list the conflicts that assigning some keys would raise, in the order of those keys.
// The claims above say that a call keeps the conflicts that it found, and adds just these.

pub spec fn slice_clashes<K: Finite, V: Owned + Copy + Equal>(
  builder: Builder<K, V>,
  keys: [K],
  value: V,
  source: Str,
) -> [Conflict<K, V>] {
  keys.flat_map(key => builder.clash(key, Assignment { value, source }))
}

pub spec fn row_clashes<A: Finite, B: Finite, V: Owned + Copy + Equal>(
  builder: Builder<(A, B), V>,
  first: A,
  seconds: [B],
  row: TotalMap<B, V>,
  source: Str,
) -> [Conflict<(A, B), V>] {
  seconds.flat_map(second => builder.clash((first, second), Assignment {
    value: row.get(second),
    source,
  }))
}

pub spec fn column_clashes<A: Finite, B: Finite, V: Owned + Copy + Equal>(
  builder: Builder<(A, B), V>,
  second: B,
  firsts: [A],
  column: TotalMap<A, V>,
  source: Str,
) -> [Conflict<(A, B), V>] {
  firsts.flat_map(first => builder.clash((first, second), Assignment {
    value: column.get(first),
    source,
  }))
}
