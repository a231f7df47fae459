// Laws about several calls, worded as the harm that must never happen. This file is only here for
// its proofs, and the package's users can't import it.
import ./totalmap {
  Below, Builder, Either, Finite, KeyList, KeySet, Listed, TotalMap, set_column, set_row,
}

// Two sources that disagree never yield a map, whatever the builder held before.
pub fn disagree<K: Finite>(
  edit builder: Builder<K, Int>,
  key: K,
  one: Int,
  other: Int,
) -> TotalMap<K, Int> {
  claim if one != other { fails }

  builder.set(key, one, "one")
  builder.set(key, other, "other")
  builder.finish()
}

// If a row and a column both make it into a map, neither has overwritten the other.
pub fn cross<A: Finite, B: Finite>(
  edit builder: Builder<(A, B), Int>,
  first: A,
  row: TotalMap<B, Int>,
  second: B,
  column: TotalMap<A, Int>,
) -> TotalMap<(A, B), Int> {
  claim if succeeds {
    every key: B { result.get((first, key)) == row.get(key) }
  }

  claim if succeeds {
    every key: A { result.get((key, second)) == column.get(key) }
  }

  set_row(edit builder, first, row, "row")
  set_column(edit builder, second, column, "column")
  builder.finish()
}

// A set and its complement cover a builder between them, and leave no key missing.
pub fn cover<K: Finite>(edit builder: Builder<K, Int>, keys: KeySet<K>) -> Bool {
  claim result

  builder.set_slice(keys, 1, "inside")
  builder.set_slice(keys.complement(), 0, "outside")
  builder.missing().is_empty()
}

pub type Day = mon | tue | wed | thu | fri | sat | sun
pub type Regions {}

pub Regions is KeyList {
  Item = Text
  items = ["north", "south", "east"]
}

// A domain that uses every kind of key, and every way to compose them.
pub type Mixed = (Either<Day, Listed<Regions>?>, (Below<24>, Bool)?)

// A lookup can't panic either.
pub fn look_up(map: TotalMap<Mixed, Int>, key: Mixed) -> Int {
  claim never panics

  map.get(key)
}
