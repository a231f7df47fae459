// Reshaping a map whose keys are pairs. Each function makes a new map, and leaves its argument as
// it was.

part of totalmap

// Returns the row for one first part, as a map from the second.
pub fn fix_first<A: Finite, B: Finite, V: Owned + Copy>(
  map: TotalMap<(A, B), V>,
  first: A,
) -> TotalMap<B, V> {
  claim every second: B { identical(result.get(second), map.get((first, second))) }

  TotalMap<B, V>.filled_by(second => map.get((first, second)))
}

// Returns the column for one second part, as a map from the first.
pub fn fix_second<A: Finite, B: Finite, V: Owned + Copy>(
  map: TotalMap<(A, B), V>,
  second: B,
) -> TotalMap<A, V> {
  claim every first: A { identical(result.get(first), map.get((first, second))) }

  TotalMap<A, V>.filled_by(first => map.get((first, second)))
}

// Returns the same values, with the two parts of each key the other way round.
pub fn swap_parts<A: Finite, B: Finite, V: Owned + Copy>(
  map: TotalMap<(A, B), V>,
) -> TotalMap<(B, A), V> {
  claim every first: A {
    every second: B {
      identical(result.get((second, first)), map.get((first, second)))
    }
  }

  TotalMap<(B, A), V>.filled_by(((second, first)) => map.get((first, second)))
}

// Folds the first part away. For each second part, it begins with `start`, and combines that with
// each first part and its value, in order. It stops if `combine` fails.
pub fn fold_first<A: Finite, B: Finite, V: Owned, R: Owned + Copy, E>(
  map: TotalMap<(A, B), V>,
  start: R,
  combine: fn(take R, A, V) -> R fails E,
) -> TotalMap<B, R> fails E {
  claim if succeeds {
    every second: B {
      identical(some(result.get(second)), column_total(map, second, A.key_count, start, combine))
    }
  }

  TotalMap<B, R>.filled_by(second => fold_column(map, second, start, combine))
}

// Folds the second part away, as `fold_first` does the first.
pub fn fold_second<A: Finite, B: Finite, V: Owned, R: Owned + Copy, E>(
  map: TotalMap<(A, B), V>,
  start: R,
  combine: fn(take R, B, V) -> R fails E,
) -> TotalMap<A, R> fails E {
  claim if succeeds {
    every first: A {
      identical(some(result.get(first)), row_total(map, first, B.key_count, start, combine))
    }
  }

  TotalMap<A, R>.filled_by(first => fold_row(map, first, start, combine))
}

fn fold_column<A: Finite, B: Finite, V: Owned, R: Owned + Copy, E>(
  map: TotalMap<(A, B), V>,
  second: B,
  start: R,
  combine: fn(take R, A, V) -> R fails E,
) -> R fails E {
  claim if succeeds {
    identical(some(result), column_total(map, second, A.key_count, start, combine))
  }

  var total = copy start
  for position in 0..A.key_count {
    invariant identical(some(total), column_total(map, second, position, start, combine))

    first = A.key_at(position)
    total = combine(total, first, map.get((first, second)))
  }

  total
}

fn fold_row<A: Finite, B: Finite, V: Owned, R: Owned + Copy, E>(
  map: TotalMap<(A, B), V>,
  first: A,
  start: R,
  combine: fn(take R, B, V) -> R fails E,
) -> R fails E {
  claim if succeeds {
    identical(some(result), row_total(map, first, B.key_count, start, combine))
  }

  var total = copy start
  for position in 0..B.key_count {
    invariant identical(some(total), row_total(map, first, position, start, combine))

    second = B.key_at(position)
    total = combine(total, second, map.get((first, second)))
  }

  total
}

// The claims are written in terms of these two. Each is what `start` becomes over the first `count`
// keys of a column or a row, or none if `combine` fails or panics on the way.

pub spec fn column_total<A: Finite, B: Finite, V: Owned, R: Owned + Copy, E>(
  map: TotalMap<(A, B), V>,
  second: B,
  count: Int,
  start: R,
  combine: fn(take R, A, V) -> R fails E,
) -> R? {
  require count <= A.key_count

  if count <= 0 { return some(start) }
  before = try column_total(map, second, count - 1, start, combine)
  first = A.key_at(count - 1)
  if map.get((first, second)) returns value and combine(before, first, value) returns after {
    return some(after)
  }

  none
}

pub spec fn row_total<A: Finite, B: Finite, V: Owned, R: Owned + Copy, E>(
  map: TotalMap<(A, B), V>,
  first: A,
  count: Int,
  start: R,
  combine: fn(take R, B, V) -> R fails E,
) -> R? {
  require count <= B.key_count

  if count <= 0 { return some(start) }
  before = try row_total(map, first, count - 1, start, combine)
  second = B.key_at(count - 1)
  if map.get((first, second)) returns value and combine(before, second, value) returns after {
    return some(after)
  }

  none
}
