// Reshaping a map whose keys are pairs. Each function makes a new map, and leaves its argument as
// it was.

part of totalmap

// Returns the row for one first part, as a map from the second.
pub fn fix_first<A: Finite, B: Finite, V: Owned + Copy>(
  map: TotalMap<(A, B), V>,
  first: A,
) -> TotalMap<B, V> {
  claim every second: B { identical(result.get(second), map.get((first, second))) }

  TotalMap<B, V>.filled_by(second => map.get((first, second)))
}

// Returns the column for one second part, as a map from the first.
pub fn fix_second<A: Finite, B: Finite, V: Owned + Copy>(
  map: TotalMap<(A, B), V>,
  second: B,
) -> TotalMap<A, V> {
  claim every first: A { identical(result.get(first), map.get((first, second))) }

  TotalMap<A, V>.filled_by(first => map.get((first, second)))
}

// Returns the same values, with the two parts of each key the other way round.
pub fn swap_parts<A: Finite, B: Finite, V: Owned + Copy>(
  map: TotalMap<(A, B), V>,
) -> TotalMap<(B, A), V> {
  claim every first: A {
    every second: B {
      identical(result.get((second, first)), map.get((first, second)))
    }
  }

  TotalMap<(B, A), V>.filled_by(((second, first)) => map.get((first, second)))
}

// Folds the first part away. For each second part, it begins with `start`, and combines that with
// each first part and its value, in order. It stops if `combine` fails.
pub fn fold_first<A: Finite, B: Finite, V: Owned, R: Owned + Copy, E>(
  map: TotalMap<(A, B), V>,
  start: R,
  combine: fn(take R, A, V) -> R fails E,
) -> TotalMap<B, R> fails E {
  TotalMap<B, R>.filled_by(second => {
    fold_keys<A, R, E>(
      start,
      (take total, first) => combine(total, first, map.get((first, second))),
    )
  })
}

// Folds the second part away, as `fold_first` does the first.
pub fn fold_second<A: Finite, B: Finite, V: Owned, R: Owned + Copy, E>(
  map: TotalMap<(A, B), V>,
  start: R,
  combine: fn(take R, B, V) -> R fails E,
) -> TotalMap<A, R> fails E {
  TotalMap<A, R>.filled_by(first => {
    fold_keys<B, R, E>(
      start,
      (take total, second) => combine(total, second, map.get((first, second))),
    )
  })
}

fn fold_keys<K: Finite, R: Owned, E>(take start: R, step: fn(take R, K) -> R fails E) -> R fails E {
  var total = take start
  for position in 0..K.key_count { total = step(total, K.key_at(position)) }
  total
}
