// Laws about several calls, worded as the harm that must never happen. This file is only here for
// its proofs, and the package's users can't import it.
import ./totalmap {
  Below, Builder, Either, Finite, KeyList, KeySet, Listed, TotalMap, all_keys, column_total,
  fix_first, fix_second, fold_first, fold_second, key_at, key_count, position_identifies,
  position_of, product, set_column, set_row, swap_parts, has_clear_labels, are_told_apart,
  bools_have_clear_labels, lists_have_clear_labels, numbers_are_whole,
  alternatives_have_clear_labels, pairs_have_clear_labels, optionals_have_clear_labels,
}

// Keys never change places, so a saved position or array keeps its meaning, and a fold its order.
// `position` always returns, but the prover can't see that an overflowing count stops the build.
pub proof fn pairs_go_row_by_row<A: Finite, B: Finite>(one: (A, B), other: (A, B)) {
  claim if one.position() returns i and other.position() returns j {
    (i < j) == ((one.0.position(), one.1.position()) < (other.0.position(), other.1.position()))
  }
}

pub proof fn lefts_come_first<A: Finite, B: Finite>(one: Either<A, B>, other: Either<A, B>) {
  claim if one.position() returns i and other.position() returns j {
    match (one, other) {
      (:left(a), :left(b)) => (i < j) == (a.position() < b.position())
      (:right(a), :right(b)) => (i < j) == (a.position() < b.position())
      else => (i < j) == (one is :left(_))
    }
  }
}

pub proof fn none_comes_first<K: Finite>(one: K?, other: K?) {
  claim if Finite.position(one) returns i and Finite.position(other) returns j {
    match (one, other) {
      (some(a), some(b)) => (i < j) == (a.position() < b.position())
      else => (i < j) == (other is not none)
    }
  }
}

// Two sources that disagree never yield a map, whatever the builder held before.
pub fn disagree<K: Finite>(
  edit builder: Builder<K, Int>,
  key: K,
  one: Int,
  other: Int,
) -> TotalMap<K, Int> {
  claim if one != other { fails }

  builder.set(key, one, "one")
  builder.set(key, other, "other")
  builder.finish()
}

// If a row and a column both make it into a map, neither has overwritten the other.
pub fn cross<A: Finite, B: Finite>(
  edit builder: Builder<(A, B), Int>,
  first: A,
  row: TotalMap<B, Int>,
  second: B,
  column: TotalMap<A, Int>,
) -> TotalMap<(A, B), Int> {
  claim if succeeds {
    every key: B { result.get((first, key)) == row.get(key) }
  }

  claim if succeeds {
    every key: A { result.get((key, second)) == column.get(key) }
  }

  set_row(edit builder, first, row, "row")
  set_column(edit builder, second, column, "column")
  builder.finish()
}

// A conflict is never lost: whatever is assigned after it, the builder fails and reports it.
pub fn carry_on<A: Finite, B: Finite>(
  edit builder: Builder<(A, B), Int>,
  key: (A, B),
  keys: KeySet<(A, B)>,
  row: TotalMap<B, Int>,
  column: TotalMap<A, Int>,
  value: Int,
) -> TotalMap<(A, B), Int> {
  claim if not (old builder.conflicts).is_empty() { fails }
  claim if fails report { (old builder.conflicts).is_prefix_of(report.conflicts) }

  builder.set(key, value, "entry")
  builder.set_slice(keys, value, "slice")
  set_row(edit builder, key.0, row, "row")
  set_column(edit builder, key.1, column, "column")
  builder.finish()
}

// A table that's complete and consistent is never refused, even if every key is given twice.
pub fn restate<K: Finite>(table: TotalMap<K, Int>) -> TotalMap<K, Int> {
  claim succeeds and every key: K { result.get(key) == table.get(key) }

  var builder = Builder<K, Int>.new()
  for position in 0..K.key_count {
    invariant builder.conflicts.is_empty()
    invariant every key: K {
      if key.position() < position {
        builder.assignment(key) is some(given) and given.value == table.get(key)
      } else {
        builder.assignment(key) is none
      }
    }

    key = K.key_at(position)
    builder.set(key, table.get(key), "one")
    builder.set(key, table.get(key), "other")
  }

  builder.finish()
}

// A set and its complement cover a builder between them, and leave no key missing.
pub fn cover<K: Finite>(edit builder: Builder<K, Int>, keys: KeySet<K>) -> Bool {
  claim result

  builder.set_slice(keys, 1, "inside")
  builder.set_slice(keys.complement(), 0, "outside")
  builder.missing().is_empty()
}

// No lower value or source shows through an upper one, whichever two are laid together first.
pub fn stack<K: Finite>(
  top: Builder<K, Int>,
  middle: Builder<K, Int>,
  bottom: Builder<K, Int>,
  is_top_first: Bool,
) -> Builder<K, Int> {
  claim every key: K {
    result.assignment(key)
      == (top.assignment(key) else middle.assignment(key) else bottom.assignment(key))
  }

  if is_top_first {
    top.laid_over(middle).laid_over(bottom)
  } else {
    top.laid_over(middle.laid_over(bottom))
  }
}

// A layer neither opens a gap nor hides one.
pub fn gaps_in_layers<K: Finite>(upper: Builder<K, Int>, lower: Builder<K, Int>) -> KeySet<K> {
  claim every key: K {
    result.has(key) == (upper.assignment(key) is none and lower.assignment(key) is none)
  }

  upper.laid_over(lower).missing()
}

// Exceptions never spoil a sound table, and never let a layer that contradicts itself yield a map.
pub fn make_exceptions<K: Finite>(
  base: Builder<K, Int>,
  exceptions: Builder<K, Int>,
) -> TotalMap<K, Int> {
  claim if base.finish() returns _ and exceptions.conflicts.is_empty() { succeeds }
  claim every conflict in base.conflicts + exceptions.conflicts {
    fails report and report.conflicts.has(conflict)
  }

  exceptions.laid_over(base).finish()
}

// Adding an axis up loses no amount and counts none twice, however long the axis is.
pub fn add_up<A: Finite, B: Finite>(map: TotalMap<(A, B), Int>, second: B) -> Int {
  claim if fix_second(map, second) returns column { result == column.values().sum() }

  proof if fix_second(map, second) returns column { total_is_sum(map, second, column, A.key_count) }
  fold_first(map, 0, add).get(second)
}

fn add<K: Finite>(take sum: Int, _key: K, amount: Int) -> Int { sum + amount }

proof fn total_is_sum<A: Finite, B: Finite>(
  map: TotalMap<(A, B), Int>,
  second: B,
  column: TotalMap<A, Int>,
  count: Int,
) {
  require 0 <= count <= A.key_count
  require every first: A {
    if map.get((first, second)) returns amount { column.get(first) == amount }
  }

  claim if column_total(map, second, count, 0, add) is some(total) {
    total == column.values()[..count].sum()
  }

  if count > 0 { total_is_sum(map, second, column, count - 1) }
}

pub type Day = mon | tue | wed | thu | fri | sat | sun
pub type Regions {}

pub Regions is KeyList {
  Item = Text
  items = ["north", "south", "east"]
}

// A domain that uses every kind of key, and every way to compose them. The prover only tries
// `Below` at the sizes that are used, so this one is too large for 32 bits.
pub type Mixed = (Either<Day, Listed<Regions>?>, (Below<5_000_000_000>, Bool)?)

// No two of its keys are named alike.
pub proof fn labels_differ(one: Mixed, other: Mixed) {
  claim if one.label() returns a and other.label() returns b { (a == b) == identical(one, other) }

  // One step for each part, from the inside out. The prover could skip some, but they show the way.
  prove has_clear_labels<Day>()

  lists_have_clear_labels<Regions>()
  optionals_have_clear_labels<Listed<Regions>>()
  alternatives_have_clear_labels<Day, Listed<Regions>?>()

  prove has_clear_labels<Below<5_000_000_000>>() by { numbers_are_whole() }
  bools_have_clear_labels()
  pairs_have_clear_labels<Below<5_000_000_000>, Bool>()
  optionals_have_clear_labels<(Below<5_000_000_000>, Bool)>()

  pairs_have_clear_labels<Either<Day, Listed<Regions>?>, (Below<5_000_000_000>, Bool)?>()
}

pub type Offsets {}

pub Offsets is KeyList {
  Item = Int
  items = [-5, 5, 10]
}

pub proof fn listed_numbers_have_clear_labels() { claim has_clear_labels<Listed<Offsets>>() }

// A write through `get` reaches its own key and no other.
pub fn write_in_place<K: Finite>(edit map: TotalMap<K, Int>, key: K, value: Int) {
  claim every other: K {
    map.get(other) == if identical(other, key) { value } else { (old map).get(other) }
  }

  proof position_identifies(key)
  map.get(key) = value
}

// `each` skips no key and repeats none, and gives each its own value.
pub fn visit_all<K: Finite>(map: TotalMap<K, Int>) -> List<(K, Int)> {
  claim result.size == K.key_count
  claim every key: K { identical(result[key.position()], (key, map.get(key))) }

  var visited = List<(K, Int)>()
  map.each((key, value) => visited.push((key, value)))
  visited
}

// Two maps are equal exactly when no key tells them apart.
pub fn compare<K: Finite>(one: TotalMap<K, Int>, other: TotalMap<K, Int>) -> Bool {
  claim result == every key: K { one.get(key) == other.get(key) }

  prove every position in 0..K.key_count {
    key = K.key_at(position)
    one.values()[position] == one.get(key) and other.values()[position] == other.get(key)
  }

  one == other
}

// The other claims are about calls that return, so these show that no domain makes a call panic.
// Each `require` only says that the domain has a count, without which the build would have stopped.
pub fn try_keys<K: Finite>(key: K, position: Int) {
  claim never panics

  _ = (all_keys<K>(), key_count<K>(), position_of(key), key_at<K>(position))
}

pub fn try_either<A: Finite, B: Finite>(key: Either<A, B>, position: Int) {
  require key_count<Either<A, B>>() >= 0
  claim never panics

  _ = (position_of(key), key_at<Either<A, B>>(position))
}

pub fn try_optional<K: Finite>(key: K?, position: Int) {
  require key_count<K?>() >= 0
  claim never panics

  _ = (position_of(key), key_at<K?>(position))
}

pub fn try_list<L: KeyList>(item: L.Item, position: Int) {
  require key_count<Listed<L>>() >= 0
  claim never panics

  _ = (Listed<L>.of(item).map(key => (key.item(), position_of(key))), key_at<Listed<L>>(position))
}

pub fn try_map<K: Finite>(edit map: TotalMap<K, Int>, key: K, value: Int) {
  claim never panics

  map.put(key, value)
  map.each((_, _) => {})
  _ = (map.get(key), map.values().size, map.map((_, amount) => amount))
  _ = TotalMap<K, Int>.filled(value) == TotalMap<K, Int>.filled_by(_ => value)
}

pub fn try_set<K: Finite>(edit set: KeySet<K>, other: KeySet<K>, keys: [K], key: K) {
  claim never panics

  _ = (KeySet<K>.full(), KeySet<K>.of(keys), KeySet<K>.matching(member => set.has(member)))
  _ = (set.union(other), set.intersection(other), set.difference(other), set.complement())
  _ = (set.keys(), set.count(), set.is_empty(), set.has_all(other), set == other)
  if keys.is_empty() { set.add(key) } else { set.remove(key) }
}

pub fn try_builder<K: Finite>(
  edit builder: Builder<K, Int>,
  other: Builder<K, Int>,
  keys: KeySet<K>,
  key: K,
  value: Int,
) {
  claim never panics

  _ = (Builder<K, Int>.new(), builder.laid_over(other))
  _ = builder.finish() catch _ {}
  builder.set_slice(keys, value, "slice")
  builder.set(key, value, "entry")
}

pub fn try_pairs<A: Finite, B: Finite>(
  edit builder: Builder<(A, B), Int>,
  map: TotalMap<(A, B), Int>,
  firsts: KeySet<A>,
  seconds: KeySet<B>,
  key: (A, B),
) {
  require key_count<(A, B)>() >= 0
  claim never panics

  _ = (swap_parts(map), product(firsts, seconds))
  _ = fold_first(map, 0, (take most, _, amount) => max(most, amount))
  _ = fold_second(map, 0, (take most, _, amount) => max(most, amount))
  set_row(edit builder, key.0, fix_first(map, key.0), "row")
  set_column(edit builder, key.1, fix_second(map, key.1), "column")
}

// `try_map` and `try_builder` assume that a domain's own `position` and `key_at` return. These two
// assume nothing of the kind, so they also cover that code in a plain variant, `Bool` and `Below`.
pub fn look_up(map: TotalMap<Mixed, Int>, key: Mixed) -> Int {
  claim never panics

  map.get(key)
}

pub fn try_finish(builder: Builder<Mixed, Int>) -> TotalMap<Mixed, Int> {
  claim never panics

  builder.finish()
}
