// This file is only here for the prover, and nothing in it ever runs.
//
// A generic function is proved just for the types that its callers give it, so a use in the demo or
// in proved.stet would narrow its proof to those. These callers make it cover any domain, which
// `stet prove --list-claims` calls "a sample type". When a function gets a claim, call it here.
// Give these two no claims of their own, which would undo that.

part of totalmap

internal fn call_everything<A: Finite, B: Finite, L: KeyList, V: Owned + Copy + Equal, E>(
  key: (A, B),
  item: L.Item,
  value: V,
  value_for: pure fn(A) -> V fails E,
  value_of: pure fn(Str) -> V fails E,
  is_member: pure fn(A) -> Bool fails E,
  convert: pure fn(A, V) -> V fails E,
  combine: pure fn(take V, A, V) -> V fails E,
) fails E {
  (first, second) = key
  _ = (all_keys<A>(), key_at<A>(0), position_of(first))
  _ = Listed<L>.of(item).map(listed => listed.item())

  var column = TotalMap<A, V>.filled_by(value_for).map(convert)
  column.put(first, value)
  map = TotalMap<(A, B), V>.filled(value)
  _ = (fix_first(map, first), fix_second(map, second), column.values().size)
  _ = (fold_first(map, value, combine), fold_second(swap_parts(map), value, combine))

  var set = KeySet<A>.matching(is_member), other = KeySet<A>.of([first])
  set.add(first)
  other.remove(first)
  _ = (set.union(other), set.intersection(other), set.difference(other), set.complement())
  _ = (set.keys(), set.is_empty(), set.has_all(other), set == other)
  _ = product(KeySet<A>.empty(), KeySet<B>.full())
  _ = KeySet<A>.from_pattern("") catch _ {}

  var builder = Builder<A, V>.new()
  builder.read_table("", "", value_of) catch _ {}

  // The prover takes V to be Int. Floats can be equal without being the same, as 0.0 and -0.0 are,
  // or the same without being equal, as NaNs are, so the builder is proved for those too.
  call_builder(key, value)
  call_builder(key, 0.0)
}

fn call_builder<A: Finite, B: Finite, V: Owned + Copy + Equal>(key: (A, B), value: V) {
  var builder = Builder<A, V>.new()
  builder.set(key.0, value, "")
  builder.set_slice(builder.missing(), value, "")
  builder.read_table("", "", _ => value) catch _ {}
  _ = builder.laid_over(builder).finish() catch _ {}

  var grid = Builder<(A, B), V>.new()
  set_row(edit grid, key.0, TotalMap.filled(value), "")
  set_column(edit grid, key.1, TotalMap.filled(value), "")
}
