#!/bin/sh
# Domains with no keys, in an ordinary build of a program that has added the package. Tests and
# `stet run` aren't enough, since only a build refuses a guard that would always fail. The program
# makes every public call, so add any new one to it.
set -eu

package=$PWD
folder=$(mktemp -d)
trap 'rm -rf "$folder"' EXIT
stet new "$folder/user" tool empty > /dev/null
cd "$folder/user"
stet add "$package" me/totalmap > /dev/null

cat > src/main.stet <<'END_OF_PROGRAM'
import me/totalmap {
  Below, Builder, Either, Finite, KeyList, KeySet, Listed, TotalMap, all_keys, fix_first,
  fix_second, fold_first, fold_second, key_at, key_count, key_from_label, position_of, product,
  set_column, set_row, swap_parts,
}

type NoNames {}

NoNames is KeyList {
  Item = Text
  items = []
}

data Own<n> { index: Below<n> }

Own<n> is Finite {
  key_count = n
  fn position(self) -> Size { @index.position() }
  fn key_at(position: Size) -> Self { Own { index: Below<n>(position) } }
  fn label(self) -> Text { "own {@index}" }
}

fn check(found: Str, expected: Str) {
  if found != expected {
    Console.print("`{found}` should be `{expected}`")
    panic("a wrong answer")
  }
}

fn finished<K: Finite>(builder: Builder<K, Int>) -> TotalMap<K, Int> {
  builder.finish() catch _ { panic("the builder should finish") }
}

fn check_empty<K: Finite>() {
  var builder = Builder<K, Int>.new()
  check("{finished(builder)}", `{}`)
  builder.read_table("* = 1", "all", text => text.parse_int()) catch _ { panic("a bad line") }
  check("{finished(builder)}", `{}`)
  check(finished(builder).to_table(number => "{number}"), "")
  check("{KeySet<K>.full()}", `{}`)
}

fn check_keys<K: Finite>(count: Int) {
  keys = all_keys<K>()
  check("{key_count<K>()} {keys.size}", "{count} {count}")
  check("{key_at<K>(count) is none} {key_from_label<K>("0") is none}", "true true")

  var set = KeySet<K>.empty(), rest = KeySet<K>.of(keys)
  for key in keys {
    set.add(key)
    if rest.has(key) { rest.remove(key) }
  }

  all = KeySet<K>.from_pattern("*") catch _ { panic("a bad pattern") }
  same = all.union(rest).intersection(KeySet<K>.matching(_ => true)).difference(set.complement())
  check("{same == set} {same.has_all(all)} {rest.is_empty()}", "true true true")
  check("{same.count()} {same.keys().size}", "{count} {count}")
}

fn check_maps<K: Finite>(count: Int) {
  var map = TotalMap<K, Int>.filled(0), lower = Builder<K, Int>.new(), visits = 0
  for key in all_keys<K>() {
    map.put(key, position_of(key))
    map.get(key) += 1
    if lower.assignment(key) is none { lower.set(key, 0, "entry") }
  }

  map.each((_, _) => visits += 1)
  check("{visits} {map.values().size}", "{count} {count}")

  var upper = Builder<K, Int>.new()
  upper.read_table(map.to_table(n => "{n}"), "copy", text => text.parse_int()) catch bad_lines {
    check("{bad_lines}", "")
  }

  upper.set_slice(upper.missing(), 0, "slice")
  laid = upper.laid_over(lower).finish() catch report { return check("{report}", "") }
  check("{laid}", "{TotalMap<K, Int>.filled_by(key => position_of(key)).map((_, n) => n + 1)}")
  check("{laid == map} {upper.conflicts.size}", "true 0")
}

fn check_calls<K: Finite>(count: Int) {
  check_keys<K>(count)
  check_maps<K>(count)
}

fn check_pairs<A: Finite, B: Finite>() {
  check_calls<(A, B)>(0)

  map = TotalMap<(A, B), Int>.filled(1)
  var builder = Builder<(A, B), Int>.new()
  for first in all_keys<A>() { set_row(edit builder, first, fix_first(map, first), "row") }
  for second in all_keys<B>() { set_column(edit builder, second, fix_second(map, second), "col") }
  check("{swap_parts(finished(builder))} {product(KeySet<A>.full(), KeySet<B>.full())}", `{} {}`)

  columns = fold_first(map, 1, (take sum, _, n) => sum + n)
  rows = fold_second(map, 1, (take sum, _, n) => sum + n)
  check("{columns.values().sum()} {rows.values().sum()}", "{B.key_count} {A.key_count}")
}

fn check_compositions<Empty: Finite>() {
  check_calls<Empty>(0)
  check_calls<Empty?>(1)
  check_calls<Either<Empty, Empty>>(0)
  check_calls<Either<Empty, Bool>>(2)
  check_calls<Either<Bool, (Bool, Empty)>>(2)
  check_pairs<Empty, Bool>()
  check_pairs<Bool, Empty>()
  check_pairs<Empty, Empty>()

  check_empty<Empty>()
  check_empty<(Empty, Bool)>()
  check_empty<(Bool, Empty)>()

  columns = fold_first(TotalMap<(Empty, Bool), Int>.filled(1), 7, (take sum, _, n) => sum + n)
  rows = fold_second(TotalMap<(Bool, Empty), Int>.filled(1), 7, (take sum, _, n) => sum + n)
  check("{columns} {rows}", `{false: 7, true: 7} {false: 7, true: 7}`)
}

fn main() {
  check_compositions<Below<0>>()
  check_compositions<Listed<NoNames>>()
  check_compositions<Own<0>>()
  check(Listed<NoNames>.of("a").map(key => "{key} {key.item()}") else "no key", "no key")
  check("{Below<0>.of(0) is none}", "true")
}
END_OF_PROGRAM

stet build -o program
./program
