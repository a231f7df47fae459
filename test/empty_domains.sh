#!/bin/sh
# Domains with no keys, in an ordinary build of a program that has added the package. Tests and
# `stet run` aren't enough, since only a build refuses a guard that would always fail.
set -eu

package=$PWD
folder=$(mktemp -d)
trap 'rm -rf "$folder"' EXIT
stet new "$folder/user" tool empty > /dev/null
cd "$folder/user"
stet add "$package" me/totalmap > /dev/null

cat > src/main.stet <<'END_OF_PROGRAM'
import me/totalmap {
  Below, Builder, Finite, KeyList, KeySet, Listed, TotalMap, fold_first, fold_second,
}

type NoNames {}

NoNames is KeyList {
  Item = Text
  items = []
}

fn check(found: Str, expected: Str) {
  if found != expected {
    Console.print("`{found}` should be `{expected}`")
    panic("a wrong answer")
  }
}

fn finished<K: Finite>(builder: Builder<K, Int>) -> TotalMap<K, Int> {
  builder.finish() catch _ { panic("the builder should finish") }
}

fn check_empty<K: Finite>() {
  var builder = Builder<K, Int>.new()
  check("{finished(builder)}", `{}`)
  builder.read_table("* = 1", "all", text => text.parse_int()) catch _ { panic("a bad line") }
  check("{finished(builder)}", `{}`)
  check(finished(builder).to_table(number => "{number}"), "")
  check("{KeySet<K>.full()}", `{}`)
}

fn check_compositions<Empty: Finite>() {
  check_empty<Empty>()
  check_empty<(Empty, Bool)>()
  check_empty<(Bool, Empty)>()

  columns = fold_first(TotalMap<(Empty, Bool), Int>.filled(1), 7, (take sum, _, n) => sum + n)
  rows = fold_second(TotalMap<(Bool, Empty), Int>.filled(1), 7, (take sum, _, n) => sum + n)
  check("{columns} {rows}", `{false: 7, true: 7} {false: 7, true: 7}`)
}

fn main() {
  check_compositions<Below<0>>()
  check_compositions<Listed<NoNames>>()
}
END_OF_PROGRAM

stet build -o program
./program
