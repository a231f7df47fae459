#!/bin/sh
# What only the compiler can show: which domains a user's program builds with, and which stop it.
set -eu

mkdir -p tmp
folder=$(mktemp -d tmp/builds_XXXXXX)
trap 'rm -rf "$folder"' EXIT

# Runs a program that has some declarations, and prints one expression.
run() {
  cat > "$folder/main.stet" <<END
import totalmap { Below, Either, KeyList, Listed, all_keys, key_count, position_of }
$1
fn main() { Console.print("{$2}") }
END
  stet run "$folder/main.stet" > "$folder/out" 2> "$folder/errors"
}

give_up() {
  echo "$1"
  cat "$folder/out" "$folder/errors"
  exit 1
}

expect_printed() {
  run "$1" "$2" || give_up "$2 didn't run"
  [ "$(cat "$folder/out")" = "$3" ] || give_up "$2 should be $3"
}

expect_refused() {
  if run "$1" "$2"; then give_up "$2 should have stopped the build"; fi
  grep -q "error: $3" "$folder/errors" || give_up "$2 should say: $3"
}

list='type Coins {}
Coins is KeyList { Item = Int; items = [5, 10, 5] }'
expect_refused "$list" 'key_count<Listed<Coins>>()' 'refused: The key 5 is listed twice'

generic_list='type Coins<n> {}
Coins<n> is KeyList { Item = Int; items = [5, 10, n] }'
expect_printed "$generic_list" 'key_count<Listed<Coins<20>>>()' 3
expect_refused "$generic_list" 'key_count<Listed<Coins<5>>>()' 'refused: The key 5 is listed twice'

# It has 2^56 keys, which is the most that a Size can count.
largest='type Largest = (Below<268_435_456>, Below<268_435_456>)'
expect_printed "$largest" 'key_count<Largest>()' 72057594037927936
for domain in 'Largest?' 'Either<Largest, Below<1>>' '(Largest, Bool)' '(Largest, Largest)'; do
  expect_refused "$largest" "key_count<$domain>()" 'const-not-computable: .*compute .key_count'
done

# Its positions don't fit in a byte.
stations="type Station = $(seq -f 's%g' -s ' | ' 0 299)"
expect_printed "$stations" 'all_keys<Station>().map(key => (key, position_of(key)))' \
  "[$(seq 0 299 | sed 's/.*/(s&, &)/' | paste -s -d ';' - | sed 's/;/, /g')]"
