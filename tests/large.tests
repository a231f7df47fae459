// What's only tested, on domains that are large enough to show a loop that stops short.

import totalmap { Below, Builder, KeySet, TotalMap, all_keys, position_of }

type Many = Below<70_001>

fn numbers() -> List<Int> { List.filled_by(70_001, number => number) }

test "a large map is visited, printed and compared to its last key" {
  map = TotalMap<Many, Int>.filled_by(key => -Int(key))
  var visited = List<(Int, Int)>()
  map.each((key, value) => visited.push((Int(key), value)))
  expect visited == numbers().map(number => (number, -number))
  expect "{map}" == "\{{numbers().map(number => "{number}: {-number}").join(", ")}}"

  var changed = copy map
  expect changed == map
  changed.get(70_000) += 1
  expect changed != map
}

test "a large set is counted, printed and compared to its last key" {
  evens = KeySet<Many>.matching(key => Int(key) % 2 == 0)
  expect evens.count() == 35_001 and evens.complement().count() == 35_000
  expect KeySet<Many>.full().count() == 70_001
  listed = numbers().filter(number => number % 2 == 0).map(number => "{number}")
  expect "{evens}" == "\{{listed.join(", ")}}"

  var changed = copy evens
  expect changed == evens
  changed.remove(70_000)
  expect changed != evens
}

test "a long report has a line for every gap and every conflict" {
  evens = KeySet<Many>.matching(key => Int(key) % 2 == 0)
  var builder = Builder<Many, Int>.new()
  builder.set_slice(evens, 1, "a")
  builder.set_slice(evens, 2, "b")

  gaps = numbers().filter(number => number % 2 == 1).map(number => "{number} has no value")
  conflicts = numbers()
    .filter(number => number % 2 == 0)
    .map(number => "{number} has different values from a and from b")
  expect builder.finish() fails report
    and "{report}" == "35001 conflicts, 35000 missing keys\n{(conflicts + gaps).join("\n")}"
}

// The proofs only see variants of up to seven cases.
type Aisle = a | b | c | d | e | f | g | h | i | j | k | l | m | n | o | p | q | r | s | t

test "each case of a longer variant has its own position" {
  expect all_keys<Aisle>() == Aisle.all
  for position, aisle in Aisle.all { expect position_of(aisle) == position }
}
