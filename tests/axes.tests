import totalmap {
  Below, TotalMap, all_keys, fix_first, fix_second, fold_first, fold_second, swap_parts,
}
import ./samples { Class, Day, Nested }

// Each value names its own key, so one that has moved is easy to see.
fn names() -> TotalMap<(Day, Class), Text> {
  TotalMap<(Day, Class), Text>.filled_by(((day, class)) => "{day}-{class}")
}

test "fixing a part gives its row or its column" {
  expect fix_first(names(), :tue).values() == ["tue-adult", "tue-child"]
  expect fix_second(names(), :child).values() == ["mon-child", "tue-child", "wed-child"]
}

test "swapping keeps each value with its key, and swapping again undoes it" {
  swapped = swap_parts(names())
  expect swapped.values()
    == ["mon-adult", "tue-adult", "wed-adult", "mon-child", "tue-child", "wed-child"]
  expect swap_parts(swapped) == names()
}

test "a fold sees each key of its axis with its value, once and in order" {
  by_class = fold_first(names(), Text(">"), (take text, day, name) => "{text} {day}={name}")
  expect by_class.values() == [
    "> mon=mon-adult tue=tue-adult wed=wed-adult",
    "> mon=mon-child tue=tue-child wed=wed-child",
  ]

  by_day = fold_second(names(), Text(">"), (take text, class, name) => "{text} {class}={name}")
  expect by_day.values() == [
    "> adult=mon-adult child=mon-child",
    "> adult=tue-adult child=tue-child",
    "> adult=wed-adult child=wed-child",
  ]
}

test "folds agree with adding up a list of entries" (entries: List<(Nested, Day, u8)>) {
  var map = TotalMap<(Nested, Day), Int>.filled(0)
  for (key, day, amount) in entries { map.get((key, day)) += amount }

  fold_first(map, 0, (take sum, _, amount) => sum + amount).each((day, sum) => {
    expect sum == entries.filter(entry => entry.1 == day).sum(entry => Int(entry.2))
  })

  fold_second(map, 0, (take sum, _, amount) => sum + amount).each((key, sum) => {
    expect sum == entries.filter(entry => entry.0 == key).sum(entry => Int(entry.2))
  })
}

// Its positions don't fit in 16 bits.
type Long = Below<70_001>

// Counts the keys, and fails at one that's out of turn, or that comes with another key's value.
fn count_in_turn(seen: Int, key: Long, value: Int) -> Int {
  if Int(key) != seen or value % 100_000 != seen { fail OutOfTurn { seen } }
  seen + 1
}

data OutOfTurn { seen: Int }

test "a long axis is folded to its end, and keeps its values when it's fixed or swapped" {
  tall = TotalMap<(Long, Bool), Int>.filled_by(((key, flag)) => Int(key) + Int(flag) * 100_000)
  wide = swap_parts(tall)
  expect fold_first(tall, 0, (take seen, key, value) => count_in_turn(seen, key, value)).values()
    == [70_001, 70_001]
  expect fold_second(wide, 0, (take seen, key, value) => count_in_turn(seen, key, value)).values()
    == [70_001, 70_001]

  second_half = List.filled_by(70_001, position => 100_000 + position)
  expect fix_second(tall, true).values() == second_half
  expect fix_first(wide, true).values() == second_half
  expect fold_second(tall, 0, (take sum, _, value) => sum + value).get(70_000) == 240_000
  expect fold_first(wide, 0, (take sum, _, value) => sum + value).get(70_000) == 240_000
}

test "folding away an axis with no keys leaves the start" {
  empty = TotalMap<(Below<0>, Day), Int>.filled(1)
  expect fold_first(empty, 9, (take sum, _, n) => sum + n).values() == [9, 9, 9]
  expect fold_second(empty, 9, (take sum, _, n) => sum + n).values().is_empty()
  expect swap_parts(empty).values().is_empty()
}

data TooLarge {}

test "a fold passes on its closure's failure" {
  map = TotalMap<(Day, Class), Int>.filled(Int.max_value())
  expect fold_first(
    map,
    0,
    (take sum, _, n) => sum.checked_add(n) else fail TooLarge {},
  ) fails TooLarge {}
}

data Stopped {}

test "a fold calls its closure no more once it has failed" {
  var seen = List<Text>()
  expect fold_first(names(), 0, (take count, day, name) => {
    seen.push(name)
    if day == :tue { fail Stopped {} }
    count + 1
  }) fails Stopped {}

  expect seen == ["mon-adult", "tue-adult"]

  seen.clear()
  expect fold_second(names(), 0, (take count, _, name) => {
    seen.push(name)
    if name == "tue-adult" { fail Stopped {} }
    count + 1
  }) fails Stopped {}

  expect seen == ["mon-adult", "mon-child", "tue-adult"]
}
