import totalmap {
  Below, TotalMap, all_keys, fix_first, fix_second, fold_first, fold_second, swap_parts,
}
import ./samples { Class, Day, Nested }

// Each value names its own key, so one that has moved is easy to see.
fn names() -> TotalMap<(Day, Class), Text> {
  TotalMap<(Day, Class), Text>.filled_by(((day, class)) => "{day}-{class}")
}

test "fixing a part gives its row or its column" {
  expect fix_first(names(), :tue).values() == ["tue-adult", "tue-child"]
  expect fix_second(names(), :child).values() == ["mon-child", "tue-child", "wed-child"]
}

test "swapping keeps each value with its key, and swapping again undoes it" {
  swapped = swap_parts(names())
  expect swapped.values()
    == ["mon-adult", "tue-adult", "wed-adult", "mon-child", "tue-child", "wed-child"]
  expect swap_parts(swapped) == names()
}

test "a fold sees each key of its axis with its value, once and in order" {
  by_class = fold_first(names(), Text(">"), (take text, day, name) => "{text} {day}={name}")
  expect by_class.values() == [
    "> mon=mon-adult tue=tue-adult wed=wed-adult",
    "> mon=mon-child tue=tue-child wed=wed-child",
  ]

  by_day = fold_second(names(), Text(">"), (take text, class, name) => "{text} {class}={name}")
  expect by_day.values() == [
    "> adult=mon-adult child=mon-child",
    "> adult=tue-adult child=tue-child",
    "> adult=wed-adult child=wed-child",
  ]
}

test "folds agree with adding up a list of entries" (entries: List<(Nested, Day, u8)>) {
  var map = TotalMap<(Nested, Day), Int>.filled(0)
  for (key, day, amount) in entries { map.get((key, day)) += amount }

  fold_first(map, 0, (take sum, _, amount) => sum + amount).each((day, sum) => {
    expect sum == entries.filter(entry => entry.1 == day).sum(entry => Int(entry.2))
  })

  fold_second(map, 0, (take sum, _, amount) => sum + amount).each((key, sum) => {
    expect sum == entries.filter(entry => entry.0 == key).sum(entry => Int(entry.2))
  })
}

test "folding away an axis with no keys leaves the start" {
  empty = TotalMap<(Below<0>, Day), Int>.filled(1)
  expect fold_first(empty, 9, (take sum, _, n) => sum + n).values() == [9, 9, 9]
  expect fold_second(empty, 9, (take sum, _, n) => sum + n).values().is_empty()
  expect swap_parts(empty).values().is_empty()
}

data TooLarge {}

test "a fold passes on its closure's failure" {
  map = TotalMap<(Day, Class), Int>.filled(Int.max_value())
  expect fold_first(
    map,
    0,
    (take sum, _, n) => sum.checked_add(n) else fail TooLarge {},
  ) fails TooLarge {}
}
