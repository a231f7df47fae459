import totalmap { Assignment, Below, Builder, Conflict, Unfinished }
import ./samples { Class, Day }

test "a builder names the missing keys, and finishes once they're set" {
  var builder = Builder<Day, Int>.new()
  builder.set(:tue, 2, "a")
  expect builder.finish() fails Unfinished { missing: [:mon, :wed], conflicts: [] }
  builder.set(:wed, 3, "b")
  expect builder.finish() fails Unfinished { missing: [:mon], conflicts: [] }
  builder.set(:mon, 1, "c")
  expect builder.finish().values() == [1, 2, 3]
}

test "a conflict has both sources, and keeps even a full builder from finishing" {
  var builder = Builder<Class, Int>.new()
  builder.set(:adult, 10, "list price")
  builder.set(:child, 4, "list price")
  builder.set(:child, 0, "promotion")
  expect builder.finish() fails Unfinished { missing: [], .. }
  expect builder.conflicts == [
    Conflict {
      key: Class.child,
      earlier: Assignment { value: 4, source: "list price" },
      later: Assignment { value: 0, source: "promotion" },
    },
  ]
}

test "sources that agree don't conflict, and the first one is remembered" {
  var builder = Builder<Below<1>, Int>.new()
  builder.set(0, 5, "first")
  builder.set(0, 5, "second")
  expect builder.finish().values() == [5]
  expect builder.assignment(0) == Assignment { value: 5, source: "first" }
}

test "a source can conflict with itself, and agreeing later doesn't clear that" {
  var builder = Builder<Below<1>, Int>.new()
  for value in [5, 6, 5] { builder.set(0, value, "one file") }
  expect builder.conflicts.map(conflict => (conflict.earlier.value, conflict.later.value))
    == [(5, 6)]
}

test "none is a value like any other, and not a gap" {
  var builder = Builder<Bool, Int?>.new()
  builder.set(false, none, "a")
  expect builder.missing().keys() == [true]
  builder.set(true, 1, "a")
  expect builder.finish().get(false) is none
  builder.set(false, 2, "b")
  expect builder.conflicts.size == 1
}

test "a domain with no keys is covered from the start" {
  expect Builder<Below<0>, Int>.new().finish().values().is_empty()
}

test "a report prints a line for each gap and each conflict" {
  var builder = Builder<Day?, Int?>.new()
  builder.set(some(:mon), 1, "a.csv:1")
  builder.set(some(:wed), 1, "a.csv:2")
  builder.set(some(:mon), none, "b.csv:7")
  expect builder.finish() fails report and "{report}" == """
    1 conflict, 2 missing keys
    some(mon) has different values from a.csv:1 and from b.csv:7
    none has no value
    some(tue) has no value
    """
}

test "a value that's equal to the first one doesn't replace it" {
  var builder = Builder<Below<1>, F64>.new()
  builder.set(0, 0.0, "a")
  builder.set(0, -0.0, "b")
  expect builder.finish().get(0).bits() == 0
}

test "NaN can be assigned, but never agrees with a second source" {
  var builder = Builder<Below<1>, F64>.new()
  builder.set(0, 0.0 / 0.0, "a")
  expect builder.finish().get(0).is_nan()
  builder.set(0, 0.0 / 0.0, "b")
  expect builder.conflicts.size == 1
}
