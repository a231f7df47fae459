import totalmap { Below, TotalMap, all_keys }
import ./samples { Class, Day, Nested }

type Step = put(Nested, u8) | add(Nested, u8)

test "a map behaves like a Map that has every key" (steps: List<Step>) {
  var map = TotalMap<Nested, Int>.filled(7), model = Map.of(all_keys<Nested>(), key => (key, 7))
  for step in steps {
    match step {
      :put(key, value) => expect model.put(key, value) == map.put(key, value)
      :add(key, amount) => {
        map.get(key) += amount
        model[key] += amount
      }
    }
  }

  for key, value in model { expect map.get(key) == value }
}

test "values are made, stored and visited in the order of their keys" {
  map = TotalMap<Day, Text>.filled_by(day => day.name)
  expect map.values() == ["mon", "tue", "wed"]
  var visited = List<(Day, Text)>()
  map.each((day, name) => visited.push((day, name)))
  expect visited == [(:mon, "mon"), (:tue, "tue"), (:wed, "wed")]
}

test "map sees each key with its own value" {
  fares = TotalMap<Class, Int>.filled_by(class => if class == :adult { 10 } else { 4 })
  expect fares.map((class, fare) => "{class} {fare}").values() == ["adult 10", "child 4"]
}

data Closed { day: Day }

test "a closure's first failure is passed on" {
  expect TotalMap<Day, Int>.filled_by(day => if day == :mon {
    1
  } else {
    fail Closed { day }
  }) fails Closed { day: :tue }

  map = TotalMap<Day, Int>.filled(1)
  expect map.each((day, _) => if day != :mon { fail Closed { day } }) fails Closed { day: :tue }
  expect map.map((day, n) => if day == :mon { n } else { fail Closed { day } }) fails Closed {
    day: :tue,
  }
}

test "maps compare and print by their values" {
  var map = TotalMap<Class?, Int>.filled(0)
  expect map == TotalMap.filled(0)
  map.put(some(:child), 4)
  expect map != TotalMap.filled(0)
  expect "{map}" == `{none: 0, some(adult): 0, some(child): 4}`
  expect "{TotalMap<Below<0>, Int>.filled(1)}" == `{}`
}
