import totalmap { Below, Finite, KeySet, all_keys }
import ./samples { Class, Day, Nested }

// Its 135 keys fill two words and part of a third.
type Wide = (Below<45>, Day)

type Step =
  | add(Wide)
  | remove(Wide)
  | complement
  | union(List<Wide>)
  | intersection(List<Wide>)
  | difference(List<Wide>)

test "a set behaves like a Set" (steps: List<Step>) {
  var set = KeySet<Wide>.empty(), model = Set<Wide>()
  for step in steps {
    match step {
      :add(key) => expect set.add(key) == model.add(key)
      :remove(key) => expect set.remove(key) == model.swap_remove(key)
      :complement => {
        set = set.complement()
        model = Set.of(all_keys<Wide>()).difference(model)
      }
      :union(keys) => {
        set = set.union(KeySet.of(keys))
        model = model.union(Set.of(keys))
      }
      :intersection(keys) => {
        expect set.has_all(KeySet.of(keys)) == model.has_all(Set.of(keys))
        set = set.intersection(KeySet.of(keys))
        model = model.intersection(Set.of(keys))
      }
      :difference(keys) => {
        set = set.difference(KeySet.of(keys))
        model = model.difference(Set.of(keys))
      }
    }

    expect set.count() == model.size and set.is_empty() == model.is_empty()
  }

  expect set.keys() == all_keys<Wide>().filter(key => model.has(key))
  expect set == KeySet<Wide>.matching(key => model.has(key))
}

fn expect_partition<K: Finite>(set: KeySet<K>) {
  rest = set.complement()
  expect set.intersection(rest).is_empty()
  expect set.union(rest) == KeySet<K>.full()
  expect set.count() + rest.count() == K.key_count
  expect rest.complement() == set
}

test "a set and its complement partition a nested domain" (keys: List<Nested>) {
  expect_partition(KeySet.of(keys))
}

test "a complement stops at the end of the domain, wherever that is in a word" {
  expect_partition(KeySet<Below<0>>.empty())
  expect_partition(KeySet<Below<63>>.of([62]))
  expect_partition(KeySet<Below<64>>.of([63]))
  expect_partition(KeySet<Below<65>>.of([64]))
}

test "sets compare and print by their keys, however they got them" {
  var set = KeySet<Wide>.of([(44, :wed), (0, :tue), (0, :tue)])
  expect "{set}" == `{(0, tue), (44, wed)}`
  expect set != KeySet<Wide>.of([(0, :tue)])
  set.remove((44, :wed))
  expect set == KeySet<Wide>.of([(0, :tue)])
  expect set != KeySet<Wide>.of([(0, :mon)])
  expect "{KeySet<Class>.empty()}" == `{}`
}

data Objection { word: Text }

fn is_small_and_even(number: Int) -> Bool {
  if number == 3 { fail Objection { word: "three" } }
  if number == 4 { fail Objection { word: "four" } }
  number % 2 == 0
}

test "matching tries each key once, in order" {
  var tried = List<Int>()
  evens = KeySet<Below<3>>.matching(key => {
    tried.push(Int(key))
    is_small_and_even(Int(key))
  })

  expect "{evens}" == `{0, 2}` and tried == [0, 1, 2]
}

test "matching stops at its test's first failure, and passes it on" {
  var tried = List<Int>()
  expect KeySet<Below<5>>.matching(key => {
    tried.push(Int(key))
    is_small_and_even(Int(key))
  }) fails Objection { word: "three" }

  expect tried == [0, 1, 2, 3]
}
