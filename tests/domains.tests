import totalmap { Below, Either, Finite, all_keys, key_at, key_count, position_of }
import ./samples { Class, Day, Nested }

// Checks a domain against its keys, which each test writes out by hand.
fn expect_keys<K: Finite>(keys: [K]) {
  expect K.key_count == keys.size
  expect all_keys<K>() == keys
  for position, key in keys { expect key.position() == position }
}

test "a variant's keys are its cases, in the order that they're written" {
  expect_keys<Day>([:mon, :tue, :wed])
  expect_keys<Class>([:adult, :child])
  expect Finite.label(Day.tue) == "tue"
}

test "a position from outside gives a key only if it's in range" {
  expect key_count<Day>() == 3 and position_of(Day.wed) == 2
  expect key_at<Day>(2) == Day.wed
  expect key_at<Day>(each(-1, 3, Int.max_value())) is none
  expect key_at<Day?>(0) is some(key) and key is none
}

test "false comes before true" {
  expect_keys([false, true])
  expect true.label() == "true"
}

test "Below<n> has the numbers from 0 to n - 1" {
  expect_keys<Below<3>>([0, 1, 2])
  expect_keys<Below<0>>([])
  expect Below<24>(23).label() == "23"
  expect Below<24>.of(24) is none and Below<24>.of(-1) is none
}

test "pairs go row by row" {
  expect_keys<(Day, Class)>([
    (:mon, :adult),
    (:mon, :child),
    (:tue, :adult),
    (:tue, :child),
    (:wed, :adult),
    (:wed, :child),
  ])
}

test "alternatives have the left keys and then the right, even from one domain" {
  expect_keys<Either<Class, Day>>([
    :left(:adult),
    :left(:child),
    :right(:mon),
    :right(:tue),
    :right(:wed),
  ])
  expect_keys<Either<Bool, Bool>>([:left(false), :left(true), :right(false), :right(true)])
}

type Maybe<K> = K?

test "an optional key adds none, once for each level" {
  expect_keys<Class?>([none, some(:adult), some(:child)])
  expect_keys<Maybe<Bool?>>([none, some(none), some(some(false)), some(some(true))])
}

test "a domain with no keys composes like any other" {
  expect_keys<(Day, Below<0>)>([])
  expect_keys<(Below<0>, Day)>([])
  expect_keys<Either<Below<0>, Bool>>([:right(false), :right(true)])
  expect_keys<Below<0>?>([none])
}

test "any key of a nested domain comes back from its position" (key: Nested) {
  keys = all_keys<Nested>()
  expect keys.size == 30 and Set.of(keys).size == 30
  expect keys[key.position()] == key
}

test "a huge domain needs no memory, and its last key has the last position" {
  last = (Below<200_000_000>(199_999_999), Below<300_000_000>(299_999_999))
  expect last.position() == 59_999_999_999_999_999
}

test "a label spells out each part of a key" {
  first: Nested = (:left(:tue), none)
  second: Nested = (:right(some(:child)), some((:adult, true)))
  expect first.label() == "(left(tue), none)"
  expect second.label() == "(right(some(child)), some((adult, true)))"
}

// A user can make any plain type a domain, by writing its line.
data Shift { day: Day, is_night: Bool }

Shift is Finite {
  key_count = 6
  fn position(self) -> Size { (@day, @is_night).position() }

  fn key_at(position: Size) -> Shift {
    Shift { day: Day.all[position / 2], is_night: position % 2 == 1 }
  }

  fn label(self) -> Text { "{@day} {if @is_night { "night" } else { "day" }}" }
}

test "a domain that's written by hand composes like the others" {
  keys = all_keys<Shift?>()
  expect keys.size == 7
  for position, key in keys { expect key.position() == position }
  expect keys[4].label() == "some(tue night)"
}
