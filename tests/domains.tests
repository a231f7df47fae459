import totalmap { Below, Finite, all_keys }
import ./samples { Class, Day }

// Checks a domain against its keys, which each test writes out by hand.
fn expect_keys<K: Finite>(keys: [K]) {
  expect K.key_count == keys.size
  expect all_keys<K>() == keys
  for position, key in keys { expect key.position() == position }
}

test "a variant's keys are its cases, in the order that they're written" {
  expect_keys<Day>([:mon, :tue, :wed])
  expect_keys<Class>([:adult, :child])
  expect Finite.label(Day.tue) == "tue"
}

test "false comes before true" {
  expect_keys([false, true])
  expect true.label() == "true"
}

test "Below<n> has the numbers from 0 to n - 1" {
  expect_keys<Below<3>>([0, 1, 2])
  expect_keys<Below<0>>([])
  expect Below<24>(23).label() == "23"
  expect Below<24>.of(24) is none and Below<24>.of(-1) is none
}
