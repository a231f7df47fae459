// Why no two keys have the same label. This file is only here for the prover.
//
// A label is *whole* if it closes its quotes and brackets, and has no comma outside them. So a
// pair's label can be cut into two whole labels at just one place.

part of totalmap

// All of a domain's labels are whole, and no two are alike.
pub spec fn has_clear_labels<K: Finite>() -> Bool {
  every one: K {
    every other: K { are_told_apart(one, other) }
  }
}

internal spec fn are_told_apart<K: Finite>(one: K, other: K) -> Bool {
  if one.label() returns a and other.label() returns b {
    return is_whole(a) and is_whole(b) and (a != b or identical(one, other))
  }

  true
}

pub proof fn pairs_have_clear_labels<A: Finite, B: Finite>() {
  require has_clear_labels<A>() and has_clear_labels<B>()
  claim has_clear_labels<(A, B)>()

  prove every one: (A, B) {
    every other: (A, B) { are_told_apart(one, other) }
  } by {
    if one.0.label() returns a
        and one.1.label() returns b
        and other.0.label() returns c
        and other.1.label() returns d {
      pair_is_whole(a, b)
      pair_splits_once(a, b, c, d)
    }
  }
}

pub proof fn alternatives_have_clear_labels<A: Finite, B: Finite>() {
  require has_clear_labels<A>() and has_clear_labels<B>()
  claim has_clear_labels<Either<A, B>>()

  cases_are_whole<A>("left")
  cases_are_whole<B>("right")
}

pub proof fn optionals_have_clear_labels<K: Finite>() {
  require has_clear_labels<K>()
  claim has_clear_labels<K?>()

  cases_are_whole<K>("some")
}

// Different texts always print differently, and so do different whole numbers.
pub proof fn lists_have_clear_labels<L: KeyList>() {
  require every one: Listed<L> {
    every other: Listed<L> {
      if one.text() returns a and other.text() returns b and a == b { one.item() == other.item() }
    }
  }

  claim if key_count<Listed<L>>() returns _ { has_clear_labels<Listed<L>>() }
}

pub proof fn bools_have_clear_labels() { claim has_clear_labels<Bool>() }

pub proof fn numbers_are_whole() {
  claim every number: Int { is_whole(signed_decimal(number)) } by {
    plain_text_is_whole(signed_decimal(number))
  }
}

// What a reader knows after some text.
internal type Quoting = outside | inside | after_backslash
internal spec data Scan { quoting: Quoting, depth: Int, has_loose_comma: Bool }

internal spec fn scan(text: [u8]) -> Scan {
  last = text.last() else return Scan { quoting: :outside, depth: 0, has_loose_comma: false }
  before = scan(text[..text.size - 1])
  match (before.quoting, last) {
    (:outside, '(') => Scan { ..before, depth: before.depth + 1 }
    (:outside, ')') => Scan { ..before, depth: before.depth - 1 }
    (:outside, ',') if before.depth <= 0 => Scan { ..before, has_loose_comma: true }
    (:outside, '"') | (:after_backslash, _) => Scan { ..before, quoting: :inside }
    (:inside, '"') => Scan { ..before, quoting: :outside }
    (:inside, '\\') => Scan { ..before, quoting: :after_backslash }
    else => before
  }
}

internal spec fn is_whole(label: [u8]) -> Bool { scan(label) == scan([]) }

proof fn scan_joined(before: [u8], text: [u8]) {
  require scan(before).quoting == :outside and scan(before).depth >= 0
  claim scan(before + text).quoting == scan(text).quoting
  claim scan(before + text).depth == scan(before).depth + scan(text).depth
  claim if not scan(text).has_loose_comma {
    scan(before + text).has_loose_comma == scan(before).has_loose_comma
  }

  if not text.is_empty() { scan_joined(before, text[..text.size - 1]) }
}

proof fn comma_stays_loose(text: [u8], count: Int) {
  require 0 <= count <= text.size
  claim if scan(text[..count]).has_loose_comma { scan(text).has_loose_comma }

  if count < text.size { comma_stays_loose(text[..text.size - 1], count) }
}

proof fn no_comma_after_whole(label: [u8], longer: [u8]) {
  require is_whole(label) and is_whole(longer)
  claim if label.size < longer.size and longer[..label.size] == label { longer[label.size] != ',' }

  if label.size < longer.size { comma_stays_loose(longer, label.size + 1) }
}

proof fn pair_splits_once(a: [u8], b: [u8], c: [u8], d: [u8]) {
  require is_whole(a) and is_whole(c)
  claim if "(" + a + ", " + b + ")" == "(" + c + ", " + d + ")" { a == c and b == d }

  no_comma_after_whole(a, c)
  no_comma_after_whole(c, a)
}

proof fn pair_is_whole(a: [u8], b: [u8]) {
  require is_whole(a) and is_whole(b)
  claim is_whole("(" + a + ", " + b + ")")

  scan_joined("(", a)
  scan_joined("(" + a + ", ", b)
}

proof fn plain_text_is_whole(text: [u8]) {
  require every byte in text { byte is not ',' | '(' | ')' | '"' }
  claim is_whole(text)

  if not text.is_empty() { plain_text_is_whole(text[..text.size - 1]) }
}

proof fn cases_are_whole<K: Finite>(name: [u8]) {
  require has_clear_labels<K>() and is_whole(name)
  claim every key: K {
    if key.label() returns label { is_whole(name + "(" + label + ")") }
  } by {
    if key.label() returns label { scan_joined(name + "(", label) }
  }
}
