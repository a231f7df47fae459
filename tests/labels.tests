// When a listed value is quoted, and where its label shows.

import totalmap {
  Below, Builder, Either, Finite, KeyList, KeySet, Listed, TotalMap, all_keys, key_from_label,
}
import ./helpers { short_texts }
import ./samples { Nested, Place }

test "a map and a set quote a place with a comma, and the place itself stays plain" {
  expect "{TotalMap<Place, Int>.filled(0)}"
    == `{"Portland, OR": 0, Portland: 0, "OR, east": 0, east: 0}`

  place = all_keys<Place>()[0]
  expect "{KeySet.of([place])}" == `{"Portland, OR"}`
  expect "{place}" == "Portland, OR" and place.item() == "Portland, OR"
  expect Place.of("Portland, OR") == place and Place.of(place.label()) is none
  expect "{TotalMap<Bool, Place>.filled(place)}" == `{false: Portland, OR, true: Portland, OR}`
}

type Words {}

Words is KeyList {
  Item = Text
  items = ["", " x", "none", "New York", "09:30", "café", "a(b)"]
}

type Offsets {}

Offsets is KeyList {
  Item = Int
  items = [-5, 10]
}

test "ordinary texts and numbers stay bare" {
  expect "{KeySet<Listed<Words>?>.full()}"
    == `{none, some(""), some(" x"), some(none), some(New York), some(09:30), some(café), `
      + `some("a(b)")}`
  expect "{KeySet<Listed<Offsets>>.full()}" == `{-5, 10}`
}

type Sizes {}

Sizes is KeyList {
  Item = (Int, Int)
  items = [(4, 6)]
}

test "a value of any type is quoted by how it prints" {
  expect "{KeySet<Listed<Sizes>>.full()}" == `{"(4, 6)"}`
}

type Tangles {}

Tangles is KeyList {
  Item = Text
  items = ["\"a\\b\"\n"]
}

type Deep = Either<(Bool, Listed<Tangles>?), Bool>

test "a label deep in a key is escaped just once, wherever it's shown" {
  key: Deep = :left((true, some(all_keys<Listed<Tangles>>()[0])))
  label = `left((true, some("\"a\\b\"\x0a")))`
  expect key.label() == label
  expect "{KeySet.of([key])}" == "\{{label}}"
  expect "{TotalMap<Deep, Int>.filled(0)}".contains(", {label}: 0, ")

  var builder = Builder<Deep, Int>.new()
  builder.set_slice(KeySet.of([key]).complement(), 0, "the rest")
  expect builder.finish() fails report
    and "{report}" == "0 conflicts, 1 missing key\n{label} has no value"

  builder.set(key, 1, `"a\b"`)
  builder.set(key, 2, "")
  line = "{label} has different values from \"a\\b\" and from "
  expect "{builder.conflicts[0]}" == line
  expect builder.finish() fails report and "{report}" == "1 conflict, 0 missing keys\n{line}"
}

// Every text of up to three pieces, each of which means something in a label. There are 1,111.
type Lookalikes {}

Lookalikes is KeyList {
  Item = Text
  items = short_texts(pieces, 3)
}

const pieces: List<Text> = ["a", ", ", ")", "\"", "\\", "\n", "x0a", "none", "some(", "left("]

type ShortLookalikes {}

ShortLookalikes is KeyList {
  Item = Text
  items = short_texts(pieces, 1)
}

type Lookalike = Listed<Lookalikes>
type Piece = Listed<ShortLookalikes>
type Maybe<K> = K?

fn expect_distinct_labels<K: Finite>() {
  expect Set.of(all_keys<K>().map(key => key.label())).size == K.key_count
}

fn expect_keys_found<K: Finite>() {
  for key in all_keys<K>() { expect key_from_label<K>(key.label()) == some(key) }
}

test "every label leads back to its own key, however the keys are composed" {
  expect_keys_found<(Lookalike, Piece)>()
  expect_keys_found<Maybe<Either<Lookalike?, Lookalike>?>>()
  expect_keys_found<((Piece?, Piece), Either<Piece, (Piece, Piece?)>)>()
  expect_keys_found<(Nested, (Below<12>, (Listed<Offsets>, Listed<Sizes>)))>()
}

test "no two pairs of texts have the same label" {
  expect_distinct_labels<(Lookalike, Lookalike)>()
}

test "no two keys have the same label, however they're composed" {
  expect_distinct_labels<Maybe<Either<Lookalike?, Lookalike>?>>()
  expect_distinct_labels<((Piece?, Piece), Either<Piece, (Piece, Piece?)>)>()
  expect_distinct_labels<(Nested, (Below<12>, (Listed<Offsets>, Below<12>)))>()
}
