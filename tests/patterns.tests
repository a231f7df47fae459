// From a pattern to a set.

import totalmap { Below, Either, Finite, KeyList, KeySet, Listed, PatternFault, all_keys }
import ./helpers { named, outcome }
import ./samples { Class, Day, DayOrNumber, Level, Mark, Visit, Visitor, Weekday }

test "a star stands for the whole key, or for a part at any depth" {
  expect KeySet<DayOrNumber>.from_pattern("*").count() == 11
  expect KeySet<DayOrNumber>.from_pattern("some(*)").count() == 10
  expect named<DayOrNumber>("none") == `{none}`
  expect named<(Level, Day)>("( * ,mon)") == `{(low, mon), (high, mon), (high, mon)}`
}

test "a range has both ends, and every key between them" {
  expect named<DayOrNumber>("some(left(sat..sun))") == `{some(left(sat)), some(left(sun))}`
  expect named<DayOrNumber>("some(right(1..1))") == `{some(right(1))}`
  expect named<Weekday>(" tue\t.. thu ") == `{tue, wed, thu}`
  expect named<Bool>("false..true") == `{false, true}`
  expect named<Mark>(`"a=b"..09:30`) == `{"a=b", "1..5", 09:30}`
  expect named<Mark>(`"*"`) == `{"*"}`
}

type Coins {}

Coins is KeyList {
  Item = Int
  items = [50, -1, 5]
}

test "a range goes by position, and not by value" {
  expect named<Listed<Coins>>("50..-1") == `{50, -1}`
  expect KeySet<Listed<Coins>>.from_pattern("5..50") fails PatternFault.backward_range("5..50")
}

type Dotted {}

Dotted is KeyList {
  Item = Text
  items = ["1", "1.", "...", ".5", "5"]
}

test "three dots in a row are refused outside quotes" {
  expect KeySet<Listed<Dotted>>.from_pattern(
    each("1...5", "1....5", "...", "x...y")
  ) fails :bad_form(_)
  expect named<Listed<Dotted>>(each("1. .. .5", `"1."..".5"`)) == `{1., "...", .5}`
  expect named<Listed<Dotted>>(`"..."`) == `{"..."}`
}

type DayAndMore = (Day, Either<Class, Mark>?)

test "a misshapen pattern has bad form" {
  pattern = each(
    "",
    "(mon, none)..(tue, none)",
    "(mon, none..some(left(adult)))",
    "(mon, some(left(adult)..left(child)))",
    "(mon..tue..wed, *)",
    "(mon.., *)",
    "(..tue, *)",
    "(mon..*, *)",
    "(*..tue, *)",
    "mon..tue",
    "(mon, *",
    "(mon, *))",
    "(mon, *, *)",
    "(mon)",
    "((mon), *)",
    "(, *)",
    "*(mon, *)",
    "(mon, some)",
    "(*, nothing)",
    "(mon, some(middle(adult)))",
    `(mon, some(right("*)))`,
    `(mon, some(right("*" x)))`,
    `(mon, some(right("\xff")))`,
  )
  expect KeySet<DayAndMore>.from_pattern(" {pattern} ") fails PatternFault.bad_form(text)
    and text == pattern
  expect KeySet<DayOrNumber>.from_pattern("none..some(left(mon))") fails :bad_form(_)
}

test "a word where a pair belongs has bad form" {
  line = each("(mon, adult, 3) = 2", "(mon, adult) = 2", "mon = 2")
  expect outcome<Visit>(line).summary() == ["1: bad form: {line}"]
  expect outcome<Visit>("(mon, (adlut, 3)) = 2").summary() == ["1: unknown key: adlut"]
  expect outcome<Visit>("(mno, adult, 3) = 2").summary() == ["1: unknown key: mno"]
}

test "a word that doesn't fit an alternative or an optional key has bad form" {
  word = each("mon", "some", "left", "mno", `"mon"`)
  expect named<Weekday?>(word) == "bad form: {word}"
  expect named<Either<Weekday, Visitor>>(word) == "bad form: {word}"
  expect named<Weekday?>("some(mno)") == "unknown key: mno"
}

test "a word that names no key is given as it was written" {
  expect KeySet<DayAndMore>.from_pattern("(Mon, *)") fails :unknown_key("Mon")
  expect KeySet<DayAndMore>.from_pattern("(mon.. sun, *)") fails :unknown_key("sun")
  expect KeySet<DayAndMore>.from_pattern("(m*, *)") fails :unknown_key("m*")
  expect KeySet<DayAndMore>.from_pattern("(*, some(left(nothing)))") fails :unknown_key("nothing")
  expect KeySet<DayAndMore>.from_pattern(`(*, some(right("a, b")))`) fails :unknown_key(`"a, b"`)
  expect KeySet<Level>.from_pattern("low..high") fails :unknown_key("high")
}

test "a fault prints on one line" {
  expect KeySet<Day>.from_pattern("mon\ntue") fails fault and "{fault}" == `unknown key: mon\x0atue`
}

test "deep brackets are refused like any others" {
  expect KeySet<DayAndMore>.from_pattern("(".repeat(1_000_000)) fails :bad_form(_)
}

type Huge = Below<5_000_000_000>

test "a pattern may name no keys, however large its other parts are" {
  expect named<((Below<0>, Huge), Huge)>("((*, 4999999999), *)") == `{}`
  expect named<(Huge, (Huge, Below<0>))>("(*, (*, *))") == `{}`
}
