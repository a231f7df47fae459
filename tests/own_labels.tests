// A user's own labels have no quotes, so they may look like patterns, values or one another.

import totalmap {
  Below, Builder, Either, Finite, KeyList, KeySet, TotalMap, all_keys, key_from_label,
}
import ./helpers { named, outcome }
import ./samples { Bare, Signs, Weekday }

test "an own label that holds = is refused, alone or as an end of a range" {
  line = each("<=..> = x", "< .. <= = x", "<..>= = x", "<= = x")
  expect outcome<Bare<Signs>>(line).summary() is [only] and only.starts_with("1: ")
  expect outcome<Bare<Signs>>("<..> = x").summary()
    == ["< gets x", "<= gets x", ">= gets x", "> gets x"]
}

type Sizes {}

Sizes is KeyList {
  Item = Text
  items = ["S", "M", "L", "M "]
}

test "an own label that ends in a blank is refused as an end of a range" {
  expect named<Bare<Sizes>>(each("M ", "S..M ", "M ..M ", "M ..L")) == "unknown key: M "
  expect named<(Bare<Sizes>, Weekday)>("(S..M , mon)") == "unknown key: M "
  expect outcome<Bare<Sizes>>("S..M  = 2").summary() == ["1: unknown key: M "]
}

test "blanks that spell no own label are ignored, and the space before = is the table's" {
  expect named<Bare<Sizes>>("S..M") == `{S, M}`
  expect named<Bare<Sizes>>("S .. L") == `{S, M, L}`
  expect named<Bare<Sizes>>("*") == `{S, M, L, M }`
  expect outcome<Bare<Sizes>>("S..M = 2").summary() == ["S gets 2", "M gets 2"]
}

test "a range's first fault is the one that's reported" {
  expect named<Bare<Sizes>>("XL..M ") == "unknown key: XL"
  expect named<Bare<Sizes>>(each("M ..XL", "L..M ")) == "unknown key: M "
}

const plain: List<Text> = ["a", "b", "none", "a b", "a."]

const awkward: List<Text> = [
  "",
  " ",
  " a",
  "a ",
  "a\t",
  "*",
  " *",
  "a..b",
  "a...b",
  "\"a\"",
  "\"",
  "a, b",
  "a)",
  "(a, b)",
  "a = b",
  "a =",
  "a=",
  "a) = b",
  "a)) = b",
  "a, b) = b",
  "#a",
  "a\r",
  "a = 1\nb",
  `a\x0d`,
]

const own_labels: List<Text> = plain + awkward

data Own { index: Below<29> }

Own is Finite {
  key_count = 29
  fn position(self) -> Size { @index.position() }
  fn key_at(position: Size) -> Own { Own { index: Below<29>(position) } }
  fn label(self) -> Text { own_labels[@position()] }
}

fn Own.is_plain(self) -> Bool { @position() < plain.size }

fn expect_found_if_plain<K: Finite>(is_plain: fn(K) -> Bool) {
  text = TotalMap<K, Text>.filled("v").to_table(value => value)
  lines = text.split_inclusive('\n')
  expect lines.size == K.key_count
  for key in all_keys<K>() {
    expected: List<K> = if is_plain(key) { [key] } else { [] }
    expect key_from_label<K>(key.label()) == expected.first()
    expect (KeySet<K>.from_pattern(key.label()).keys() catch _ { [] }) == expected
    expect outcome<K>(lines[key.position()]).keys() == expected
  }
}

test "a label that would need quotes is refused, and never hides or stands for another" {
  expect own_labels.size == Own.key_count
  expect_found_if_plain<Own>(key => key.is_plain())
  expect_found_if_plain<(Own, Own)>(key => key.0.is_plain() and key.1.is_plain())
  expect_found_if_plain<(Own?, Bool)>(key => key.0?.is_plain() else true)
  expect_found_if_plain<(Bool, Either<Bool, Own>)>(key => {
    if key.1 is :right(own) { own.is_plain() } else { true }
  })
}

test "a label that would need quotes is refused when someone has lined it up with others" {
  expect outcome<Own>(each("  *   = 1", "*=1", "\ta..b\t= 1", " a = b   = 1")).keys().is_empty()
  expect KeySet<(Bool, Own)>.from_pattern("( true ,   * )") fails :unknown_key("*")
}

test "a label that begins with a blank is refused when more blanks come before it" {
  expect KeySet<Own>.from_pattern(each("\t a", "a..  a", "  a..none")) fails :unknown_key(" a")
  expect outcome<(Bool, Own)>("(true,   a) = 1").keys().is_empty()
}

test "a label that would need quotes is refused at either end of a range, whatever the other is" {
  for low in own_labels {
    for high in own_labels {
      if plain.has(low) and plain.has(high) { continue }
      expect KeySet<Own>.from_pattern("{low}..{high}") fails _
      expect KeySet<(Own, Bool)>.from_pattern("({low}..{high}, true)") fails _
      if not "{low}{high}".has('\n') {
        expect outcome<Own>("{low}..{high} = v").keys().is_empty()
        expect outcome<(Bool, Own?)>("(true, some({low}..{high})) = v").keys().is_empty()
      }
    }
  }
}

test "a label before .. does no harm if it can't be a range's end there" {
  expect KeySet<(Own, Own)>.from_pattern("(a, b..none)").count() == 2
  expect KeySet<((Own, Own), Bool)>.from_pattern("((a, b..none), true)").count() == 2
  expect outcome<Own>("a = b..c").keys() == [Own.key_at(0)]
}

test "patterns and values that spell no awkward label are read as usual" {
  expect KeySet<Own>.from_pattern("a..none").count() == 3
  expect KeySet<(Own, Bool)>.from_pattern("*").count() == 58
  expect outcome<Own>(each("a = b", `a = "b c = d"`, "a=b")).keys() == [Own.key_at(0)]
  expect outcome<Own>("a = b c = d").keys().is_empty()
}
