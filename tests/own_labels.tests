// A user's own labels have no quotes, so they may look like patterns, values or one another.

import totalmap {
  Below, Builder, Either, Finite, KeyList, KeySet, Listed, TotalMap, all_keys, key_from_label,
  position_of,
}
import ./helpers { named, outcome, short_texts }
import ./samples { Bare, Signs, Weekday }

test "an own label that holds = is refused, alone or as an end of a range" {
  line = each("<=..> = x", "< .. <= = x", "<..>= = x", "<= = x")
  expect outcome<Bare<Signs>>(line).summary() is [only] and only.starts_with("1: ")
  expect outcome<Bare<Signs>>("<..> = x").summary()
    == ["< gets x", "<= gets x", ">= gets x", "> gets x"]
}

type Sizes {}

Sizes is KeyList {
  Item = Text
  items = ["S", "M", "L", "M "]
}

test "an own label that ends in a blank is refused as an end of a range" {
  expect named<Bare<Sizes>>(each("M ", "S..M ", "M ..M ", "M ..L")) == "unknown key: M "
  expect named<(Bare<Sizes>, Weekday)>("(S..M , mon)") == "unknown key: M "
  expect outcome<Bare<Sizes>>("S..M  = 2").summary() == ["1: unknown key: M "]
}

test "blanks that spell no own label are ignored, and the space before = is the table's" {
  expect named<Bare<Sizes>>("S..M") == `{S, M}`
  expect named<Bare<Sizes>>("S .. L") == `{S, M, L}`
  expect named<Bare<Sizes>>("*") == `{S, M, L, M }`
  expect outcome<Bare<Sizes>>("S..M = 2").summary() == ["S gets 2", "M gets 2"]
}

test "a range's first fault is the one that's reported" {
  expect named<Bare<Sizes>>("XL..M ") == "unknown key: XL"
  expect named<Bare<Sizes>>(each("M ..XL", "L..M ")) == "unknown key: M "
}

type Fits {}

Fits is KeyList {
  Item = Text
  items = ["S", "M", " M"]
}

test "where a label has a twin that begins with a blank, more blanks before it are refused" {
  expect outcome<Bare<Fits>>(each("  M = 2", "S ..  M = 2")).summary() == ["1: unknown key:  M"]
  expect outcome<Bare<Fits>>("M = 2").summary() == ["M gets 2"]
  expect outcome<Bare<Fits>>("  S = 2").summary() == ["S gets 2"]
}

type Paddings {}

Paddings is KeyList {
  Item = Text
  items = ["L ", "  M", " M", "M  ", "M "]
}

test "of several labels that a padded word may be, the same one is always named" {
  expect named<Bare<Paddings>>("   M") == "unknown key:   M"
  expect named<Bare<Paddings>>("   M  ") == "unknown key: M  "
  expect outcome<Bare<Paddings>>("   M   = 2").summary() == ["1: unknown key: M "]
}

type Tabbed {}

Tabbed is KeyList {
  Item = Text
  items = ["a", "a\tb"]
}

test "a label with an unsafe character is written as bytes, and is then refused" {
  text = TotalMap<Bare<Tabbed>, Text>.filled("#").to_table(value => value)
  expect text.lines() == [`a = "#"`, `a\x09b = "#"`]
  expect outcome<Bare<Tabbed>>(text).summary() == [`2: unknown key: a\x09b`]
}

const plain: List<Text> = ["a", "b", "none", "a b", "a."]

const awkward: List<Text> = [
  "",
  " ",
  " a",
  "a ",
  "a\t",
  "*",
  " *",
  "a..b",
  "a...b",
  "\"a\"",
  "\"",
  "a, b",
  "a)",
  "(a, b)",
  "a = b",
  "a =",
  "a=",
  "a) = b",
  "a)) = b",
  "a, b) = b",
  "#a",
  "a\r",
  "a = 1\nb",
  `a\x0d`,
]

const own_labels: List<Text> = plain + awkward

data Own { index: Below<29> }

Own is Finite {
  key_count = 29
  fn position(self) -> Size { @index.position() }
  fn key_at(position: Size) -> Own { Own { index: Below<29>(position) } }
  fn label(self) -> Text { own_labels[@position()] }
}

fn Own.is_plain(self) -> Bool { @position() < plain.size }

fn expect_found_if_plain<K: Finite>(is_plain: fn(K) -> Bool) {
  text = TotalMap<K, Text>.filled("v").to_table(value => value)
  lines = text.split_inclusive('\n')
  expect lines.size == K.key_count
  for key in all_keys<K>() {
    expected: List<K> = if is_plain(key) { [key] } else { [] }
    expect key_from_label<K>(key.label()) == expected.first()
    expect (KeySet<K>.from_pattern(key.label()).keys() catch _ { [] }) == expected
    expect outcome<K>(lines[key.position()]).keys() == expected
  }
}

test "a label that would need quotes is refused, and never hides or stands for another" {
  expect own_labels.size == Own.key_count
  expect_found_if_plain<Own>(key => key.is_plain())
  expect_found_if_plain<(Own, Own)>(key => key.0.is_plain() and key.1.is_plain())
  expect_found_if_plain<(Own?, Bool)>(key => key.0?.is_plain() else true)
  expect_found_if_plain<(Bool, Either<Bool, Own>)>(key => {
    if key.1 is :right(own) { own.is_plain() } else { true }
  })
}

test "a label that would need quotes is refused when someone has lined it up with others" {
  expect outcome<Own>(each("  *   = 1", "*=1", "\ta..b\t= 1", " a = b   = 1")).keys().is_empty()
  expect KeySet<(Bool, Own)>.from_pattern("( true ,   * )") fails :unknown_key("*")
}

test "a label that begins with a blank is refused when more blanks come before it" {
  expect KeySet<Own>.from_pattern(each("\t a", "a..  a", "  a..none")) fails :unknown_key(" a")
  expect outcome<(Bool, Own)>("(true,   a) = 1").keys().is_empty()
}

test "a label that would need quotes is refused at either end of a range, whatever the other is" {
  for low in own_labels {
    for high in own_labels {
      if plain.has(low) and plain.has(high) { continue }
      expect KeySet<Own>.from_pattern("{low}..{high}") fails _
      expect KeySet<(Own, Bool)>.from_pattern("({low}..{high}, true)") fails _
      if not "{low}{high}".has('\n') {
        expect outcome<Own>("{low}..{high} = v").keys().is_empty()
        expect outcome<(Bool, Own?)>("(true, some({low}..{high})) = v").keys().is_empty()
      }
    }
  }
}

test "a label before .. does no harm if it can't be a range's end there" {
  expect KeySet<(Own, Own)>.from_pattern("(a, b..none)").count() == 2
  expect KeySet<((Own, Own), Bool)>.from_pattern("((a, b..none), true)").count() == 2
  expect outcome<Own>("a = b..c").keys() == [Own.key_at(0)]
}

test "patterns and values that spell no awkward label are read as usual" {
  expect KeySet<Own>.from_pattern("a..none").count() == 3
  expect KeySet<(Own, Bool)>.from_pattern("*").count() == 58
  expect outcome<Own>(each("a = b", `a = "b c = d"`, "a=b")).keys() == [Own.key_at(0)]
  expect outcome<Own>("a = b c = d").keys().is_empty()
}

// Whatever a key is called, a line about it does what its writer meant, or is refused. Each domain
// below has every short text of some characters, so whatever a text could be taken for is a key
// too.

// Every text of up to three characters, each of which is `a` or one of these. The list begins with
// `a` and ends with `z`, so a range can run to or from any of them.
fn texts_of(characters: Str) -> List<Text> {
  texts = short_texts("a{characters}".char_list().map(char => "{char}"), 3)
  Set.of(["a"] + texts + ["z"]).keys()
}

// README.md's rule for a text that needs no quotes, as far as these characters go.
fn needs_no_quotes(text: Str) -> Bool {
  text.chars.all(char => char is 'a' | 'z' | '<' | '.' | ' ')
    and not text.is_empty()
    and text == text.trim()
    and not text.contains("..")
}

// What someone wrote, the positions of the keys that they meant, and whether it has to be read.
data Attempt { pattern: Text, meant: List<Int>, is_sound: Bool }

// Names each text alone, and at either end of a range, without quotes. The place has a `?` for it,
// and the first text's key is at `offset` there.
fn attempts_at(texts: [Text], place: Str, offset: Int) -> List<Attempt> {
  var attempts = List<Attempt>()
  for index, text in texts {
    for (part, first, last) in [
      (text, index, index),
      ("{text}..{text}", index, index),
      ("a..{text}", 0, index),
      ("{text}..z", index, texts.size - 1),
    ] {
      attempts.push(Attempt {
        pattern: place.replace("?", part),
        meant: List.filled_by(last - first + 1, step => offset + first + step),
        is_sound: needs_no_quotes(text) and not part.contains("..."),
      })
    }
  }

  attempts
}

// A failure that shows this says which text it's about.
fn verdict(text: Str, is_read: Bool) -> Text {
  if is_read { "read: {text}" } else { "refused: {text}" }
}

fn expect_lines_as_meant<K: Finite>(attempts: [Attempt]) {
  lines = attempts.map(attempt => "{attempt.pattern} = v")
  var refused = Set<Size>(), whole = Builder<K, Text>.new()
  whole.read_table(lines.join("\n"), "all", text => text) catch failure {
    refused = Set.of(failure.lines.map(bad => bad.number))
  }

  expect whole.missing().count() == K.key_count
  for index, attempt in attempts {
    line = lines[index]
    expect verdict(line, not refused.has(index + 1)) == verdict(line, attempt.is_sound)
    if not attempt.is_sound { continue }

    var builder = Builder<K, Text>.new()
    builder.read_table(line, "one", text => text)
    keys = builder.missing().complement().keys()
    expect keys.map(key => Int(position_of(key))) == attempt.meant
    expect keys.all(key => builder.assignment(key)?.value == "v")
  }
}

// Tries the texts as whole keys, in either part of a pair, and deeper still.
fn expect_tables_as_meant<K: Finite>(texts: [Text]) {
  expect_lines_as_meant<K>(attempts_at(texts, "?", 0))
  expect_lines_as_meant<(K, Below<1>)>(attempts_at(texts, "(?, 0)", 0))
  expect_lines_as_meant<(Bool, K)>(attempts_at(texts, "(false, ?)", 0))
  expect_lines_as_meant<(Bool, K?)?>(attempts_at(texts, "some((false, some(?)))", 2))
}

type WithSigns {}

WithSigns is KeyList {
  Item = Text
  items = texts_of("<=")
}

test "no part of a key ever ends up in a value" {
  expect_tables_as_meant<Bare<WithSigns>>(WithSigns.items)
  expect_tables_as_meant<Listed<WithSigns>>(WithSigns.items)
}

fn expect_patterns_as_meant<K: Finite>(attempts: [Attempt]) {
  for attempt in attempts {
    keys = KeySet<K>.from_pattern(attempt.pattern).keys() catch _ { [] }
    expect verdict(attempt.pattern, not keys.is_empty())
      == verdict(attempt.pattern, attempt.is_sound)
    if attempt.is_sound {
      expect keys.map(key => Int(position_of(key))) == attempt.meant
    }
  }
}

type WithBlanks {}

WithBlanks is KeyList {
  Item = Text
  items = texts_of(" \t*")
}

type Spaced = Bare<WithBlanks>

test "no blank in an own label is ever dropped" {
  texts = WithBlanks.items
  expect_tables_as_meant<Spaced>(texts)
  expect_patterns_as_meant<Spaced>(attempts_at(texts, "?", 0))
  expect_patterns_as_meant<(Spaced, Below<1>)>(attempts_at(texts, "(?, 0)", 0))
  expect_patterns_as_meant<(Bool, Spaced?)?>(attempts_at(texts, "some((false, some(?)))", 2))
}

test "no padding lets an own label pass for another" {
  pads = ["", " ", "\t", " \t "]
  for before in pads {
    for after in pads {
      for text in WithBlanks.items.filter(text => not needs_no_quotes(text)) {
        end = "{before}{text}{after}"
        for part in [end, "a..{end}", "{end}..z"] {
          expect KeySet<Spaced>.from_pattern(part) fails :unknown_key(_)
        }
      }
    }
  }
}

type WithPunctuation {}

WithPunctuation is KeyList {
  Item = Text
  items = texts_of(` .,()"#=`)
}

test "no punctuation in an own label is ever taken for the table's" {
  expect_tables_as_meant<Bare<WithPunctuation>>(WithPunctuation.items)
}
