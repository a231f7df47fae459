// A user's own labels have no quotes, so they may look like patterns, values or one another.

import totalmap { Below, Builder, Either, Finite, KeySet, TotalMap, all_keys, key_from_label }

const plain: List<Text> = ["a", "b", "none", "a b", "a."]

const awkward: List<Text> = [
  "",
  " ",
  " a",
  "a ",
  "a\t",
  "*",
  " *",
  "a..b",
  "a...b",
  "\"a\"",
  "\"",
  "a, b",
  "a)",
  "(a, b)",
  "a = b",
  "a =",
  "a=",
  "a) = b",
  "a)) = b",
  "a, b) = b",
  "#a",
  "a\r",
  "a = 1\nb",
  `a\x0d`,
]

const spellings: List<Text> = plain + awkward

data Own { index: Below<29> }

Own is Finite {
  key_count = 29
  fn position(self) -> Size { @index.position() }
  fn key_at(position: Size) -> Own { Own { index: Below<29>(position) } }
  fn label(self) -> Text { spellings[@position()] }
}

fn Own.is_plain(self) -> Bool { @position() < plain.size }

// Returns the keys that a line assigns, which are none if it's refused.
fn assigned_by<K: Finite>(line: Str) -> List<K> {
  var builder = Builder<K, Text>.new()
  builder.read_table(line, "own", text => text) catch _ {}
  builder.missing().complement().keys()
}

fn named_by<K: Finite>(pattern: Str) -> List<K> {
  KeySet<K>.from_pattern(pattern).keys() catch _ { [] }
}

fn expect_found_if_plain<K: Finite>(is_plain: fn(K) -> Bool) {
  text = TotalMap<K, Text>.filled("v").to_table(value => value)
  lines = text.split_inclusive('\n')
  expect lines.size == K.key_count
  for key in all_keys<K>() {
    expected: List<K> = if is_plain(key) { [key] } else { [] }
    expect key_from_label<K>(key.label()) == expected.first()
    expect named_by<K>(key.label()) == expected
    expect assigned_by<K>(lines[key.position()]) == expected
  }
}

test "a label that would need quotes is refused, and never hides or stands for another" {
  expect spellings.size == Own.key_count
  expect_found_if_plain<Own>(key => key.is_plain())
  expect_found_if_plain<(Own, Own)>(key => key.0.is_plain() and key.1.is_plain())
  expect_found_if_plain<(Own?, Bool)>(key => key.0?.is_plain() else true)
  expect_found_if_plain<(Bool, Either<Bool, Own>)>(key => {
    if key.1 is :right(own) { own.is_plain() } else { true }
  })
}

test "it's still refused when someone has lined it up with others" {
  expect assigned_by<Own>(each("  *   = 1", "*=1", "\ta..b\t= 1", " a = b   = 1")).is_empty()
  expect KeySet<(Bool, Own)>.from_pattern("( true ,   * )") fails :unknown_key("*")
}

test "so is one that begins with a blank" {
  expect KeySet<Own>.from_pattern(each("\t a", "a..  a", "  a..none")) fails :unknown_key(" a")
  expect assigned_by<(Bool, Own)>("(true,   a) = 1").is_empty()
}

test "it's refused at either end of a range, whatever the other end is" {
  for low in spellings {
    for high in spellings {
      if plain.has(low) and plain.has(high) { continue }
      expect named_by<Own>("{low}..{high}").is_empty()
      expect named_by<(Own, Bool)>("({low}..{high}, true)").is_empty()
      if not "{low}{high}".has('\n') {
        expect assigned_by<Own>("{low}..{high} = v").is_empty()
        expect assigned_by<(Bool, Own?)>("(true, some({low}..{high})) = v").is_empty()
      }
    }
  }
}

test "a label before .. does no harm if it can't be a range's end there" {
  expect named_by<(Own, Own)>("(a, b..none)").size == 2
  expect named_by<((Own, Own), Bool)>("((a, b..none), true)").size == 2
  expect assigned_by<Own>("a = b..c") == [Own.key_at(0)]
}

test "patterns and values that spell no such label are read as usual" {
  expect named_by<Own>("a..none").size == 3
  expect named_by<(Own, Bool)>("*").size == 58
  expect assigned_by<Own>(each("a = b", `a = "b c = d"`, "a=b")) == [Own.key_at(0)]
  expect assigned_by<Own>("a = b c = d").is_empty()
}
