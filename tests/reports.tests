// A printed report: its totals, the order of its lines, and keys and sources that are odd texts.

import totalmap { Below, Builder, Conflict, Finite, KeyList, KeySet, Listed, Unfinished }
import ./helpers { report_of }
import ./samples { Place, Visit }

test "the totals and a conflict come before a weekend of gaps" {
  var builder = Builder<Visit, Int>.new()
  builder.set_slice(KeySet<Visit>.matching(key => key.0 is not :sat | :sun), 400, "base")
  builder.set((:mon, (:staff, 9)), 0, "perk")
  report = report_of(builder)
  lines = report.lines()
  expect lines.size == 146 and lines[145] == "(sun, (staff, 23)) has no value"
  expect lines[..3] == [
    "1 conflict, 144 missing keys",
    "(mon, (staff, 9)) has different values from base and from perk",
    "(sat, (adult, 0)) has no value",
  ]
}

test "both totals always appear, and a key with two conflicts counts twice" {
  var builder = Builder<Bool, Int>.new()
  expect report_of(builder) == """
    0 conflicts, 2 missing keys
    false has no value
    true has no value
    """

  builder.set(false, 1, "a")
  builder.set(false, 2, "b")
  builder.set(false, 3, "c, d")
  expect report_of(builder) == """
    2 conflicts, 1 missing key
    false has different values from a and from b
    false has different values from a and from c, d
    true has no value
    """

  builder.set(true, 1, "e")
  expect report_of(builder) == """
    2 conflicts, 0 missing keys
    false has different values from a and from b
    false has different values from a and from c, d
    """
}

test "two gaps that differ only in where a comma falls can be told apart" {
  gaps = [("Portland, OR", "east"), ("Portland", "OR, east")]
  keys = gaps.map(((from, to)) => (place(from), place(to)))
  var builder = Builder<(Place, Place), Int>.new()
  builder.set_slice(KeySet.of(keys).complement(), 1, "the rest")
  expect report_of(builder) == """
    0 conflicts, 2 missing keys
    ("Portland, OR", east) has no value
    (Portland, "OR, east") has no value
    """
}

fn place(name: Str) -> Place { Place.of(name) else panic("the place is listed") }

type Goods {}

Goods is KeyList {
  Item = Text
  items = ["net\nprice", `net\x0aprice`, `6" nail`]
}

test "a line break can be told from a text that spells its escape" {
  expect report_of(Builder<Listed<Goods>, Int>.new()).lines() == [
    "0 conflicts, 3 missing keys",
    `"net\x0aprice" has no value`,
    `"net\\x0aprice" has no value`,
    `"6\" nail" has no value`,
  ]
}

type Headings {}

Headings is KeyList {
  Item = Text
  items = ["price", "net\nprice"]
}

test "a line break in a key or a source doesn't start another line" {
  price = Listed<Headings>.of("price") else panic("price is listed")
  var builder = Builder<Listed<Headings>, Int>.new()
  builder.set(price, 4, "price,4\r\n")
  builder.set(price, 5, `C:\café\rates.csv`)
  expect builder.finish() fails report
    and "{report}".lines() == [
      "1 conflict, 1 missing key",
      `price has different values from price,4\x0d\x0a and from C:\café\rates.csv`,
      `"net\x0aprice" has no value`,
    ]
}

// A domain in which every character turns up in some key's label.
data Glyph { code: Below<0x11_0000> }

Glyph is Finite {
  key_count = 0x11_0000
  fn position(self) -> Size { @code.position() }
  fn key_at(position: Size) -> Glyph { Glyph { code: Below<0x11_0000>(position) } }
  fn label(self) -> Text { "<{Char.of(u32(@position())) else '?'}>" }
}

// A printed line says what's meant, with nothing in it that could end the line or overwrite it.
fn expect_line(line: Str, meant: Str) {
  expect line.chars.all(char => not char.is_unsafe_to_print())
  if meant.chars.all(char => not char.is_unsafe_to_print()) { expect line == meant }
  expect unescaped(line) == unescaped(meant)
}

fn unescaped(text: Str) -> List<u8> {
  text.replace("%", "%25").replace(`\x`, "%").bytes.percent_decode_lenient()
}

test "every problem has one line, whatever its key and sources hold" (
  missing: List<Glyph>,
  conflicts: List<Conflict<Glyph, Bool>>,
) {
  lines = "{Unfinished { missing, conflicts }}".lines().map(line => Text(line))
  expect lines.size == 1 + conflicts.size + missing.size
  conflict_noun = if conflicts.size == 1 { "conflict" } else { "conflicts" }
  key_noun = if missing.size == 1 { "key" } else { "keys" }
  expect lines[0] == "{conflicts.size} {conflict_noun}, {missing.size} missing {key_noun}"
  for index, conflict in conflicts {
    sources = "from {conflict.earlier.source} and from {conflict.later.source}"
    expect_line("{conflict}", "{conflict.key.label()} has different values {sources}")
    expect lines[1 + index] == "{conflict}"
  }

  for index, key in missing {
    expect_line(lines[1 + conflicts.size + index], "{key.label()} has no value")
  }
}
