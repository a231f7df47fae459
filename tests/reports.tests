// A printed report, when its keys and sources are odd texts.

import totalmap { Below, Builder, Conflict, Finite, KeyList, Listed, Unfinished }

type Headings {}

Headings is KeyList {
  Item = Text
  items = ["price", "net\nprice"]
}

test "a line break in a key or a source doesn't start another line" {
  price = Listed<Headings>.of("price") else panic("price is listed")
  var builder = Builder<Listed<Headings>, Int>.new()
  builder.set(price, 4, "price,4\r\n")
  builder.set(price, 5, `C:\café\rates.csv`)
  expect builder.finish() fails report
    and "{report}".lines() == [
      `net\x0aprice has no value`,
      `price has different values from price,4\x0d\x0a and from C:\café\rates.csv`,
    ]
}

// A domain in which every character turns up in some key's label.
data Glyph { code: Below<0x11_0000> }

Glyph is Finite {
  key_count = 0x11_0000
  fn position(self) -> Size { @code.position() }
  fn key_at(position: Size) -> Glyph { Glyph { code: Below<0x11_0000>(position) } }
  fn label(self) -> Text { "<{Char.of(u32(@position())) else '?'}>" }
}

// A printed line says what's meant, with nothing in it that could end the line or overwrite it.
fn expect_line(line: Str, meant: Str) {
  expect line.chars.all(char => not char.is_unsafe_to_print())
  if meant.chars.all(char => not char.is_unsafe_to_print()) { expect line == meant }
  expect unescaped(line) == unescaped(meant)
}

fn unescaped(text: Str) -> List<u8> {
  text.replace("%", "%25").replace(`\x`, "%").bytes.percent_decode_lenient()
}

test "every problem has one line, whatever its key and sources hold" (
  missing: List<Glyph>,
  conflicts: List<Conflict<Glyph, Bool>>,
) {
  lines = "{Unfinished { missing, conflicts }}".lines().map(line => Text(line))
  expect lines.size == missing.size + conflicts.size
  for index, key in missing { expect_line(lines[index], "{key.label()} has no value") }
  for index, conflict in conflicts {
    sources = "from {conflict.earlier.source} and from {conflict.later.source}"
    expect_line("{conflict}", "{conflict.key.label()} has different values {sources}")
    expect lines[missing.size + index] == "{conflict}"
  }
}
