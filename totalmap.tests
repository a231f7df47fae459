// Tests that need the package's private names. The rest are in tests/, and see what a user does.

test "a list with a repeated key is refused" {
  expect positions_of([5, 10, 5]) fails Refused {
    message: "The key 5 is listed twice, at positions 0 and 2.",
    ..,
  }
}

test label_for {
  ""              => `""`
  " "             => `" "`
  " x"            => `" x"`
  "x "            => `"x "`
  "a,b"           => `"a,b"`
  "(é"            => `"(é"`
  "a)"            => `"a)"`
  `a"b`           => `"a\"b"`
  `a\`            => `"a\\"`
  "a\tb"          => `"a\x09b"`
  "\u{7f}"        => `"\x7f"`
  "\u{85}"        => `"\xc2\x85"`
  "\u{202e}"      => `"\xe2\x80\xae"`
  "a*"            => `"a*"`
  "a=b"           => `"a=b"`
  "a#"            => `"a#"`
  "1..5"          => `"1..5"`
  ".1. .5."       => ".1. .5."
  "a  b"          => "a  b"
  "\u{a0}"        => "\u{a0}"
  `{a}: [b]; 'c'` => `{a}: [b]; 'c'`
}

test unquote {
  `""`             => some("")
  `"a\"b\\"`       => some(`a"b\`)
  `"\x41\xC3\xa9"` => some("Aé")
  "\"a\tb\""       => some("a\tb")
  ""               => none
  `a`              => none
  `"`              => none
  `"a\"`           => none
  `"a" `           => none
  `"a""b"`         => none
  `"\n"`           => none
  `"\x4"`          => none
  `"\x+4"`         => none
  `"\xff"`         => none
}

test "any text comes back from its quotes" (text: Text) { expect unquote(quoted(text)) == text }

// Reads a listed value's label from the start of a text, as a person would. It returns the value's
// bytes, and what comes after the label.
fn read_label(text: Str) -> (List<u8>, List<u8>) {
  bytes = text.bytes
  if not bytes.starts_with("\"") {
    end = bytes.find_where(byte => byte is ',' | ')') else bytes.size
    return (bytes[..end], bytes[end..])
  }

  var value = List<u8>(), at = 1
  while bytes[at] != '"' {
    if bytes[at..].starts_with(`\x`) {
      value.push(u8(bytes[at + 2..at + 4].parse_digits(16) else panic("two hex digits follow")))
      at += 4
    } else {
      if bytes[at] == '\\' { at += 1 }
      value.push(bytes[at])
      at += 1
    }
  }

  (value, bytes[at + 1..])
}

// If a label gives back its value and shows where it ends, no other key can be mistaken for it.
fn expect_read_back(text: Str, rest: Str) {
  label = label_for(text)
  (value, after) = read_label(label + rest)
  expect value == text.bytes and after == rest.bytes
  expect label.chars.all(char => not char.is_unsafe_to_print())
  expect on_one_line(label) == label
}

test "any text can be read back from its label, wherever that is in a key" (
  text: Text,
  rest: Text,
) {
  expect_read_back(text, "")
  expect_read_back(text, ", {rest}")
  expect_read_back(text, "){rest}")
}

test "every character reads back, and is quoted only if it could be misread" {
  for code in 0..0x11_0000 {
    char = Char.of(u32(code)) else continue
    text = "{char}"
    is_odd = ` *=#,()"\`.contains(text) or char.is_unsafe_to_print()
    expect (label_for(text) != text) == is_odd
    if is_odd { expect_read_back(text, ")") }
  }
}
