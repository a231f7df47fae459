// What reports, labels and tables share in order to print a count or an outside text.

part of totalmap

// `with_noun` would put commas in a large count.
fn counted(count: Size, noun: Str) -> Text {
  if count == 1 { "1 {noun}" } else { "{count} {noun}s" }
}

// A source or a user's own label may be any text, so this escapes what could end a line or
// overwrite it. A listed key's label has none of that left, so it isn't escaped twice.
fn on_one_line(text: Str) -> Text {
  var line = ""
  for char in text.chars { add_printable(edit line, char) }
  line
}

fn add_printable(edit text: Text, char: Char) {
  spec value = decoding(old text).value
  claim if is_open_label(old text, value) and char is not '"' | '\\' {
    is_open_label(text, value + "{char}")
  }

  if char.is_unsafe_to_print() {
    encoded = "{char}"
    for done, byte in encoded.bytes {
      invariant if is_open_label(old text, value) {
        is_open_label(text, value + encoded.bytes[..done])
      }

      digits = byte.hex(2)
      proof hex_reads_back(text, value + encoded.bytes[..done], digits[0], digits[1])
      text.add("\\x{digits}")
    }
  } else {
    proof if char is not '"' | '\\' { plain_bytes_read_back(text, value, "{char}") }
    text.push_char(char)
  }
}
