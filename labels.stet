// Quoting any text so that it can't be mistaken for the punctuation around it, and undoing that.

part of totalmap

// Returns the label of a listed value that prints as this text.
fn label_for(text: Str) -> Text {
  // A reader can tell where the label ends, and which text it stands for.
  claim is_whole(result) and meaning_of(result) == text

  if not could_be_misread(text) {
    proof plain_text_is_whole(text)
    return text
  }

  quoted(text)
}

fn quoted(text: Str) -> Text {
  claim is_whole(result) and result.starts_with("\"") and decoding(result).value == text

  var label = "\""
  for char in text.chars {
    invariant is_open_label(label, decoding(label).value)
    invariant decoding(label).value + _rest == text

    if char is '"' | '\\' {
      proof escape_reads_back(label, decoding(label).value, u8(Int(char)))
      label.add("\\{char}")
    } else {
      add_printable(edit label, char)
    }
  }

  label.push('"')
  label
}

// Undoes `quoted`. Returns none unless the word is one quoted text, whose bytes are valid UTF-8.
fn unquote(word: Str) -> Text? {
  var rest = try word.bytes.strip_prefix("\""), value = List<u8>()
  loop {
    match rest {
      ['"'] => return value.into_text()
      ['\\', '"' | '\\', ..] => {
        value.push(rest[1])
        rest = rest[2..]
      }
      ['\\', 'x', high, low, ..] => {
        value.push(u8((try high.to_digit(16)) * 16 + (try low.to_digit(16))))
        rest = rest[4..]
      }
      [] | ['"' | '\\', ..] => return none
      [byte, ..] => {
        value.push(byte)
        rest = rest[1..]
      }
    }
  }
}

fn could_be_misread(text: Str) -> Bool {
  claim result or every byte in text.bytes { byte is not ',' | '(' | ')' | '"' }

  text.is_empty()
    or text.starts_with(" ")
    or text.ends_with(" ")
    or text.contains("..")
    or text.bytes.any(byte => byte is '*' | '=' | '#' | ',' | '(' | ')' | '"' | '\\')
    or text.chars.any(char => char.is_unsafe_to_print())
}
