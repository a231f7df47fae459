// Writing any text so that it can't be mistaken for the punctuation or the lines around it.

part of totalmap

// Returns the label of a listed value that prints as this text.
fn label_for(text: Str) -> Text {
  if not could_be_misread(text) { return text }
  var label = "\""
  for char in text.chars {
    if char is '"' | '\\' { label.push('\\') }
    add_printable(edit label, char)
  }

  label.push('"')
  label
}

fn could_be_misread(text: Str) -> Bool {
  text.is_empty()
    or text.starts_with(" ")
    or text.ends_with(" ")
    or text.chars.any(char => char is ',' | '(' | ')' | '"' | '\\' or char.is_unsafe_to_print())
}

// A source or a user's own label may be any text, so this escapes what could end a line or
// overwrite it. A listed key's label has none of that left, so it isn't escaped twice.
fn on_one_line(text: Str) -> Text {
  var line = ""
  for char in text.chars { add_printable(edit line, char) }
  line
}

fn add_printable(edit text: Text, char: Char) {
  if char.is_unsafe_to_print() {
    for byte in "{char}".bytes { text.add("\\x{byte.hex(2)}") }
  } else {
    text.push_char(char)
  }
}
