// Finding the blanks and the marks that give a pattern or a line its form.

part of totalmap

// Only spaces and tabs are ignored around a word.
const blanks = ascii_set(" \t")

// Returns how many blanks the text begins with.
fn indent_of(text: Str) -> Size { text.skip(0, blanks) }

fn begins_like_comment(text: Str) -> Bool { text.get(indent_of(text)) == '#' }

// Returns where the first of these marks is, not counting any between double quotes.
fn find_unquoted(text: Str, marks: [Str]) -> Size? {
  var is_quoted = false, is_escaped = false
  for at, byte in text.bytes {
    if not is_quoted and marks.any(mark => text.bytes[at..].starts_with(mark)) { return at }
    if byte == '"' and not is_escaped { is_quoted = not is_quoted }
    is_escaped = is_quoted and byte == '\\' and not is_escaped
  }

  none
}
