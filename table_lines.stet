// Reading one line of a table.

part of totalmap

// Returns none for an empty line or a comment.
fn read_line<V: Owned, E>(
  edit domain: Part,
  line: Str,
  value_for: fn(Str) -> V fails E,
) -> (Selection, V)? fails LineFault<E> {
  // An editor may show what follows a CR as another line, which would be lost in this one.
  if line.has('\r') { fail :bad_form(line.trim_chars(blanks)) }
  if line.trim_start_chars(blanks).get(0) is none | some('#') {
    // A composed key's label never begins with one of its parts, so those don't count.
    if edit domain.shape is :simple(vocabulary) {
      if vocabulary.key_in_comment(line) is some(key) { fail :unknown_key(key) }
    }

    return none
  }

  sign = find_unquoted(line, ["="]) else fail :bad_form(line.trim_chars(blanks))
  keys = read_pattern(edit domain, line[..sign], line) catch fault {
    match fault {
      :bad_form(_) => fail :bad_form(line.trim_chars(blanks))
      :unknown_key(word) => fail :unknown_key(word)
      :backward_range(range) => fail :backward_range(range)
    }
  }

  text = value_text(line[sign + 1..]) else fail :bad_form(line.trim_chars(blanks))
  value = value_for(text) catch failure { fail :refused_value(text, failure) }
  (keys, value)
}

// Returns none if the value is left out, or is badly quoted. One that holds `=` needs quotes, or
// `<= = x` would give the key `<` a value.
fn value_text(written: Str) -> Text? {
  value = written.trim_chars(blanks)
  if value.starts_with("\"") { return unquote(value) }
  if value.is_empty() or value.has('=') { none } else { value }
}
