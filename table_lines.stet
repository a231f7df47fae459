// Reading one line of a table.

part of totalmap

// Returns none for an empty line or a comment.
fn read_line<V: Owned, E>(
  edit domain: Part,
  line: Str,
  value_for: fn(Str) -> V fails E,
) -> (Selection, V)? fails LineFault<E> {
  (keys, text) = try (read_slice(edit domain, line) catch fault { fail line_fault<E>(fault) })
  value = value_for(text) catch failure { fail :refused_value(text, failure) }
  (keys, value)
}

// Returns a line's keys and its value's text. A fault in the pattern wins over one in the value.
inline fn read_slice(edit domain: Part, line: Str) -> (Selection, Text)? fails PatternFault {
  match form_of(line) {
    :empty => return none
    :comment => {
      check_comment(edit domain, line)
      return none
    }
    :slice(pattern, value) => {
      keys = read_pattern(edit domain, pattern, line)
      if value_text(value) is some(text) { return (keys, text) }
    }
    :misshapen => {}
  }

  fail bad_form_in(line)
}

// What a line looks like, whatever the domain is. A slice has the texts on either side of its `=`.
type LineForm = empty | comment | slice(Str, Str) | misshapen

inline fn form_of(line: Str) -> LineForm {
  // An editor may show what follows a CR as another line, which would be lost in this one.
  if line.has('\r') { return :misshapen }
  first = line.get(indent_of(line)) else return :empty
  if first == '#' { return :comment }
  sign = find_unquoted(line, ["="]) else return :misshapen
  :slice(line[..sign], line[sign + 1..])
}

// Refuses a line that only looks like a comment, and is about a key such as `#1`.
fn check_comment(edit domain: Part, line: Str) fails PatternFault {
  // A composed key's label never begins with one of its parts, so those don't count.
  if edit domain.shape is :simple(vocabulary) {
    if vocabulary.key_in_comment(line) is some(key) { fail :unknown_key(key) }
  }
}

// Returns none if the value is left out, or is badly quoted. One that holds `=` needs quotes, or
// `<= = x` would give the key `<` a value.
fn value_text(written: Str) -> Text? {
  value = written.trim_chars(blanks)
  if value.starts_with("\"") { return unquote(value) }
  if value.is_empty() or value.has('=') { none } else { value }
}
