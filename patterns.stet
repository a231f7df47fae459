// Reading a label back into its key.

part of totalmap

// Returns the key that has this label, or none if there isn't exactly one.
pub fn key_from_label<K: Finite>(label: Str) -> K? {
  var domain = part_of<K>(), reader = Reader { rest: label }
  position = reader.read_part(edit domain) catch _ { return none }
  if reader.is_at_end() { some(K.key_at(position)) } else { none }
}

type Misread {}

const blanks = ascii_set(" \t")

type Reader { rest: Str }

// It recurses no deeper than the domain is nested, whatever the text holds.
fn Reader.read_part(edit self, edit part: Part) -> Size fails Misread {
  word = @read_word()
  match edit part.shape {
    :pair(first, second) if word.is_empty() => {
      @require_mark("(")
      row = @read_part(edit first)
      @require_mark(",")
      column = @read_part(edit second)
      @require_mark(")")
      row * second.count + column
    }
    :either(left, _) if word == "left" => @read_case(edit left)
    :either(left, right) if word == "right" => left.count + @read_case(edit right)
    :optional(_) if word == "none" => 0
    :optional(inner) if word == "some" => 1 + @read_case(edit inner)
    :indexed(position_of_word) => position_of_word(word) else fail Misread {}
    :labeled(labels) => labels.position(word) else fail Misread {}
    else => fail Misread {}
  }
}

fn Reader.read_case(edit self, edit part: Part) -> Size fails Misread {
  @require_mark("(")
  position = @read_part(edit part)
  @require_mark(")")
  position
}

// Reads up to the next punctuation. The word keeps its quotes, but not the blanks around it.
fn Reader.read_word(edit self) -> Str {
  end = find_unquoted(@rest, [",", "(", ")"]) else @rest.size
  word = @rest[..end].trim_chars(blanks)
  @rest = @rest[end..]
  word
}

fn Reader.require_mark(edit self, mark: Str) fails Misread {
  @rest = @rest.trim_start_chars(blanks).strip_prefix(mark) else fail Misread {}
}

fn Reader.is_at_end(self) -> Bool { @rest.trim_chars(blanks).is_empty() }

// Returns where the first of these marks is, not counting any between double quotes.
fn find_unquoted(text: Str, marks: [Str]) -> Size? {
  var is_quoted = false, is_escaped = false
  for at, byte in text.bytes {
    if not is_quoted and marks.any(mark => text.bytes[at..].starts_with(mark)) { return at }
    if byte == '"' and not is_escaped { is_quoted = not is_quoted }
    is_escaped = is_quoted and byte == '\\' and not is_escaped
  }

  none
}
