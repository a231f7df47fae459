// Finding a label that can't be read, so that a text about it is refused and isn't misread.
//
// A user's own label has no quotes, so one like `*`, ` a` or `a = b` would be taken for other keys.
// A line about the key `#1` would be taken for a comment, and that goes for a listed text too.

part of totalmap

// A text isn't compared with each label, but is cut at the indents and sizes that some label has.
// Those are kept in the order that they came, which decides the label that's named if several fit.
internal type UnreadableLabels {
  labels: Set<Text> = Set(),
  // How many blanks the labels begin with, starting with 0.
  indents: Set<Size> = Set(),
  indents_by_size: Map<Size, List<Size>> = Map(),
}

fn UnreadableLabels.add(edit self, label: Str) {
  if not @labels.add(label) { return }
  indent = indent_of(label)
  @indents.extend([0, indent])
  @indents_by_size.get_or_insert(label.size, []).push_unique(indent)
}

fn UnreadableLabels.is_empty(self) -> Bool { @labels.is_empty() }

// Returns a label that the text begins with, as a whole part or as the low end of a range.
fn UnreadableLabels.at_part_start(self, text: Str, ending: Ending) -> Text? {
  @at_part_end(text, ending) else @first_before(text, rest => @completes_range(rest, ending))
}

// Returns a label that the text begins with, if the part ends there.
fn UnreadableLabels.at_part_end(self, text: Str, ending: Ending) -> Text? {
  @first_before(text, rest => ending.begins(rest))
}

// `..` alone isn't enough, or a label `a, b` would spoil the pair `(a, b..c)`.
fn UnreadableLabels.completes_range(self, rest: Str, ending: Ending) -> Bool {
  high = rest.trim_start_chars(blanks).strip_prefix("..") else return false
  word_end = find_unquoted(high, [",", ")", "..", "="]) else high.size
  ending.begins(high[word_end..]) or @at_part_end(high, ending) is not none
}

// Returns the first label that the text begins with, where the rest of the text can follow it. Of
// the text's first blanks, any number may be padding, and the others the label's.
fn UnreadableLabels.first_before(self, text: Str, can_follow: fn(Str) -> Bool) -> Text? {
  text_indent = indent_of(text)
  for indent in @indents {
    if indent > text_indent { continue }
    for size, _ in @indents_by_size {
      for start in [0, text_indent - indent] {
        (label, rest) = @cut_at(text, start, size, can_follow) else continue
        if not takes_tables_space(label, rest) { return label }
      }
    }
  }

  none
}

// Returns the label that a line is about, if the line only looks like a comment. Of several, it's
// the longest that leaves the table its space.
fn UnreadableLabels.in_comment(self, line: Str) -> Text? {
  line_indent = indent_of(line)
  var found = List<(Str, Str)>()
  for size, indents in @indents_by_size {
    for indent in indents {
      if @cut_at(line, line_indent - indent, size, can_follow_key) is some(cut) { found.push(cut) }
    }
  }

  (try found.max_by(((label, rest)) => (not takes_tables_space(label, rest), label.size))).0
}

fn can_follow_key(rest: Str) -> Bool { rest.bytes[indent_of(rest)..] is ['=', ..] | ['.', '.', ..] }

// Returns the label of this size that's at `start`, and the rest of the text, if that can follow.
inline fn UnreadableLabels.cut_at(
  self,
  text: Str,
  start: Int,
  size: Size,
  can_follow: fn(Str) -> Bool,
) -> (Str, Str)? {
  if start < 0 { return none }
  rest = try text.slice(start + size, text.size)
  if not can_follow(rest) { return none }
  label = text[start..start + size]
  if @labels.has(label) { (label, rest) } else { none }
}

// The space in ` = ` is the table's, so `a = 1` isn't about a key that's labeled `a `.
fn takes_tables_space(label: Str, rest: Str) -> Bool {
  label.ends_with(" ") and rest.starts_with("=")
}

// What should follow a part of a pattern: some closing brackets, and then a boundary.
type Ending { brackets: Size, boundary: Boundary }
type Boundary = comma | equals_sign | end_of_text

fn Ending.at(boundary: Boundary) -> Ending { Ending { brackets: 0, boundary } }

fn Ending.after_bracket(self) -> Ending { Ending { ..self, brackets: @brackets + 1 } }

fn Ending.begins(self, text: Str) -> Bool {
  var rest = text.trim_start_chars(blanks)
  for _ in 0..@brackets {
    rest = (rest.strip_prefix(")") else return false).trim_start_chars(blanks)
  }

  match @boundary {
    :comma => rest.starts_with(",")
    :equals_sign => rest.starts_with("=")
    :end_of_text => rest.is_empty()
  }
}
