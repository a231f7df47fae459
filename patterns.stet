// Reading labels and patterns. A pattern is a label in which `*` stands for any part, and
// `mon..fri` for a range.

part of totalmap

// Returns the key that has this label, or none if there isn't exactly one.
pub fn key_from_label<K: Finite>(label: Str) -> K? {
  var domain = part_of<K>()
  keys = read_pattern(edit domain, label) catch _ { return none }
  if keys.layout is :label { some(K.key_at(known_position(keys.start, K.key_count))) } else { none }
}

// Returns the keys that a pattern names, such as `(mon..fri, *)`.
pub fn KeySet.from_pattern(pattern: Str) -> KeySet<K> fails PatternFault {
  var domain = part_of<K>()
  KeySet<K>.selected(read_pattern(edit domain, pattern))
}

fn KeySet.selected(keys: Selection) -> KeySet<K> {
  claim every key: K { result.has(key) == keys.has(key.position(), keys.count) }

  var set = KeySet<K>.empty()
  for index in 0..keys.count {
    set.add(K.key_at(known_position(keys.position(index), K.key_count)))
  }

  set
}

// `line` is the table's line that begins with the pattern, or none if the pattern stands alone.
type Reader { pattern: Str, line: Str?, rest: Str }

fn read_pattern(edit domain: Part, pattern: Str, line: Str? = none) -> Selection
    fails PatternFault {
  var reader = Reader { pattern, line, rest: pattern }

  // `1...5` could run from `1.` to `5`, or from `1` to `.5`.
  if find_unquoted(pattern, ["..."]) is not none { fail reader.bad_form() }
  ending = Ending.at(if line is none { :end_of_text } else { :equals_sign })
  keys = reader.read_part(edit domain, ending)
  if not reader.rest.trim_chars(blanks).is_empty() { fail reader.bad_form() }
  keys
}

// This recurses no deeper than the domain is nested, whatever the text holds.
fn Reader.read_part(edit self, edit part: Part, ending: Ending) -> Selection fails PatternFault {
  if edit part.shape is :simple(vocabulary) {
    return @read_simple(edit vocabulary, part.count, ending)
  }

  word = @read_word()
  if word == "*" { return Selection.run(0, part.count) }

  match edit part.shape {
    :pair(first, second) if word.is_empty() => {
      @require_mark("(")
      rows = @read_part(edit first, Ending.at(:comma))
      @require_mark(",")
      @rest = @rest.trim_prefix(" ")  // A pair prints this one. Any more may be an own label's.
      columns = @read_part(edit second, ending.after_bracket())
      @require_mark(")")
      Selection.pairs(rows, columns, second.count)
    }
    :either(left, _) if word == "left" => @read_case(edit left, 0, ending)
    :either(left, right) if word == "right" => @read_case(edit right, left.count, ending)
    :optional(_) if word == "none" => Selection.one(0)
    :optional(inner) if word == "some" => @read_case(edit inner, 1, ending)
    else => fail @bad_form()
  }
}

// Reads the brackets after `left`, `right` or `some`, whose keys begin at `start`.
fn Reader.read_case(edit self, edit part: Part, start: Size, ending: Ending) -> Selection
    fails PatternFault {
  @require_mark("(")
  var keys = @read_part(edit part, ending.after_bracket())
  @require_mark(")")
  keys.start += start
  keys
}

// Reads a star, a key or a range. An unreadable label would be split into other words, so each end
// is checked for one before it's read.
inline fn Reader.read_simple(
  edit self,
  edit vocabulary: Vocabulary,
  count: Size,
  ending: Ending,
) -> Selection fails PatternFault {
  if edit vocabulary is :labeled(labels) {
    if @line is none { labels.collect_for_pattern(@pattern) } else { labels.collect_for_table() }
  }

  unreadable = vocabulary.unreadable()
  if unreadable?.at_part_start(@ahead(), ending) is some(label) { fail :unknown_key(label) }
  low = @read_word()
  if low == "*" { return Selection.run(0, count) }
  if @rest.starts_with("(") { fail @bad_form() }
  first = vocabulary.position_of(low) else fail @fault_in(low)
  @rest = @rest.strip_prefix("..") else return Selection.one(first)

  if unreadable?.at_part_end(@ahead(), ending) is some(label) { fail :unknown_key(label) }
  high = @read_word()
  last = vocabulary.position_of(high) else fail @fault_in(high)
  if last < first { fail :backward_range("{low}..{high}") }
  Selection.run(first, last - first + 1)
}

fn Reader.whole_text(self) -> Str { @line else @pattern }

// All that's still to be read. It runs on past a line's first `=`, which may be in an own label.
fn Reader.ahead(self) -> Str { @whole_text()[@pattern.size - @rest.size..] }

// Reads up to the next punctuation. The word keeps its quotes, but not the blanks around it.
fn Reader.read_word(edit self) -> Str {
  end = find_unquoted(@rest, [",", "(", ")", ".."]) else @rest.size
  word = @rest[..end].trim_chars(blanks)
  @rest = @rest[end..]
  word
}

fn Reader.require_mark(edit self, mark: Str) fails PatternFault {
  @rest = @rest.trim_start_chars(blanks).strip_prefix(mark) else fail @bad_form()
}

fn Reader.bad_form(self) -> PatternFault { bad_form_in(@whole_text()) }

// Says why a word names no key. It's only an unknown one if it's spelled as some key might be.
fn Reader.fault_in(self, word: Str) -> PatternFault {
  is_misquoted = word.has('"') and unquote(word) is none
  if word is "" | "*" or is_misquoted { @bad_form() } else { :unknown_key(word) }
}
