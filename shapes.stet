// How a domain was composed, as a value that a reader of labels can walk through.

part of totalmap

internal type Shape =
  | pair(Part, Part)
  | either(Part, Part)
  | optional(Part)
  // It has a function that gives a word's position at once.
  | indexed(fn(Str) -> Size?)
  // It has one too, and another for `Part.hash_key_in`.
  | listed(fn(Str) -> Size?, fn(Str) -> Text?)
  // All that's known of its keys is their labels.
  | labeled(Labels)

// A whole domain, or one that it's composed from.
internal type Part { count: Size, shape: Shape }

fn part_of<K: Finite>() -> Part { Part { count: K.key_count, shape: K.label_shape() } }

// A user's own domain may be huge, so its labels are only collected once a reader comes to it.
internal type Labels {
  count: Size,
  label_at: fn(Size) -> Text,
  is_collected: Bool = false,
  positions: Map<Text, Size?> = Map(),
  // The labels that would need quotes if they were listed, how long those are, and how many blanks
  // they may begin with, from 0.
  awkward: Set<Text> = Set(),
  awkward_sizes: Set<Size> = Set(),
  awkward_indents: Set<Size> = Set(),
  hash_keys: HashKeys = HashKeys {},
}

fn label_at<K: Finite>(position: Size) -> Text { known_key_at<K>(position).label() }

// Only the first call does anything.
fn Labels.collect(edit self, is_wanted: fn(Str) -> Bool) {
  if replace(edit @is_collected, true) { return }
  for position in 0..@count {
    label = @label_at(position)
    if not is_wanted(label) { continue }
    if could_be_misread(label) {
      // Reports and tables have the second spelling.
      for spelling in [label, on_one_line(label)] {
        @awkward.add(spelling)
        @awkward_sizes.add(spelling.size)
        @awkward_indents.extend([0, spelling.skip(0, blanks)])
        @hash_keys.add(spelling)
      }
    } else {
      add_label(edit @positions, label, position)
    }
  }
}

// Returns an awkward label that the text begins with, if the marks in `ending` come after it.
fn Labels.awkward_last(self, text: Str, ending: Str) -> Text? {
  @awkward_start(text, rest => begins_with_ending(rest, ending))
}

// The same, if the rest of a range comes before those marks. `..` alone isn't enough, or a label
// `a, b` would spoil the pair `(a, b..c)`.
fn Labels.awkward_low_end(self, text: Str, ending: Str) -> Text? {
  @awkward_start(text, rest => {
    high = rest.trim_start_chars(blanks).strip_prefix("..") else return false
    word_end = find_unquoted(high, [",", ")", "..", "="]) else high.size
    begins_with_ending(high[word_end..], ending) or @awkward_last(high, ending) is not none
  })
}

// Of the blanks that the text begins with, any number may be padding, and the rest the label's.
fn Labels.awkward_start(self, text: Str, can_follow: fn(Str) -> Bool) -> Text? {
  for indent in @awkward_indents {
    unpadded = text.slice(text.skip(0, blanks) - indent, text.size) else continue
    for size in @awkward_sizes {
      for start in [text, unpadded] {
        label = start.slice(0, size) else continue
        rest = start[size..]
        if takes_tables_space(label, rest) { continue }
        if can_follow(rest) and @awkward.has(label) { return label }
      }
    }
  }

  none
}

// The space in ` = ` is the table's, so `a = 1` isn't about a key that's labeled `a `.
fn takes_tables_space(label: Str, rest: Str) -> Bool {
  label.ends_with(" ") and rest.starts_with("=")
}

// An ending is some closing brackets, and then a comma, an equals sign or the end of the text.
fn begins_with_ending(text: Str, ending: Str) -> Bool {
  var rest = text.trim_start_chars(blanks)
  for mark in ending.chars {
    if rest.next_char() != mark { return false }
    rest = rest.trim_start_chars(blanks)
  }

  rest.is_empty() or ending.bytes.last() is some(',' | '=')
}

// A label that two keys share names neither.
fn add_label(edit positions: Map<Text, Size?>, take label: Text, position: Size) {
  is_shared = positions.has(label)
  positions[label] = if is_shared { none } else { some(position) }
}
