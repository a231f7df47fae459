// How a domain was composed, as a value that a reader of labels can walk through.

part of totalmap

internal type Shape =
  | pair(Part, Part)
  | either(Part, Part)
  | optional(Part)
  // It has a function that gives a word's position at once.
  | indexed(fn(Str) -> Size?)
  // All that's known of its keys is their labels.
  | labeled(Labels)

// A whole domain, or one that it's composed from.
internal type Part { count: Size, shape: Shape }

fn part_of<K: Finite>() -> Part { Part { count: K.key_count, shape: K.label_shape() } }

// A user's own domain may be huge, so its labels are only listed once a word is looked up in it.
internal type Labels {
  count: Size,
  label_at: fn(Size) -> Text,
  positions: Map<Text, Size?>? = none,
}

fn label_at<K: Finite>(position: Size) -> Text { K.key_at(position).label() }

fn Labels.position(edit self, word: Str) -> Size? {
  if could_be_misread(word) { return none }
  if @positions is none {
    var positions = Map<Text, Size?>()
    for position in 0..@count { add_label(edit positions, @label_at(position), position) }
    @positions = positions
  }

  try (try @positions).get(word)
}

// A label that two keys share names neither.
fn add_label(edit positions: Map<Text, Size?>, take label: Text, position: Size) {
  is_shared = positions.has(label)
  positions[label] = if is_shared { none } else { some(position) }
}
