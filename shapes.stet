// How a domain was composed, as a value that a reader of labels can walk through.

part of totalmap

internal type Shape =
  | pair(Part, Part)
  | either(Part, Part)
  | optional(Part)
  // It has a function that gives a word's position at once.
  | indexed(fn(Str) -> Size?)
  // It has one too, and another for `Part.key_in_comment`.
  | listed(fn(Str) -> Size?, fn(Str) -> Text?)
  // All that's known of its keys is their labels.
  | labeled(Labels)

// A whole domain, or one that it's composed from.
internal type Part { count: Size, shape: Shape }

fn part_of<K: Finite>() -> Part { Part { count: K.key_count, shape: K.label_shape() } }

// A user's own domain may be huge, so its labels are only collected once a reader comes to it.
internal type Labels {
  count: Size,
  label_at: fn(Size) -> Text,
  is_collected: Bool = false,
  positions: Map<Text, Size?> = Map(),
  // The labels that would need quotes if they were listed, and those of them that begin with `#`.
  unreadable: UnreadableLabels = UnreadableLabels {},
  like_comments: UnreadableLabels = UnreadableLabels {},
}

fn label_at<K: Finite>(position: Size) -> Text { known_key_at<K>(position).label() }

// Only the first call does anything.
fn Labels.collect(edit self, is_wanted: fn(Str) -> Bool) {
  if replace(edit @is_collected, true) { return }
  for position in 0..@count {
    label = @label_at(position)
    if not is_wanted(label) { continue }
    if could_be_misread(label) {
      // Reports and tables have the second spelling.
      for spelling in [label, on_one_line(label)] {
        @unreadable.add(spelling)
        if begins_like_comment(spelling) { @like_comments.add(spelling) }
      }
    } else {
      add_label(edit @positions, label, position)
    }
  }
}

// A label that two keys share names neither.
fn add_label(edit positions: Map<Text, Size?>, take label: Text, position: Size) {
  is_shared = positions.has(label)
  positions[label] = if is_shared { none } else { some(position) }
}

// Returns the key that a line is about, if it only looks like a comment. A composed key's label
// never begins with one of its parts, so those don't count.
fn Part.key_in_comment(edit self, line: Str) -> Text? {
  // An ordinary comment is no reason to collect a user's labels.
  if not line.has('=') and not line.contains("..") { return none }

  match edit @shape {
    :listed(_, key_in_comment) => key_in_comment(line)
    :labeled(labels) => {
      labels.collect(_ => true)
      labels.like_comments.in_comment(line)
    }
    else => none
  }
}
