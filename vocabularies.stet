// From a word to a key's position, in a domain that isn't composed.

part of totalmap

internal type Vocabulary =
  // The numbers below this one.
  | numbers(Size)
  | listed(ListedTexts)
  // All that's known of the keys is their labels, as in a plain variant or a user's own domain.
  | labeled(Labels)

// Labels have to be collected first.
inline fn Vocabulary.position_of(self, word: Str) -> Size? {
  match self {
    :numbers(count) => number_position(word, count)
    :listed(texts) => texts.position_of(word)
    :labeled(labels) => try labels.positions.get(word)
  }
}

// Returns none if every label can be read. Numbers always can, and a listed text has its quotes.
fn Vocabulary.unreadable(self) -> read UnreadableLabels? {
  :labeled(labels) = self else return none
  if labels.unreadable.is_empty() { none } else { some(labels.unreadable) }
}

// Returns the key that a line is about, if the line only looks like a comment.
fn Vocabulary.key_in_comment(edit self, line: Str) -> Text? {
  // An ordinary comment is no reason to collect a user's labels.
  if not line.has('=') and not line.contains("..") { return none }

  match edit self {
    :numbers(_) => none
    :listed(texts) => texts.key_in_comment(line)
    :labeled(labels) => {
      labels.collect_for_table()
      labels.like_comments.in_comment(line)
    }
  }
}

fn number_position(word: Str, count: Size) -> Size? {
  number = try word.to_int()
  if 0 <= number < count and "{number}" == word { some(number) } else { none }
}

// A list's texts are indexed when the program is built. These functions look in those constants.
internal type ListedTexts { position_of: fn(Str) -> Size?, key_in_comment: fn(Str) -> Text? }

fn listed_vocabulary<L: KeyList>() -> Vocabulary {
  :listed(ListedTexts {
    position_of: listed_position<L>(_),
    key_in_comment: listed_key_in_comment<L>(_),
  })
}

// A value is spelled as its label is, but may have quotes that it doesn't need.
fn listed_position<L: KeyList>(word: Str) -> Size? {
  text = unquote(word) else Text(word)
  if word != label_for(text) and word != quoted(text) { return none }
  try text_positions<L>.get(text)
}

fn listed_key_in_comment<L: KeyList>(line: Str) -> Text? { texts_like_comments<L>.in_comment(line) }

const text_positions<L: KeyList>: Positions = positions_by_text(L.items)
const texts_like_comments<L: KeyList>: UnreadableLabels = like_comments_among(L.items)

fn positions_by_text<T: Shown>(items: [T]) -> Positions {
  var positions = Positions()
  for index, item in items { add_label(edit positions, "{item}", index) }
  positions
}

fn like_comments_among<T: Shown>(items: [T]) -> UnreadableLabels {
  var texts = UnreadableLabels {}
  for item in items {
    text = "{item}"
    if begins_like_comment(text) { texts.add(text) }
  }

  texts
}

// A user's own domain may be huge, so its labels are only collected once a reader comes to it.
internal type Labels {
  count: Size,
  label_at: fn(Size) -> Text,
  is_collected: Bool = false,
  positions: Positions = Map(),
  // The labels that would need quotes if they were listed, and those of them that begin with `#`.
  unreadable: UnreadableLabels = UnreadableLabels {},
  like_comments: UnreadableLabels = UnreadableLabels {},
}

fn labeled_vocabulary<K: Finite>() -> Vocabulary {
  :labeled(Labels { count: K.key_count, label_at: label_at<K>(_) })
}

fn label_at<K: Finite>(position: Size) -> Text {
  K.key_at(known_position(position, K.key_count)).label()
}

fn Labels.collect(edit self, is_wanted: fn(Str) -> Bool) {
  require not @is_collected

  @is_collected = true
  for position in 0..@count {
    label = @label_at(position)
    if not is_wanted(label) { continue }
    if could_be_misread(label) {
      @add_unreadable(label)
    } else {
      add_label(edit @positions, label, position)
    }
  }
}

// A table's lines all share what the first of them collected.
fn Labels.collect_for_table(edit self) {
  if not @is_collected { @collect(_ => true) }
}

// A pattern that stands alone comes to each part once, and needs no memory for other labels.
fn Labels.collect_for_pattern(edit self, pattern: Str) {
  @collect(label => pattern.contains(label))
}

fn Labels.add_unreadable(edit self, label: Str) {
  // Reports and tables have the second spelling.
  for spelling in [label, on_one_line(label)] {
    @unreadable.add(spelling)
    if begins_like_comment(spelling) { @like_comments.add(spelling) }
  }
}

// The position of the key that has each label, or none if several keys share it.
internal type Positions = Map<Text, Size?>

fn add_label(edit positions: Positions, take label: Text, position: Size) {
  is_shared = positions.has(label)
  positions[label] = if is_shared { none } else { some(position) }
}
