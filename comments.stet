// Telling a comment from a line about a key such as `#1`.

part of totalmap

// The own labels or listed texts that begin with `#`, after any blanks.
internal type HashKeys {
  texts: Set<Text> = Set(),
  // How many bytes they have before that `#`, and from there on.
  spans: Set<(Size, Size)> = Set(),
}

// Ignores a text that doesn't look like a comment.
fn HashKeys.add(edit self, text: Str) {
  hash = opening_hash(text) else return
  @texts.add(text)
  @spans.add((hash, text.size - hash))
}

// Returns a text that the line begins with, where `=` or `..` comes next. Of several, it's the
// longest that leaves the table its space.
fn HashKeys.at_start(self, line: Str) -> Text? {
  hash = try opening_hash(line)
  var found = List<(Text, Bool)>()
  for (before, after) in @spans {
    text = line.slice(hash - before, hash + after) else continue
    rest = line[hash + after..]
    next = rest.trim_start_chars(blanks)
    if (next.starts_with("=") or next.starts_with("..")) and @texts.has(text) {
      found.push((text, not takes_tables_space(text, rest)))
    }
  }

  (try found.max_by(((text, leaves_space)) => (leaves_space, text.size))).0
}

// Returns where the `#` is, if that's the first thing after any blanks.
fn opening_hash(text: Str) -> Size? {
  start = text.skip(0, blanks)
  if text.get(start) == '#' { some(start) } else { none }
}

// Returns the key that a line is about, if it only looks like a comment. A composed key's label
// never begins with one of its parts, so those don't count.
fn Part.hash_key_in(edit self, line: Str) -> Text? {
  // An ordinary comment is no reason to collect a user's labels.
  if not line.has('=') and not line.contains("..") { return none }

  match edit @shape {
    :listed(_, hash_key_in) => hash_key_in(line)
    :labeled(labels) => {
      labels.collect(_ => true)
      labels.hash_keys.at_start(line)
    }
    else => none
  }
}
