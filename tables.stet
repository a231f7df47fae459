// Tables as text, with a line `pattern = value` for each slice.

part of totalmap

// Why a line was refused, with the text that's at fault. E is the caller's failure.
pub type LineFault<E> =
  | bad_form(Text)
  | unknown_key(Text)
  | backward_range(Text)
  | refused_value(Text, E)

pub data BadLine<E> { number: Size, fault: LineFault<E> }

// Why a text couldn't be read. The lines are in order.
pub data BadLines<E> { name: Text, lines: List<BadLine<E>> }

// The caller's failure is left out, so that this can be printed whatever that is.
LineFault<E> is Shown {
  fn text(self) -> Text {
    match self {
      :bad_form(text) => "{PatternFault.bad_form(text)}"
      :unknown_key(word) => "{PatternFault.unknown_key(word)}"
      :backward_range(range) => "{PatternFault.backward_range(range)}"
      :refused_value(value, _) => "refused value: {label_for(value)}"
    }
  }
}

BadLines<E> is Shown {
  fn text(self) -> Text {
    var report = counted(@lines.size, "bad line")
    for line in @lines {
      report.add("\n{on_one_line(@name)}:{line.number}: {line.fault}")
    }

    report
  }
}

// Assigns each line as a slice, with the source `name:line`. If any line is bad, it assigns
// nothing. Gaps and conflicts are left for `finish` to report.
pub fn Builder.read_table<K: Finite, V: Owned + Copy + Equal, E>(
  edit self,
  text: Str,
  name: Str,
  value_for: fn(Str) -> V fails E,
) fails BadLines<E> {
  // A text with a bad line assigns nothing.
  claim if fails { identical(self, old self) }

  // No text changes or removes what a key was given before.
  claim every key: K {
    (old self).assignment(key) is none or @has_left(old self, key)
  }

  // A key has a value afterward exactly if it had one, or some line was read as naming it.
  claim if succeeds and read_entries(part_of<K>(), text, name, value_for) returns lines {
    every key: K {
      (@assignment(key) is not none)
        == ((old self).assignment(key) is not none or any_names(lines, key.position()))
    }
  }

  entries = read_entries(part_of<K>(), text, name, value_for)
  for entry in entries {
    @set_selection(entry.keys, entry.value, "{name}:{entry.number}")
  }
}

// `set_slice` would do, but a KeySet takes time for all the keys that come before its own.
fn Builder.set_selection(edit self, keys: Selection, value: V, source: Str) {
  claim every key: K {
    if keys.has(key.position(), keys.count) {
      @has_taken(old self, key, value, source)
    } else {
      @has_left(old self, key)
    }
  }

  shared_source = Frozen.of(Text(source))
  for index in 0..keys.count {
    @assign(known_key_at<K>(keys.position(index)), value, shared_source)
  }
}

type Entry<V: Owned> { number: Size, keys: Selection, value: V }

spec fn any_names<V: Owned>(entries: [Entry<V>], position: Int) -> Bool {
  any entry in entries { entry.keys.has(position, entry.keys.count) }
}

fn read_entries<V: Owned, E>(
  take domain: Part,
  text: Str,
  name: Str,
  value_for: fn(Str) -> V fails E,
) -> List<Entry<V>> fails BadLines<E> {
  claim if fails failure {
    failure.lines.size > 0 and every j in 0..failure.lines.size {
      every i in 0..j { failure.lines[i].number < failure.lines[j].number }
    }
  }

  var entries = List<Entry<V>>(), bad_lines = List<BadLine<E>>()

  // `lines` would drop a byte order mark, which may be the start of a listed key.
  for index, ended in text.split_inclusive('\n') {
    invariant every bad in bad_lines { bad.number <= index }

    number = index + 1
    line = ended.strip_suffix("\r\n") else ended.trim_suffix("\n")
    slice = read_line(edit domain, line, value_for) catch fault {
      bad_lines.push(BadLine { number, fault })
      continue
    }

    (keys, value) = take slice else continue
    entries.push(Entry { number, keys, value })
  }

  if not bad_lines.is_empty() { fail BadLines { name, lines: bad_lines } }
  entries
}

// Returns none for an empty line or a comment.
fn read_line<V: Owned, E>(
  edit domain: Part,
  line: Str,
  value_for: fn(Str) -> V fails E,
) -> (Selection, V)? fails LineFault<E> {
  // An editor may show what follows a CR as another line, which would be lost in this one.
  if line.has('\r') { fail :bad_form(line.trim_chars(blanks)) }
  if line.trim_start_chars(blanks).get(0) is none | some('#') {
    // A composed key's label never begins with one of its parts, so those don't count.
    if edit domain.shape is :simple(vocabulary) {
      if vocabulary.key_in_comment(line) is some(key) { fail :unknown_key(key) }
    }

    return none
  }

  sign = find_unquoted(line, ["="]) else fail :bad_form(line.trim_chars(blanks))
  keys = read_pattern(edit domain, line[..sign], line) catch fault {
    match fault {
      :bad_form(_) => fail :bad_form(line.trim_chars(blanks))
      :unknown_key(word) => fail :unknown_key(word)
      :backward_range(range) => fail :backward_range(range)
    }
  }

  text = value_text(line[sign + 1..]) else fail :bad_form(line.trim_chars(blanks))
  value = value_for(text) catch failure { fail :refused_value(text, failure) }
  (keys, value)
}

// Returns none if the value is left out, or is badly quoted. One that holds `=` needs quotes, or
// `<= = x` would give the key `<` a value.
fn value_text(written: Str) -> Text? {
  value = written.trim_chars(blanks)
  if value.starts_with("\"") { return unquote(value) }
  if value.is_empty() or value.has('=') { none } else { value }
}

// Returns a line `label = value` for each key, in order. It stops if `text_for` fails.
pub fn TotalMap.to_table<K: Finite, V: Owned, E>(self, text_for: fn(V) -> Text fails E) -> Text
    fails E {
  var text = ""
  @each((key, value) => text.add("{on_one_line(key.label())} = {label_for(text_for(value))}\n"))
  text
}
