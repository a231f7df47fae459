// Reading a table into a builder. It has a line `pattern = value` for each slice.

part of totalmap

// Assigns each line as a slice, with the source `name:line`. If any line is bad, it assigns
// nothing. Gaps and conflicts are left for `finish` to report.
pub fn Builder.read_table<K: Finite, V: Owned + Copy + Equal, E>(
  edit self,
  text: Str,
  name: Str,
  value_for: fn(Str) -> V fails E,
) fails BadLines<E> {
  // A text with a bad line assigns nothing.
  claim if fails { identical(self, old self) }

  // No text changes or removes what a key was given before.
  claim every key: K {
    (old self).assignment(key) is none or @has_left(old self, key)
  }

  // A key has a value afterward exactly if it had one, or some line was read as naming it.
  claim if succeeds and read_entries(part_of<K>(), text, name, value_for) returns lines {
    every key: K {
      (@assignment(key) is not none)
        == ((old self).assignment(key) is not none or any_names(lines, key.position()))
    }
  }

  entries = read_entries(part_of<K>(), text, name, value_for)
  for entry in entries {
    @set_selection(entry.keys, entry.value, "{name}:{entry.number}")
  }
}

type Entry<V: Owned> { number: Size, keys: Selection, value: V }

spec fn any_names<V: Owned>(entries: [Entry<V>], position: Int) -> Bool {
  any entry in entries { entry.keys.has(position, entry.keys.count) }
}

fn read_entries<V: Owned, E>(
  take domain: Part,
  text: Str,
  name: Str,
  value_for: fn(Str) -> V fails E,
) -> List<Entry<V>> fails BadLines<E> {
  claim if fails failure {
    failure.lines.size > 0 and every j in 0..failure.lines.size {
      every i in 0..j { failure.lines[i].number < failure.lines[j].number }
    }
  }

  var entries = List<Entry<V>>(), bad_lines = List<BadLine<E>>()

  // `lines` would drop a byte order mark, which may be the start of a listed key.
  for index, ended in text.split_inclusive('\n') {
    invariant every bad in bad_lines { bad.number <= index }

    number = index + 1
    line = ended.strip_suffix("\r\n") else ended.trim_suffix("\n")
    slice = read_line(edit domain, line, value_for) catch fault {
      bad_lines.push(BadLine { number, fault })
      continue
    }

    (keys, value) = take slice else continue
    entries.push(Entry { number, keys, value })
  }

  if not bad_lines.is_empty() { fail BadLines { name, lines: bad_lines } }
  entries
}
