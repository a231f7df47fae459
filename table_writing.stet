// Writing a map as a table that can be read back.

part of totalmap

// Returns a line `label = value` for each key, in order. It stops if `text_for` fails.
pub fn TotalMap.to_table<K: Finite, V: Owned, E>(self, text_for: fn(V) -> Text fails E) -> Text
    fails E {
  var text = ""
  @each((key, value) => text.add("{on_one_line(key.label())} = {label_for(text_for(value))}\n"))
  text
}
