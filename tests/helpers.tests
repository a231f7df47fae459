// The helpers that the tests share.

import totalmap { Builder, Finite, KeySet, all_keys }

// What a text does to a new builder. The faults are printed, and are found by their line's number.
pub data Outcome<K: Finite> { assigned: List<(K, Text)>, faults: Map<Size, Text> }

// Reads a table whose values are texts, so that none of them is refused.
pub fn outcome<K: Finite>(text: Str) -> Outcome<K> {
  var builder = Builder<K, Text>.new()
  builder.read_table(text, "table", value => value) catch failure {
    expect builder.missing().count() == K.key_count
    faults = Map.of(failure.lines, bad => (bad.number, "{bad.fault}"))
    expect faults.size == failure.lines.size
    return Outcome { assigned: [], faults }
  }

  assigned = all_keys<K>().filter_map(key => (key, (try builder.assignment(key)).value))
  Outcome { assigned, faults: Map() }
}

pub fn Outcome.keys(self) -> List<K> { @assigned.map(((key, _)) => key) }

// Returns a text such as `mon gets x` for each key, or else `1: unknown key: mno` for each fault.
pub fn Outcome.summary(self) -> List<Text> {
  @assigned.map(((key, value)) => "{key.label()} gets {value}")
    + @faults.map((number, fault) => "{number}: {fault}")
}

// Prints the set that a pattern names, or else its fault.
pub fn named<K: Finite>(pattern: Str) -> Text {
  "{KeySet<K>.from_pattern(pattern)}" catch fault { "{fault}" }
}

pub fn report_of<K: Finite>(builder: Builder<K, Int>) -> Text {
  _ = builder.finish() catch report { return "{report}" }
  "finished"
}

// Returns every text of up to `most_pieces` pieces, once each. The first repeats the first piece.
pub fn short_texts(pieces: [Text], most_pieces: Int) -> List<Text> {
  var texts: List<Text> = [""]
  for _ in 0..most_pieces {
    texts = pieces.flat_map(piece => texts.map(rest => piece + rest))
    texts.push("")
  }

  Set.of(texts).keys()
}
