// Whatever a key is called, a line about it does what its writer meant, or is refused. Each domain
// here has every short text of some characters, so whatever a text could be taken for is a key too.

import totalmap { Below, Builder, Finite, KeyList, KeySet, Listed, position_of }
import ./helpers { short_texts }
import ./samples { Bare }

// Every text of up to three characters, each of which is `a` or one of these. The list begins with
// `a` and ends with `z`, so a range can run to or from any of them.
fn texts_of(characters: Str) -> List<Text> {
  texts = short_texts("a{characters}".char_list().map(char => "{char}"), 3)
  Set.of(["a"] + texts + ["z"]).keys()
}

// README.md's rule for a text that needs no quotes, as far as these characters go.
fn is_plain(text: Str) -> Bool {
  text.chars.all(char => char is 'a' | 'z' | '<' | '.' | ' ')
    and not text.is_empty()
    and text == text.trim()
    and not text.contains("..")
}

// What someone wrote, the positions of the keys that they meant, and whether it has to be read.
data Attempt { pattern: Text, meant: List<Int>, is_sound: Bool }

// Names each text alone, and at either end of a range, without quotes. The place has a `?` for it,
// and the first text's key is at `offset` there.
fn attempts_at(texts: [Text], place: Str, offset: Int) -> List<Attempt> {
  var attempts = List<Attempt>()
  for index, text in texts {
    for (part, first, last) in [
      (text, index, index),
      ("{text}..{text}", index, index),
      ("a..{text}", 0, index),
      ("{text}..z", index, texts.size - 1),
    ] {
      attempts.push(Attempt {
        pattern: place.replace("?", part),
        meant: List.filled_by(last - first + 1, step => offset + first + step),
        is_sound: is_plain(text) and not part.contains("..."),
      })
    }
  }

  attempts
}

// A failure that shows this says which text it's about.
fn verdict(text: Str, is_read: Bool) -> Text {
  if is_read { "read: {text}" } else { "refused: {text}" }
}

fn expect_lines_as_meant<K: Finite>(attempts: [Attempt]) {
  lines = attempts.map(attempt => "{attempt.pattern} = v")
  var refused = Set<Size>(), whole = Builder<K, Text>.new()
  whole.read_table(lines.join("\n"), "all", text => text) catch failure {
    refused = Set.of(failure.lines.map(bad => bad.number))
  }

  expect whole.missing().count() == K.key_count
  for index, attempt in attempts {
    line = lines[index]
    expect verdict(line, not refused.has(index + 1)) == verdict(line, attempt.is_sound)
    if not attempt.is_sound { continue }

    var builder = Builder<K, Text>.new()
    builder.read_table(line, "one", text => text)
    keys = builder.missing().complement().keys()
    expect keys.map(key => Int(position_of(key))) == attempt.meant
    expect keys.all(key => builder.assignment(key)?.value == "v")
  }
}

// Tries the texts as whole keys, in either part of a pair, and deeper still.
fn expect_tables_as_meant<K: Finite>(texts: [Text]) {
  expect_lines_as_meant<K>(attempts_at(texts, "?", 0))
  expect_lines_as_meant<(K, Below<1>)>(attempts_at(texts, "(?, 0)", 0))
  expect_lines_as_meant<(Bool, K)>(attempts_at(texts, "(false, ?)", 0))
  expect_lines_as_meant<(Bool, K?)?>(attempts_at(texts, "some((false, some(?)))", 2))
}

type WithSigns {}

WithSigns is KeyList {
  Item = Text
  items = texts_of("<=")
}

test "no part of a key ever ends up in a value" {
  expect_tables_as_meant<Bare<WithSigns>>(WithSigns.items)
  expect_tables_as_meant<Listed<WithSigns>>(WithSigns.items)
}

fn expect_patterns_as_meant<K: Finite>(attempts: [Attempt]) {
  for attempt in attempts {
    keys = KeySet<K>.from_pattern(attempt.pattern).keys() catch _ { [] }
    expect verdict(attempt.pattern, not keys.is_empty())
      == verdict(attempt.pattern, attempt.is_sound)
    if attempt.is_sound {
      expect keys.map(key => Int(position_of(key))) == attempt.meant
    }
  }
}

type WithBlanks {}

WithBlanks is KeyList {
  Item = Text
  items = texts_of(" \t*")
}

type Spaced = Bare<WithBlanks>

test "no blank in an own label is ever dropped" {
  texts = WithBlanks.items
  expect_tables_as_meant<Spaced>(texts)
  expect_patterns_as_meant<Spaced>(attempts_at(texts, "?", 0))
  expect_patterns_as_meant<(Spaced, Below<1>)>(attempts_at(texts, "(?, 0)", 0))
  expect_patterns_as_meant<(Bool, Spaced?)?>(attempts_at(texts, "some((false, some(?)))", 2))
}

test "no padding lets an own label pass for another" {
  pads = ["", " ", "\t", " \t "]
  for before in pads {
    for after in pads {
      for text in WithBlanks.items.filter(text => not is_plain(text)) {
        end = "{before}{text}{after}"
        for part in [end, "a..{end}", "{end}..z"] {
          expect KeySet<Spaced>.from_pattern(part) fails :unknown_key(_)
        }
      }
    }
  }
}

type WithPunctuation {}

WithPunctuation is KeyList {
  Item = Text
  items = texts_of(` .,()"#=`)
}

test "no punctuation in an own label is ever taken for the table's" {
  expect_tables_as_meant<Bare<WithPunctuation>>(WithPunctuation.items)
}
