// Reading, compared with a model that lists every pattern of a domain and the keys that it names.

import totalmap { Below, Builder, Either, Finite, KeySet }
import ./samples { Class, Day, Mark, Nested, table_pieces }

// The model, which uses none of the package's functions: a pattern, and the labels that it names.
data Pattern { text: Text, labels: List<Text> }

// Each of these gives every pattern of a domain, beginning with `*`.
fn simple(labels: [Text]) -> List<Pattern> {
  var patterns: List<Pattern> = [Pattern { text: "*", labels }]
  for last, high in labels {
    patterns.push(Pattern { text: high, labels: [high] })
    for first, low in labels[..last + 1] {
      patterns.push(Pattern { text: "{low}..{high}", labels: labels[first..last + 1] })
    }
  }

  patterns
}

fn pairs(firsts: [Pattern], seconds: [Pattern]) -> List<Pattern> {
  patterns = firsts.flat_map(first => seconds.map(second => Pattern {
    text: "({first.text}, {second.text})",
    labels: first.labels.flat_map(a => second.labels.map(b => "({a}, {b})")),
  }))

  [Pattern { text: "*", labels: patterns[0].labels }] + patterns
}

fn inside(name: Str, patterns: [Pattern]) -> List<Pattern> {
  patterns.map(inner => Pattern {
    text: "{name}({inner.text})",
    labels: inner.labels.map(label => "{name}({label})"),
  })
}

fn one_of(lefts: [Pattern], rights: [Pattern]) -> List<Pattern> {
  [Pattern { text: "*", labels: lefts[0].labels + rights[0].labels }] + lefts + rights
}

fn either(lefts: [Pattern], rights: [Pattern]) -> List<Pattern> {
  one_of(inside("left", lefts), inside("right", rights))
}

fn optional(patterns: [Pattern]) -> List<Pattern> {
  one_of([Pattern { text: "none", labels: ["none"] }], inside("some", patterns))
}

const days = simple(["mon", "tue", "wed"])
const classes = simple(["adult", "child"])
const bools = simple(["false", "true"])
const marks = simple([`"*"`, `"#1"`, `"a=b"`, `"1..5"`, "09:30", "New York"])
const nested = pairs(either(days, optional(classes)), optional(pairs(classes, bools)))

fn expect_exact<K: Finite>(patterns: [Pattern]) {
  for pattern in patterns {
    expect KeySet<K>.from_pattern(pattern.text).keys().map(key => key.label()) == pattern.labels

    var builder = Builder<K, Text>.new()
    builder.read_table("{pattern.text} = x", "model", text => text)
    expect builder.missing().complement().keys().map(key => key.label()) == pattern.labels
    expect builder.conflicts.is_empty()
  }
}

test "every pattern gives, and assigns, exactly the keys that it names" {
  expect_exact<Nested>(nested)
  expect_exact<((Day, Bool), Mark)>(pairs(pairs(days, bools), marks))
  expect_exact<Either<Below<2>, (Day, (Bool, Class))>>(
    either(simple(["0", "1"]), pairs(days, pairs(bools, classes)))
  )
}

// Returns the pattern without each of its pairs of brackets in turn, and any name before them.
fn unbracketed(pattern: Str) -> List<Text> {
  var opened = List<Size>(), patterns = List<Text>()
  for at, byte in pattern.bytes {
    if byte == '(' { opened.push(at) }
    if byte != ')' { continue }
    start = opened.pop() else panic("the brackets match")
    before = pattern[..start].trim_suffix("left").trim_suffix("right").trim_suffix("some")
    contents = pattern[start + 1..at]

    // A lone star fits anywhere.
    if contents != "*" { patterns.push("{before}{contents}{pattern[at + 1..]}") }
  }

  patterns
}

fn expect_brackets_missed<K: Finite>(patterns: [Pattern]) {
  for text in patterns.flat_map(pattern => unbracketed(pattern.text)) {
    expect KeySet<K>.from_pattern(text) fails fault and "{fault}" == "bad form: {text}"
  }
}

test "any pattern that loses a pair of brackets has bad form" {
  expect_brackets_missed<Nested>(nested)
  expect_brackets_missed<(Day, (Bool, Class))>(pairs(days, pairs(bools, classes)))
}

test "a pattern that loses brackets has an unknown key only if a star then stands for a whole pair" {
  for text in pairs(pairs(days, bools), marks).flat_map(pattern => unbracketed(pattern.text)) {
    misplaced = ["false", "true"].first_where(word => text.starts_with("(*, {word}"))
    expected = if misplaced is some(word) { "unknown key: {word}" } else { "bad form: {text}" }
    expect KeySet<((Day, Bool), Mark)>.from_pattern(text) fails fault and "{fault}" == expected
  }
}

type Line = slice(u16, Bool) | comment | empty
type Refusal {}

fn truth(text: Str) -> Bool { text.to_bool() else fail Refusal {} }

fn written(line: Line) -> Text {
  match line {
    :slice(choice, value) => "{nested[choice % nested.size].text} = {value}"
    :comment => "# * = true"
    :empty => ""
  }
}

fn expect_alike(one: Builder<Nested, Bool>, other: Builder<Nested, Bool>) {
  expect one.conflicts == other.conflicts
  for key in KeySet<Nested>.full().keys() { expect one.assignment(key) == other.assignment(key) }
}

test "reading texts is the same as setting their slices in order" (texts: List<List<Line>>) {
  var builder = Builder<Nested, Bool>.new(), by_hand = Builder<Nested, Bool>.new()
  for name, lines in texts {
    builder.read_table(lines.map(written).join("\n"), "{name}", truth)
    for index, line in lines {
      :slice(choice, value) = line else continue
      labels = nested[choice % nested.size].labels
      keys = KeySet<Nested>.matching(key => labels.has(key.label()))
      by_hand.set_slice(keys, value, "{name}:{index + 1}")
    }

    expect_alike(builder, by_hand)
  }
}

type Piece = u8 where it < 16

test "a damaged line is read or refused, and a refusal changes nothing" (
  line: Line,
  edits: List<(u8, Piece?)>,
) {
  var chars = written(line).char_list().map(char => "{char}")
  for (place, piece) in edits {
    at = place % (chars.size + 1)
    if piece is some(index) {
      chars.insert(at, table_pieces[index])
    } else if at < chars.size {
      _ = chars.remove(at)
    }

    var builder = Builder<Nested, Bool>.new()
    builder.set((:left(:mon), none), false, "earlier")
    before = copy builder
    builder.read_table("* = true\n{chars.join("")}\n* = false", "damaged", truth) catch failure {
      expect failure.lines.map(bad => bad.number) == [2] and "{failure}".count("\n") == 1
      expect_alike(builder, before)
    }
  }
}
