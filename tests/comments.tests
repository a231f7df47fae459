// Only a comment is ever skipped. Any other line takes effect, or is listed as bad.

import totalmap { Builder, Finite, KeyList, Listed, TotalMap }
import ./helpers { outcome, short_texts }
import ./samples { Bare, Day }

type Tags {}

// Some begin with others, and some hold blanks or a table's punctuation.
Tags is KeyList {
  Item = Text
  items = ["a", "#a", "#a ", "#a=a", "# ", "#..", "#.", " ##", "\t#aa", "#\ta", "#\"", "#é", "a#"]
}

// The model, from the ticket's words: the keys that a line begins with, after any of its indent.
fn keys_at_start(line: Str) -> List<Text> {
  indent = line.size - line.trim_start().size
  Tags.items.filter(text => List.filled_by(indent + 1, skipped => skipped).any(skipped => {
    rest = line[skipped..].strip_prefix(text) else return false
    rest.trim_start().starts_with("=") or rest.trim_start().starts_with("..")
  }))
}

// Every line that has an indent, a #, and up to four more pieces.
fn lines_like_comments() -> List<Text> {
  rests = short_texts(["a", "#", " ", "\t", "=", ".", "\"", "é"], 4)
  ["", " ", "\t", " \t "].flat_map(indent => rests.map(rest => "{indent}#{rest}"))
}

fn expect_only_comments_skipped<K: Finite>() {
  lines = lines_like_comments()
  faults = outcome<K>(lines.join("\n")).faults
  for index, line in lines {
    keys = keys_at_start(line)
    found = faults.get(index + 1) else "skipped: {line}"
    allowed = keys.map(key => "unknown key: {key.replace("\t", `\x09`)}")
    if keys.is_empty() { expect found == "skipped: {line}" } else { expect allowed.has(found) }
  }
}

test "a line that begins with # is skipped exactly when it isn't about a key" {
  expect_only_comments_skipped<Bare<Tags>>()
  expect_only_comments_skipped<Listed<Tags>>()
}

test "each key that's written like a comment is named in its own line's fault" {
  text = TotalMap<Bare<Tags>, Text>.filled("x").to_table(value => value)
  expect outcome<Bare<Tags>>(text).faults.map((_, fault) => fault.trim_prefix("unknown key: "))
    == ["#a", "#a ", "#a=a", "# ", "#..", "#.", " ##", `\x09#aa`, `#\x09a`, `#"`, "#é", "a#"]
}

test "a part of a key can't begin a line, so it leaves every comment alone" {
  text = lines_like_comments().join("\n")
  expect outcome<(Bare<Tags>, Listed<Tags>)>(text).faults.is_empty()
  expect outcome<Listed<Tags>?>(text).faults.is_empty()
}

type Line = assignment(Day) | comment | blank
type Break = lf | crlf | cr

test "however its lines end, a text assigns all that an editor shows, or is refused" (
  lines: List<(Line, Break)>,
) {
  var text = "", shown = Set<Day>()
  for (line, end) in lines {
    if line is :assignment(day) { shown.add(day) }
    text.add(match line {
      :assignment(day) => "{day} = x"
      :comment => "# note"
      :blank => " "
    })

    text.add(match end {
      :lf => "\n"
      :crlf => "\r\n"
      :cr => "\r"
    })
  }

  var builder = Builder<Day, Text>.new()
  if lines.any(((_, end)) => end == :cr) {
    expect builder.read_table(text, "table", value => value) fails failure
      and failure.lines.all(bad => bad.fault is :bad_form(_))
    expect builder.missing().count() == 3
  } else {
    builder.read_table(text, "table", value => value)
    expect Day.all.all(day => (builder.assignment(day)?.value == "x") == shown.has(day))
  }
}
