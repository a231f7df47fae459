// Only a comment is ever skipped. Any other line takes effect, or is listed as bad.

import totalmap { Finite, KeyList, Listed, TotalMap }
import ./helpers { outcome, short_texts }
import ./samples { Bare, Docks }

test "a line about a key that begins with # is no comment" {
  text = """
    # docks = 3
    #1 = x
    #1..#2 = x
    #main = x
    # 1 = x
    #1 is closed
    "#2" = y
    """
  expect outcome<Listed<Docks>>(text).summary() == ["2: unknown key: #1", "3: unknown key: #1"]
  expect outcome<Listed<Docks>>(text.replace("#1 = x\n#1..#2 = x\n", "")).summary()
    == [`"#2" gets y`]
}

test "a written table is refused if an own label begins with #" {
  text = TotalMap<Bare<Docks>, Text>.filled("x").to_table(value => value)
  expect outcome<Bare<Docks>>(text).summary() == ["2: unknown key: #1", "3: unknown key: #2"]
}

test "a range of keys that begin with # has an unknown key, even in a line with no =" {
  expect outcome<Listed<Docks>>("#1..#2").summary() == ["1: unknown key: #1"]
}

type Keypad {}

Keypad is KeyList {
  Item = Text
  items = ["0", "#"]
}

test "where # is a key, a comment that goes on with = or .. is refused" {
  expect outcome<Listed<Keypad>>(each("# ====", "# ...")).summary() == ["1: unknown key: #"]
  expect outcome<Listed<Keypad>>("# note").summary().is_empty()
  expect outcome<Listed<Keypad>>(`"#" = x`).summary() == [`"#" gets x`]
}

type Twins {}

Twins is KeyList {
  Item = Text
  items = ["ab ", " #c", "#a ", " #a", "#b", "#b\t", "#d\t ", " #d\t", "#e", "#e "]
}

fn expect_blamed(line: Str, key: Str) {
  expect outcome<Listed<Twins>>(line).summary() == ["1: unknown key: {key}"]
  expect outcome<Bare<Twins>>(line).summary() == ["1: unknown key: {key}"]
}

test "of the keys that a line may be about, the longest is named that leaves the table its space" {
  expect_blamed("#b\t = x", `#b\x09`)
  expect_blamed("#e = x", "#e")
  expect_blamed("#a = x", "#a ")
}

test "of two such keys of one size, the one is named whose indent came first at that size" {
  expect_blamed(" #a  = x", " #a")
  expect_blamed(" #d\t  = x", `#d\x09 `)
}

type Tags {}

// Some begin with others, and some hold blanks or a table's punctuation.
Tags is KeyList {
  Item = Text
  items = ["a", "#a", "#a ", "#a=a", "# ", "#..", "#.", " ##", "\t#aa", "#\ta", "#\"", "#é", "a#"]
}

// The model, which uses none of the package's functions: the keys that a line begins with, after
// any of its indent, where `=` or `..` comes next.
fn keys_at_start(line: Str) -> List<Text> {
  indent = line.size - line.trim_start().size
  Tags.items.filter(text => List.filled_by(indent + 1, skipped => skipped).any(skipped => {
    rest = line[skipped..].strip_prefix(text) else return false
    rest.trim_start().starts_with("=") or rest.trim_start().starts_with("..")
  }))
}

// Every line that has an indent, a #, and up to four more pieces.
fn lines_like_comments() -> List<Text> {
  rests = short_texts(["a", "#", " ", "\t", "=", ".", "\"", "é"], 4)
  ["", " ", "\t", " \t "].flat_map(indent => rests.map(rest => "{indent}#{rest}"))
}

fn expect_only_comments_skipped<K: Finite>() {
  lines = lines_like_comments()
  faults = outcome<K>(lines.join("\n")).faults
  for index, line in lines {
    keys = keys_at_start(line)
    found = faults.get(index + 1) else "skipped: {line}"
    allowed = keys.map(key => "unknown key: {key.replace("\t", `\x09`)}")
    if keys.is_empty() { expect found == "skipped: {line}" } else { expect allowed.has(found) }
  }
}

test "a line that begins with # is skipped exactly when it isn't about a key" {
  expect_only_comments_skipped<Bare<Tags>>()
  expect_only_comments_skipped<Listed<Tags>>()
}

test "each key that's written like a comment is named in its own line's fault" {
  text = TotalMap<Bare<Tags>, Text>.filled("x").to_table(value => value)
  expect outcome<Bare<Tags>>(text).faults.map((_, fault) => fault.trim_prefix("unknown key: "))
    == ["#a", "#a ", "#a=a", "# ", "#..", "#.", " ##", `\x09#aa`, `#\x09a`, `#"`, "#é", "a#"]
}

test "a part of a key can't begin a line, so it leaves every comment alone" {
  text = lines_like_comments().join("\n")
  expect outcome<(Bare<Tags>, Listed<Tags>)>(text).faults.is_empty()
  expect outcome<Listed<Tags>?>(text).faults.is_empty()
}
