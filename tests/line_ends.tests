// Where a table's lines begin and end.

import totalmap { Builder, Listed }
import ./helpers { outcome }
import ./samples { Day, Docks, Weekday }

test "a byte order mark is part of the first line, unless the caller trims it" {
  mark = "\u{feff}"
  expect outcome<Weekday>("{mark}mon = x").summary() == ["1: unknown key: {mark}mon"]

  text = "{mark}# note\nmon = x"
  expect outcome<Weekday>(text).summary() == ["1: bad form: {mark}# note"]
  expect outcome<Weekday>(text.trim_prefix("\u{feff}")).summary() == ["mon gets x"]
}

test "a CR that isn't part of a CRLF has bad form, even in a comment" {
  expect outcome<Weekday>("# note\rmon = x\r").summary() == [`1: bad form: # note\x0dmon = x\x0d`]
  expect outcome<Weekday>("mon = x\r").summary() == [`1: bad form: mon = x\x0d`]
  expect outcome<Weekday>(each("# note\r\nmon = x\r\n", "mon = x\r\n")).summary() == ["mon gets x"]
  expect outcome<Weekday>(`mon = "x\x0d"`).summary() == ["mon gets x\r"]
}

test "a stray CR wins over any other fault in its line" {
  line = each("mno = x\ry", "#1 = x\ry", "main = \"x\ry\"", "main = x\r\r\n")
  expect outcome<Listed<Docks>>(line).summary() is [only] and only.starts_with("1: bad form: ")
}

type Line = assignment(Day) | comment | blank
type Break = lf | crlf | cr

test "however its lines end, a text assigns all that an editor shows, or is refused" (
  lines: List<(Line, Break)>,
) {
  var text = "", shown = Set<Day>()
  for (line, end) in lines {
    if line is :assignment(day) { shown.add(day) }
    text.add(match line {
      :assignment(day) => "{day} = x"
      :comment => "# note"
      :blank => " "
    })

    text.add(match end {
      :lf => "\n"
      :crlf => "\r\n"
      :cr => "\r"
    })
  }

  var builder = Builder<Day, Text>.new()
  if lines.any(((_, end)) => end == :cr) {
    expect builder.read_table(text, "table", value => value) fails failure
      and failure.lines.all(bad => bad.fault is :bad_form(_))
    expect builder.missing().count() == 3
  } else {
    builder.read_table(text, "table", value => value)
    expect Day.all.all(day => (builder.assignment(day)?.value == "x") == shown.has(day))
  }
}
