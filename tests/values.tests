// Where a line's pattern ends, and how its value is written.

import totalmap { Builder, Listed }
import ./helpers { outcome }
import ./samples { Bare, Mark, Signs, Weekday }

test "a value is all that follows the first = outside quotes" {
  var builder = Builder<Mark, Text>.new()
  unquoted = `"New York" = a = b # c`
  expect builder.read_table(unquoted, "marks", text => text) fails failure
    and failure.lines.map(line => "{line.fault}") == ["bad form: {unquoted}"]

  lines = [`"New York" = "a = b # c"`, `"a=b"=6" nail...`, `"#1" = ""`, "09:30 = \u{a0}"]
  builder.read_table(lines.join("\n"), "marks", text => text)
  builder.set_slice(builder.missing(), "-", "the rest")
  expect builder.finish().values() == ["-", "", `6" nail...`, "-", "\u{a0}", "a = b # c"]
}

test "a value that holds = needs quotes, but a fault in the pattern wins" {
  line = each("mon == x", "mon = a = b", `mon = a "=" b`, `mon = "a" = "b"`, "mon = a=")
  expect outcome<Weekday>(line).summary() == ["1: bad form: {line}"]
  expect outcome<Weekday>("mno = a = b").summary() == ["1: unknown key: mno"]
  expect outcome<Weekday>("mon = x # note").summary() == ["mon gets x # note"]
}

test "a listed text that holds = needs its quotes" {
  line = each("<= = x", "<=..> = x")
  expect outcome<Listed<Signs>>(line).summary() == ["1: bad form: {line}"]
  expect outcome<Listed<Signs>>(`"<=" = x`).summary() == [`"<=" gets x`]
  expect outcome<Listed<Signs>>(`< = "= x"`).summary() == ["< gets = x"]
}

test "a line's only = ends its pattern, even if it could be part of a key" {
  expect outcome<Listed<Signs>>("<= x").summary() == ["< gets x"]
  expect outcome<Bare<Signs>>("<= x").summary() == ["< gets x"]
}

test "escapes only count inside quotes, and a # doesn't begin a comment in a value" {
  expect outcome<Weekday>(`mon = "\xC3\xa9"`).summary() == ["mon gets é"]
  expect outcome<Weekday>("mon = #").summary() == ["mon gets #"]
  expect outcome<Weekday>(`mon = a\n`).summary() == [`mon gets a\n`]
  expect outcome<Weekday>(`mon = "a\n"`).summary() == [`1: bad form: mon = "a\n"`]
}
