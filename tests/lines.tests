// Lines that could be taken for other lines. The values are texts, so the caller refuses none.

import totalmap { Builder, Finite, KeyList, Listed, all_keys }
import ./samples { Bare, Weekday }

// Returns what a text assigns, or else the report of its bad lines without the total.
fn outcome<K: Finite>(text: Str) -> List<Text> {
  var builder = Builder<K, Text>.new()
  builder.read_table(text, "table", value => value) catch failure {
    expect builder.missing().count() == K.key_count
    return failure.lines.map(line => "{line.number}: {line.fault}")
  }

  all_keys<K>().filter_map(key => "{key.label()} gets {(try builder.assignment(key)).value}")
}

type Signs {}

Signs is KeyList {
  Item = Text
  items = ["<", "<=", ">=", ">"]
}

test "an own label that holds = is refused, alone or as an end of a range" {
  line = each("<=..> = x", "< .. <= = x", "<..>= = x", "<= = x")
  expect outcome<Bare<Signs>>(line) is [only] and only.starts_with("1: ")
  expect outcome<Bare<Signs>>("<..> = x") == ["< gets x", "<= gets x", ">= gets x", "> gets x"]
}

test "a listed text that holds = needs its quotes" {
  line = each("<= = x", "<=..> = x")
  expect outcome<Listed<Signs>>(line) == ["1: bad form: {line}"]
  expect outcome<Listed<Signs>>(`"<=" = x`) == [`"<=" gets x`]
  expect outcome<Listed<Signs>>(`< = "= x"`) == ["< gets = x"]
}

test "a value that holds = needs quotes, but a fault in the pattern wins" {
  line = each("mon == x", "mon = a = b", `mon = a "=" b`, `mon = "a" = "b"`, "mon = a=")
  expect outcome<Weekday>(line) == ["1: bad form: {line}"]
  expect outcome<Weekday>("mno = a = b") == ["1: unknown key: mno"]
  expect outcome<Weekday>("mon = x # note") == ["mon gets x # note"]
}
