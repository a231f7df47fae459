// Lines that could be taken for other lines. The values are texts, so the caller refuses none.

import totalmap { Below, Builder, Either, Finite, KeyList, KeySet, Listed, TotalMap, all_keys }
import ./helpers { named, outcome }
import ./samples { Bare, Visit, Visitor, Weekday }

type Signs {}

Signs is KeyList {
  Item = Text
  items = ["<", "<=", ">=", ">"]
}

test "an own label that holds = is refused, alone or as an end of a range" {
  line = each("<=..> = x", "< .. <= = x", "<..>= = x", "<= = x")
  expect outcome<Bare<Signs>>(line).summary() is [only] and only.starts_with("1: ")
  expect outcome<Bare<Signs>>("<..> = x").summary()
    == ["< gets x", "<= gets x", ">= gets x", "> gets x"]
}

test "a listed text that holds = needs its quotes" {
  line = each("<= = x", "<=..> = x")
  expect outcome<Listed<Signs>>(line).summary() == ["1: bad form: {line}"]
  expect outcome<Listed<Signs>>(`"<=" = x`).summary() == [`"<=" gets x`]
  expect outcome<Listed<Signs>>(`< = "= x"`).summary() == ["< gets = x"]
}

test "a value that holds = needs quotes, but a fault in the pattern wins" {
  line = each("mon == x", "mon = a = b", `mon = a "=" b`, `mon = "a" = "b"`, "mon = a=")
  expect outcome<Weekday>(line).summary() == ["1: bad form: {line}"]
  expect outcome<Weekday>("mno = a = b").summary() == ["1: unknown key: mno"]
  expect outcome<Weekday>("mon = x # note").summary() == ["mon gets x # note"]
}

type Docks {}

Docks is KeyList {
  Item = Text
  items = ["main", "#1", "#2"]
}

test "a line about a key that begins with # is no comment" {
  text = """
    # docks = 3
    #1 = x
    #1..#2 = x
    #main = x
    # 1 = x
    #1 is closed
    "#2" = y
    """
  expect outcome<Listed<Docks>>(text).summary() == ["2: unknown key: #1", "3: unknown key: #1"]
  expect outcome<Listed<Docks>>(text.replace("#1 = x\n#1..#2 = x\n", "")).summary()
    == [`"#2" gets y`]
}

test "a written table is refused if an own label begins with #" {
  text = TotalMap<Bare<Docks>, Text>.filled("x").to_table(value => value)
  expect outcome<Bare<Docks>>(text).summary() == ["2: unknown key: #1", "3: unknown key: #2"]
}

test "a CR that isn't part of a CRLF has bad form, even in a comment" {
  expect outcome<Weekday>("# note\rmon = x\r").summary() == [`1: bad form: # note\x0dmon = x\x0d`]
  expect outcome<Weekday>("mon = x\r").summary() == [`1: bad form: mon = x\x0d`]
  expect outcome<Weekday>(each("# note\r\nmon = x\r\n", "mon = x\r\n")).summary() == ["mon gets x"]
  expect outcome<Weekday>(`mon = "x\x0d"`).summary() == ["mon gets x\r"]
}

test "that wins over any other fault" {
  line = each("mno = x\ry", "#1 = x\ry", "main = \"x\ry\"", "main = x\r\r\n")
  expect outcome<Listed<Docks>>(line).summary() is [only] and only.starts_with("1: bad form: ")
}

type Sizes {}

Sizes is KeyList {
  Item = Text
  items = ["S", "M", "L", "M "]
}

test "an own label that ends in a blank is refused as an end of a range" {
  expect named<Bare<Sizes>>(each("M ", "S..M ", "M ..M ", "M ..L")) == "unknown key: M "
  expect named<(Bare<Sizes>, Weekday)>("(S..M , mon)") == "unknown key: M "
  expect outcome<Bare<Sizes>>("S..M  = 2").summary() == ["1: unknown key: M "]
}

test "other blanks in a range are still ignored, and the space before = is the table's" {
  expect named<Bare<Sizes>>("S..M") == `{S, M}`
  expect named<Bare<Sizes>>("S .. L") == `{S, M, L}`
  expect named<Bare<Sizes>>("*") == `{S, M, L, M }`
  expect outcome<Bare<Sizes>>("S..M = 2").summary() == ["S gets 2", "M gets 2"]
}

test "a range's first fault is the one that's reported" {
  expect named<Bare<Sizes>>("XL..M ") == "unknown key: XL"
  expect named<Bare<Sizes>>(each("M ..XL", "L..M ")) == "unknown key: M "
}

test "a word where a pair belongs has bad form" {
  line = each("(mon, adult, 3) = 2", "(mon, adult) = 2", "mon = 2")
  expect outcome<Visit>(line).summary() == ["1: bad form: {line}"]
  expect outcome<Visit>("(mon, (adlut, 3)) = 2").summary() == ["1: unknown key: adlut"]
  expect outcome<Visit>("(mno, adult, 3) = 2").summary() == ["1: unknown key: mno"]
}

test "so does one that doesn't fit an alternative or an optional key" {
  word = each("mon", "some", "left", "mno", `"mon"`)
  expect named<Weekday?>(word) == "bad form: {word}"
  expect named<Either<Weekday, Visitor>>(word) == "bad form: {word}"
  expect named<Weekday?>("some(mno)") == "unknown key: mno"
}
