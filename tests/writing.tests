// Writing a map as a table, and reading that back.

import totalmap { Below, Builder, Either, Finite, KeyList, Listed, TotalMap, position_of }
import ./helpers { short_texts }
import ./samples { Class, Mark, Nested, table_pieces }

test "each key has a line, in order of position" {
  map = TotalMap<(Bool, Class?), Int>.filled_by(key => 10 - position_of(key))
  expect map.to_table(number => "{number}") == """
    (false, none) = 10
    (false, some(adult)) = 9
    (false, some(child)) = 8
    (true, none) = 7
    (true, some(adult)) = 6
    (true, some(child)) = 5

    """
}

test "a domain with no keys gives no lines" {
  expect TotalMap<Below<0>, Int>.filled(0).to_table(number => "{number}") == ""
}

test "values are quoted as listed labels are" {
  texts: List<Text> = ["", " x", `6" nail`, "net\nprice", "1.5", "a = b"]
  map = TotalMap<Mark, Text>.filled_by(key => texts[position_of(key)])
  expect map.to_table(text => text).split('\n').list() == [
    `"*" = ""`,
    `"#1" = " x"`,
    `"a=b" = "6\" nail"`,
    `"1..5" = "net\x0aprice"`,
    `09:30 = 1.5`,
    `New York = "a = b"`,
    "",
  ]
}

type TooLarge { number: Int }

test "writing stops at the first failure, and passes it on" {
  var seen = List<Int>()
  map = TotalMap<Below<5>, Int>.filled_by(key => Int(key))
  expect map.to_table(number => {
    seen.push(number)
    if number > 1 { fail TooLarge { number } }
    "{number}"
  }) fails TooLarge { number: 2 }

  expect seen == [0, 1, 2]
}

fn expect_round_trip<K: Finite>(texts: [Text]) {
  map = TotalMap<K, Text>.filled_by(key => texts[position_of(key) % texts.size])
  var builder = Builder<K, Text>.new()
  builder.read_table(map.to_table(text => text), "copy", text => text)
  expect builder.finish() == map
}

test "a map of any texts reads back" (first: Text, rest: List<Text>) {
  expect_round_trip<Mark>([first] + rest)
  expect_round_trip<Nested>([first] + rest)
}

test "texts that need quotes read back" {
  expect_round_trip<Mark>(["", " x", `6" nail`, "net\nprice", "1.5", "a = b"])
}

// Every text of up to three pieces. The first begins with a byte order mark, which has no quotes.
type Lookalikes {}

Lookalikes is KeyList {
  Item = Text
  items = short_texts(["\u{feff}", "a", "\t", "\n"] + table_pieces, 3)
}

test "keys and values that look like a table's own punctuation read back" {
  expect_round_trip<Listed<Lookalikes>>(Lookalikes.items)
  expect_round_trip<(Listed<Lookalikes>?, Either<Bool, Below<0>>)>(Lookalikes.items.reversed())
  expect_round_trip<(Mark, Listed<Lookalikes>)>(Lookalikes.items)
  expect_round_trip<Below<0>>([])
}
