// Writing a map as a table.

import totalmap { Below, TotalMap, position_of }
import ./samples { Class, Mark }

test "each key has a line, in order of position" {
  map = TotalMap<(Bool, Class?), Int>.filled_by(key => 10 - position_of(key))
  expect map.to_table(number => "{number}") == """
    (false, none) = 10
    (false, some(adult)) = 9
    (false, some(child)) = 8
    (true, none) = 7
    (true, some(adult)) = 6
    (true, some(child)) = 5

    """
}

test "a domain with no keys gives no lines" {
  expect TotalMap<Below<0>, Int>.filled(0).to_table(number => "{number}") == ""
}

test "values are quoted as listed labels are" {
  texts: List<Text> = ["", " x", `6" nail`, "net\nprice", "1.5", "a = b"]
  map = TotalMap<Mark, Text>.filled_by(key => texts[position_of(key)])
  expect map.to_table(text => text).split('\n').list() == [
    `"*" = ""`,
    `"#1" = " x"`,
    `"a=b" = "6\" nail"`,
    `"1..5" = "net\x0aprice"`,
    `09:30 = 1.5`,
    `New York = "a = b"`,
    "",
  ]
}

type TooLarge { number: Int }

test "writing stops at the first failure, and passes it on" {
  var seen = List<Int>()
  map = TotalMap<Below<5>, Int>.filled_by(key => Int(key))
  expect map.to_table(number => {
    seen.push(number)
    if number > 1 { fail TooLarge { number } }
    "{number}"
  }) fails TooLarge { number: 2 }

  expect seen == [0, 1, 2]
}
