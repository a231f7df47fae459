// From a label to its key.

import totalmap { Below, Either, Finite, KeyList, Listed, key_from_label }
import ./samples { Day, DayOrNumber, Level, Mark, Region }

fn found<K: Finite>(label: Str) -> Text {
  if key_from_label<K>(label) is some(key) { key.label() } else { "nothing" }
}

test "spaces and tabs around the parts are ignored" {
  expect found<DayOrNumber>("some( right(2) )") == "some(right(2))"
  expect found<DayOrNumber>(" \tnone ") == "none"
  expect found<(Day, Mark?)>(" (\ttue ,some ( New York\t) ) ") == "(tue, some(New York))"
}

test "a part is spelled as it prints, but for the blanks around it" {
  expect found<DayOrNumber>(
    each(
      "some(*)",
      "some(right(1..1))",
      "some(right(02))",
      "some(left(Mon))",
      "some(right(+2))",
      "some(right(-0))",
      "some(right(3))",
      "some(right(-1))",
      `some(right("2"))`,
      `some(left("mon"))`,
      "some(left(2))",
      "left(mon)",
      `"none"`,
      "none()",
      "none\n",
      "some",
      "some()",
      "some(left(mon)",
      "some(left(mon)))",
      "(none)",
      "*",
      "",
    )
  ) == "nothing"
  expect found<(Day, Bool)>(each("mon, true", "(mon true)", "(mon, true,)", "x(mon, true)"))
    == "nothing"
}

test "a listed value may have quotes that it doesn't need, but no other spelling" {
  expect found<Mark>(each("New York", `"New York"`, ` "New York" `)) == "New York"
  expect found<Mark>(`"a=b"`) == `"a=b"`
  expect found<Mark>(each("*", "#1", "a=b", "1..5", "New  York", `" New York"`)) == "nothing"
  expect found<Region>(each(`"\x65ast"`, `"east`, `"east"x`, `"ea""st"`, `""`)) == "nothing"
}

test "a number is found at once among five billion" {
  expect key_from_label<Below<5_000_000_000>>("4999999999") == Below<5_000_000_000>(4_999_999_999)
  expect found<Below<5_000_000_000>>(each("5000000000", "99999999999999999999")) == "nothing"
}

data Coin { cents: Int }

Coin is Shown {
  fn text(self) -> Text {
    if @cents < 100 { "small" } else { "large" }
  }
}

type Coins {}

Coins is KeyList {
  Item = Coin
  items = [Coin { cents: 1 }, Coin { cents: 2 }, Coin { cents: 5 }, Coin { cents: 100 }]
}

test "a label that several keys share names none of them" {
  expect found<(Level, Day)>("(low, mon)") == "(low, mon)"
  expect found<(Level, Day)>(each("(high, mon)", `("low", mon)`)) == "nothing"
  expect found<Listed<Coins>>("large") == "large"
  expect found<Listed<Coins>>("small") == "nothing"
}

// Its own methods have the names that the package uses for reading labels.
data Serial { number: Below<5_000_000_000> }

fn Serial.label_shape() -> Text { "round" }

Serial is Finite {
  key_count = 5_000_000_000
  fn position(self) -> Size { @number.position() }
  fn key_at(position: Size) -> Serial { Serial { number: Below<5_000_000_000>(position) } }
  fn label(self) -> Text { "no. {@number}" }
}

test "a user's huge domain costs nothing until a word is looked up in it" {
  expect Serial.label_shape() == "round"
  expect found<Either<Serial, Day>>("right(tue)") == "right(tue)"
}

// A line of its own takes the place of what every plain variant gets.
type Grade = pass | merit

Grade is Finite {
  key_count = 2

  fn position(self) -> Size {
    if self == :merit { 0 } else { 1 }
  }

  fn key_at(position: Size) -> Grade {
    if position == 0 { :merit } else { :pass }
  }

  fn label(self) -> Text {
    if self == :merit { "A" } else { "B" }
  }
}

test "a variant with labels of its own is found by those" {
  expect key_from_label<Grade>("B") == Grade.pass and key_from_label<Grade>("pass") is none
}
