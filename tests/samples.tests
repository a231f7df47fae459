// The domains that the tests share.

import totalmap { Below, Either, Finite, KeyList, Listed }

pub type Day = mon | tue | wed
pub type Class = adult | child

// Uses every way to compose a domain, each inside another. It has (3 + 3) * (1 + 2 * 2) keys.
pub type Nested = (Either<Day, Class?>, (Class, Bool)?)

pub type Regions {}

pub Regions is KeyList {
  Item = Text
  items = ["north", "south", "east"]
}

pub type Region = Listed<Regions>

pub type Places {}

pub Places is KeyList {
  Item = Text
  items = ["Portland, OR", "Portland", "OR, east", "east"]
}

pub type Place = Listed<Places>

// Texts that hold a table's own punctuation, and two that only look as if they might.
pub type Marks {}

pub Marks is KeyList {
  Item = Text
  items = ["*", "#1", "a=b", "1..5", "09:30", "New York"]
}

pub type Mark = Listed<Marks>

pub type Weekday = mon | tue | wed | thu | fri | sat | sun
pub type DayOrNumber = Either<Weekday, Below<3>>?

pub type Visitor = adult | child | staff

// A day, who came, and the hour.
pub type Visit = (Weekday, (Visitor, Below<24>))

// A user's own domain, in which two keys share a label.
pub data Level { rank: Below<3> }

pub Level is Finite {
  key_count = 3
  fn position(self) -> Size { @rank.position() }
  fn key_at(position: Size) -> Level { Level { rank: Below<3>(position) } }
  fn label(self) -> Text {
    if @position() == 0 { "low" } else { "high" }
  }
}

// A user's own domain, whose labels are a list's texts without any quotes.
pub data Bare<L: KeyList> { key: Listed<L> }

pub Bare<L> is Finite {
  key_count = Listed<L>.key_count
  fn position(self) -> Size { @key.position() }
  fn key_at(position: Size) -> Self { Bare { key: Listed<L>.key_at(position) } }
  fn label(self) -> Text { "{@key}" }
}

// Texts that hold the `=` of a table's line.
pub type Signs {}

pub Signs is KeyList {
  Item = Text
  items = ["<", "<=", ">=", ">"]
}

// Texts that begin as a comment does.
pub type Docks {}

pub Docks is KeyList {
  Item = Text
  items = ["main", "#1", "#2"]
}

// What means something in a table, and a character that takes two bytes.
pub const table_pieces: List<Text> = [
  "(", ")", ",", "*", ".", "..", "=", "\"", "\\", " ", "\r", "é", "none", "some(", "true", "#",
]
