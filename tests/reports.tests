// A printed report, when its keys and sources are odd texts.

import totalmap { Builder, KeyList, Listed }

type Headings {}

Headings is KeyList {
  Item = Text
  items = ["price", "net\nprice"]
}

test "a line break in a key or a source doesn't start another line" {
  price = Listed<Headings>.of("price") else panic("price is listed")
  var builder = Builder<Listed<Headings>, Int>.new()
  builder.set(price, 4, "price,4\r\n")
  builder.set(price, 5, `C:\café\rates.csv`)
  expect builder.finish() fails report
    and "{report}".lines() == [
      `net\x0aprice has no value`,
      `price has different values from price,4\x0d\x0a and from C:\café\rates.csv`,
    ]
}
