import totalmap { Finite, KeyList, Listed, all_keys }
import ./samples { Region }

type Coins {}

Coins is KeyList {
  Item = Int
  items = [50, 5, -1]
}

test "listed keys keep the order of their list" {
  expect all_keys<Region>().map(region => region.item()) == ["north", "south", "east"]
  expect all_keys<Listed<Coins>>().map(coin => coin.item()) == [50, 5, -1]
}

test "a value becomes a key only if it's listed" {
  for region in all_keys<Region>() { expect Region.of(region.item()) == region }
  expect Region.of(each("west", "North", "")) is none
  expect Listed<Coins>.of(each(0, 1, 2)) is none
}

test "listed keys compose, and are named by their values" {
  key = (Region.of("south") else panic("south is listed"), true)
  expect key.position() == 3
  expect key.label() == "(south, true)"
}

type Multiples<n> {}

Multiples<n> is KeyList {
  Item = Int
  items = List.filled_by(300, index => (299 - index) * n)
}

test "a long list with a type parameter is a domain too" {
  keys = all_keys<Listed<Multiples<7>>>()
  expect keys.size == 300
  for position, key in keys {
    expect key.item() == 2093 - 7 * position and Listed<Multiples<7>>.of(key.item()) == key
  }

  expect Listed<Multiples<7>>.of(each(-7, 1, 2100)) is none
}
