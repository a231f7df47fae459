// Domains that are a list of ordinary values, such as region codes or coin sizes.

part of totalmap

import type_parts { Refused }

// Names a list of values, so that `Listed` can make a domain of it. A value that's in the list
// twice stops the build.
pub trait KeyList {
  type Item: Key + Copy + Owned + Shown
  const items: List<Self.Item>

  // This has the build refuse a list at its own line, even if nothing uses it yet.
  internal const item_count: Size = positions_of(Self.items).size
}

// It's kept out of the trait, since a proof for any list knows nothing about a member's default.
const item_positions<L: KeyList>: Map<L.Item, Size> = positions_of(L.items)

// One of the values in L's list. A Text or an Int could be anything, so it's checked once, by `of`,
// and no lookup with the result can miss. empty_domains.stet says why it has a `where` and a claim.
pub type Listed<L: KeyList> { index: Size } where index < L.items.size or L.items.is_empty()
  claim @index < L.items.size

Listed is Equal

// Returns the key for a value, or none if the value isn't in the list.
pub fn Listed.of(item: L.Item) -> Listed<L>? {
  claim (result is not none) == L.items.has(item)

  // The key stands for this value, and no other key does.
  claim every key: Listed<L> { (key.item() == item) == identical(result, some(key)) }

  Listed { index: try item_positions<L>.get(item) }
}

pub fn Listed.item(self) -> L.Item {
  claim if @position() returns position { identical(result, L.items[position]) }

  L.items[known_position(@index, L.items.size)]
}

Listed<L> is Shown {
  fn text(self) -> Text { "{@item()}" }
}

pub Listed<L> is Finite {
  // This checks every list that's used as a domain. `item_count` doesn't, since the build skips it
  // for a list with type parameters.
  key_count = item_positions<L>.size

  fn position(self) -> Size {
    _ = Self.key_count  // As in composed.stet, this tells the prover that the build went on.
    @index
  }

  fn key_at(position: Size) -> Self { Listed { index: position } }
  fn label(self) -> Text { label_for("{self}") }
  fn label_shape() -> Shape { :simple(listed_vocabulary<L>()) }
}

// If a list can be used as a domain at all, no value is in it twice.
pub proof fn no_item_repeats<L: KeyList>() {
  claim if key_count<Listed<L>>() returns count {
    count == L.items.size and every j in 0..count {
      every i in 0..j { L.items[i] != L.items[j] }
    }
  }
}

fn positions_of<T: Key + Copy + Owned + Shown>(items: [T]) -> Map<T, Size> fails Refused {
  claim succeeds == every j in 0..items.size {
    every i in 0..j { items[i] != items[j] }
  }

  claim if succeeds { result.size == items.size }
  claim if succeeds {
    every item, _ in result { items.has(item) }
  }

  claim if succeeds {
    every index, item in items { result.get(item) == index }
  }

  var positions = Map<T, Size>()
  for index, item in items {
    if positions.put(item, index) is some(earlier) {
      fail Refused {
        message: "The key {item} is listed twice, at positions {earlier} and {index}.",
      }
    }
  }

  positions
}
