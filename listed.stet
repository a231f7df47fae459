// Domains that are a list of ordinary values, such as region codes or coin sizes.

part of totalmap

import type_parts { Refused }

// Names a list of values, so that `Listed` can make a domain of it. A value that's in the list
// twice stops the build.
pub trait KeyList {
  type Item: Key + Copy + Owned + Shown
  const items: List<Self.Item>
  internal const positions: Map<Self.Item, Size> = positions_of(Self.items)
}

// One of the values in L's list. A Text or an Int could be anything, so it's checked once, by `of`,
// and no lookup with the result can miss.
pub type Listed<L: KeyList> { index: Size } where index < L.items.size

Listed is Equal

// Returns the key for a value, or none if the value isn't in the list.
pub fn Listed.of(item: L.Item) -> Listed<L>? { Listed { index: try L.positions.get(item) } }

pub fn Listed.item(self) -> L.Item { L.items[@index] }

Listed<L> is Shown {
  fn text(self) -> Text { "{@item()}" }
}

pub Listed<L> is Finite {
  key_count = L.items.size
  fn position(self) -> Size { @index }
  fn key_at(position: Size) -> Self { Listed { index: position } }
  fn label(self) -> Text { "{self}" }
}

fn positions_of<T: Key + Copy + Owned + Shown>(items: [T]) -> Map<T, Size> fails Refused {
  claim if succeeds { result.size == items.size }
  claim if succeeds {
    every index, item in items { result.get(item) == index }
  }

  var positions = Map<T, Size>()
  for index, item in items {
    if positions.put(item, index) is some(earlier) {
      fail Refused {
        message: "The key {item} is listed twice, at positions {earlier} and {index}.",
      }
    }
  }

  positions
}
