// How a domain was composed, as a value that a reader of labels can walk through.

part of totalmap

internal type Shape =
  | pair(Part, Part)
  | either(Part, Part)
  | optional(Part)
  // It isn't composed, so each of its keys is named by one word.
  | simple(Vocabulary)

// A whole domain, or one that it's composed from.
internal type Part { count: Size, shape: Shape }

fn part_of<K: Finite>() -> Part { Part { count: K.key_count, shape: K.label_shape() } }
