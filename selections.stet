// The positions that a pattern names. They aren't listed, so a selection is no larger than its
// pattern, and a table can be checked to its end before any key is visited.

part of totalmap

type Selection { start: Size, count: Size, layout: Layout }

type Layout =
  // One key, named without `*` or a range.
  | label
  // Positions that follow one another.
  | run
  // Some rows and some columns, of a domain of pairs whose rows are this long.
  | grid(Selection, Selection, Size)

fn Selection.one(position: Size) -> Selection {
  Selection { start: position, count: 1, layout: :label }
}

fn Selection.run(start: Size, count: Size) -> Selection { Selection { start, count, layout: :run } }

fn Selection.pairs(take rows: Selection, take columns: Selection, width: Size) -> Selection {
  if rows.layout is :label and columns.layout is :label {
    return Selection.one(rows.start * width + columns.start)
  }

  Selection { start: 0, count: rows.count * columns.count, layout: :grid(rows, columns, width) }
}

// The positions rise as the index does.
fn Selection.position(self, index: Size) -> Size {
  require index < @count

  @start + match @layout {
    :label | :run => index
    :grid(rows, columns, width) =>
      rows.position(index / columns.count) * width + columns.position(index % columns.count)
  }
}

// The position is among the selection's first `count`.
spec fn Selection.has(self, position: Int, count: Int) -> Bool {
  require count <= @count

  any index in 0..count { @position(index) returns _ and @position(index) == position }
}
