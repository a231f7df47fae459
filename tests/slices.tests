import totalmap {
  Assignment, Below, Builder, Conflict, KeySet, TotalMap, Unfinished, product, set_column, set_row,
}
import ./samples { Class, Day }

test "a row and a column may cross where they agree" {
  var builder = Builder<(Day, Class), Int>.new()
  set_row(edit builder, :wed, TotalMap.filled(0), "free day")
  set_column(edit builder, :child, TotalMap.filled(0), "children")
  expect builder.finish() fails Unfinished {
    missing: [(:mon, :adult), (:tue, :adult)],
    conflicts: [],
  }

  builder.set_slice(builder.missing(), 9, "default")
  expect builder.finish().values() == [9, 0, 9, 0, 0, 0]
}

test "slices that disagree conflict only where they cross" {
  var builder = Builder<(Day, Class), Int>.new()
  set_column(edit builder, :adult, TotalMap.filled(9), "adults")
  builder.set_slice(product(KeySet<Day>.of([:tue]), KeySet<Class>.full()), 5, "sale")
  expect builder.assignment((:tue, :child)) == Assignment { value: 5, source: "sale" }
  expect builder.conflicts == [
    Conflict {
      key: (Day.tue, Class.adult),
      earlier: Assignment { value: 9, source: "adults" },
      later: Assignment { value: 5, source: "sale" },
    },
  ]
}

type Cell = (Day, Class?)

// With only two values, assignments often agree and often differ.
type Step =
  | single(Cell, Bool)
  | slice(List<Cell>, Bool)
  | block(List<Day>, List<Class?>, Bool)
  | row(Day, List<Class?>)
  | column(Class?, List<Day>)

fn take_step(edit builder: Builder<Cell, Bool>, step: Step, source: Str) {
  match step {
    :single(cell, value) => builder.set(cell, value, source)
    :slice(cells, value) => builder.set_slice(KeySet.of(cells), value, source)
    :block(days, classes, value) =>
      builder.set_slice(product(KeySet.of(days), KeySet.of(classes)), value, source)
    :row(day, trues) => set_row(
      edit builder,
      day,
      TotalMap<Class?, Bool>.filled_by(class => trues.has(class)),
      source,
    )
    :column(class, trues) =>
      set_column(edit builder, class, TotalMap<Day, Bool>.filled_by(day => trues.has(day)), source)
  }
}

// The model, which uses none of the package's functions: the value that a step gives a cell, if
// any.
fn value_from(step: Step, cell: Cell) -> Bool? {
  match step {
    :single(target, value) if target == cell => value
    :slice(cells, value) if cells.has(cell) => value
    :block(days, classes, value) if days.has(cell.0) and classes.has(cell.1) => value
    :row(day, trues) if day == cell.0 => trues.has(cell.1)
    :column(class, trues) if class == cell.1 => trues.has(cell.0)
    else => none
  }
}

fn all_cells() -> List<Cell> {
  classes: List<Class?> = [none, some(:adult), some(:child)]
  Day.all.flat_map(day => classes.map(class => (day, class)))
}

test "a builder agrees with a plain record of who assigned what" (steps: List<Step>) {
  var builder = Builder<Cell, Bool>.new()
  var firsts = Map<Cell, Assignment<Bool>>(), conflicts = List<Conflict<Cell, Bool>>()
  for index, step in steps {
    source = "step {index}"
    take_step(edit builder, step, source)
    for key in all_cells() {
      value = value_from(step, key) else continue
      later = Assignment { value, source }
      earlier = firsts.get_or_insert(key, later)
      if earlier.value != value { conflicts.push(Conflict { key, earlier, later }) }
    }

    missing = all_cells().filter(key => not firsts.has(key))
    if missing.is_empty() and conflicts.is_empty() {
      map = builder.finish()
      for key, first in firsts { expect map.get(key) == first.value }
    } else {
      expect builder.finish() fails report and report == Unfinished { missing, conflicts }
    }
  }
}

test "one gap among sixty thousand keys is found" {
  var builder = Builder<(Below<300>, Below<200>), Int>.new()
  builder.set_slice(KeySet<(Below<300>, Below<200>)>.of([(299, 64)]).complement(), 1, "bulk")
  expect builder.finish() fails report
    and "{report}" == "0 conflicts, 1 missing key\n(299, 64) has no value"
  builder.set((299, 64), 2, "patch")
  expect builder.finish().values().sum() == 60_001
}
