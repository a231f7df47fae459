// Laying one builder over another.

import totalmap { Assignment, Below, Builder, Conflict, KeySet, Unfinished, all_keys }
import ./samples { Day, Visit, Weekday }

type Rates = Builder<Visit, Int>

fn rates_from(text: Str, name: Str) -> Rates {
  var rates = Rates.new()
  rates.read_table(text, name, value => value.parse_int())
  rates
}

fn base_rates() -> Rates {
  rates_from("(mon..fri, *) = 400\n(sat..sun, *) = 700", "base")
}

fn staff_rates() -> Rates { rates_from("(*, (staff, *)) = 0", "staff") }

fn assignments_of(rates: Rates) -> List<Assignment<Int>?> {
  all_keys<Visit>().map(key => rates.assignment(key))
}

test "an exception replaces the general rate, and both builders are left as they were" {
  base = base_rates()
  staff = staff_rates()
  rates = staff.laid_over(base)
  expect rates.assignment((:mon, (:staff, 9))) == Assignment { value: 0, source: "staff:1" }
  expect rates.assignment((:sun, (:adult, 9))) == Assignment { value: 700, source: "base:2" }
  expect rates.finish().values().sum() == 163_200
  expect base.assignment((:mon, (:staff, 9))) == Assignment { value: 400, source: "base:1" }
  expect staff.missing().count() == 336
}

test "a complete builder hides all that's under it" {
  rates = base_rates().laid_over(staff_rates())
  expect rates.finish() == base_rates().finish()
  expect rates.assignment((:mon, (:staff, 9))) == Assignment { value: 400, source: "base:1" }
}

test "the topmost of three layers wins, whichever two are laid together first" {
  night = rates_from("(*, (*, 0..4)) = 100", "night")
  rates = night.laid_over(staff_rates().laid_over(base_rates()))
  expect rates.assignment((:mon, (:staff, 4))) == Assignment { value: 100, source: "night:1" }
  expect rates.assignment((:mon, (:staff, 5))) == Assignment { value: 0, source: "staff:1" }
  expect rates.assignment((:mon, (:child, 5))) == Assignment { value: 400, source: "base:1" }

  regrouped = night.laid_over(staff_rates()).laid_over(base_rates())
  expect assignments_of(regrouped) == assignments_of(rates)
}

test "a key that no layer gave a value is missing, and can be filled afterward" {
  var rates = staff_rates().laid_over(rates_from("(mon..fri, *) = 400", "base"))
  expect rates.finish() fails report
    and "{report}".lines()[..2]
      == ["0 conflicts, 96 missing keys", "(sat, (adult, 0)) has no value"]

  rates.read_table("(sat..sun, (adult..child, *)) = 700", "weekend", value => value.parse_int())
  expect rates.finish() == staff_rates().laid_over(base_rates()).finish()
}

test "a later entry is compared with the value that won" {
  rates = staff_rates().laid_over(base_rates())
  var agreeing = copy rates, clashing = copy rates
  agreeing.set((:mon, (:staff, 9)), 0, "desk")
  expect agreeing.finish() == rates.finish()

  clashing.set((:mon, (:staff, 9)), 400, "desk")
  expect clashing.finish() fails report and "{report}" == """
    1 conflict, 0 missing keys
    (mon, (staff, 9)) has different values from staff:1 and from desk
    """
}

test "a later table is compared with the value that won, in whichever layer that was" {
  var base = Builder<Weekday, Text>.new(), weekend = Builder<Weekday, Text>.new()
  base.read_table("* = a", "base", text => text)
  weekend.read_table("sat..sun = b", "weekend", text => text)

  var rates = weekend.laid_over(base)
  rates.read_table("# late\nfri..sat = a\nfri = c", "late", text => text)
  expect rates.finish() fails report and "{report}" == """
    2 conflicts, 0 missing keys
    sat has different values from weekend:1 and from late:2
    fri has different values from base:1 and from late:3
    """
}

test "the upper source wins even if the values are equal" {
  rates = rates_from("(mon, *) = 400", "same").laid_over(base_rates())
  expect rates.assignment((:mon, (:adult, 0))) == Assignment { value: 400, source: "same:1" }
}

test "a new builder changes nothing, whether it's over or under" {
  base = base_rates()
  expect assignments_of(Rates.new().laid_over(base)) == assignments_of(base)
  expect assignments_of(base.laid_over(Rates.new())) == assignments_of(base)
}

test "each layer's conflicts are still reported, even under an exception" {
  var staff = staff_rates(), base = base_rates()
  staff.set((:mon, (:staff, 0)), 1, "memo")
  base.set((:sun, (:staff, 9)), 2, "covered")
  base.set((:tue, (:adult, 9)), 3, "open")

  var rates = staff.laid_over(base)
  expect rates.assignment((:sun, (:staff, 9))) == Assignment { value: 0, source: "staff:1" }
  rates.set((:sun, (:staff, 9)), 700, "desk")
  expect rates.finish() fails report and "{report}" == """
    4 conflicts, 0 missing keys
    (sun, (staff, 9)) has different values from base:2 and from covered
    (tue, (adult, 9)) has different values from base:1 and from open
    (mon, (staff, 0)) has different values from staff:1 and from memo
    (sun, (staff, 9)) has different values from staff:1 and from desk
    """
}

test "a builder that's laid over itself lists a conflict for each layer" {
  var base = base_rates()
  base.set((:mon, (:adult, 0)), 1, "desk")
  expect base.laid_over(base).conflicts == base.conflicts + base.conflicts
}

test "none and NaN win like any other values" {
  var upper = Builder<Bool, F64?>.new(), lower = Builder<Bool, F64?>.new()
  lower.set_slice(KeySet<Bool>.full(), 1.0, "lower")
  upper.set(false, none, "upper")
  upper.set(true, 0.0 / 0.0, "upper")
  map = upper.laid_over(lower).finish()
  expect map.get(false) is none
  expect map.get(true) is some(value) and value.is_nan()
}

test "layers with no keys finish at once" {
  empty = Builder<Below<0>, Int>.new()
  expect empty.laid_over(empty).finish().values().is_empty()
}

// Each step acts on a stack of builders, so the layers may be grouped in any way, and a result may
// take more entries before it's laid over or under another.
type Step = start_layer | copy_layer | entry(Day, Bool) | slice(List<Day>, Bool) | lay_over

// Laying a builder over its own copy doubles its conflicts, so a long run would have too many.
type Steps = List<Step> where it.size <= 32

// The model, which uses none of the package's functions.
type Layer {
  winners: Map<Day, Assignment<Bool>> = Map(),
  conflicts: List<Conflict<Day, Bool>> = [],
}

fn Layer.give(edit self, days: [Day], later: Assignment<Bool>) {
  for key in Day.all.filter(day => days.has(day)) {
    earlier = @winners.get_or_insert(key, later)
    if earlier.value != later.value { @conflicts.push(Conflict { key, earlier, later }) }
  }
}

fn Layer.cover_with(edit self, upper: Layer) {
  for key, winner in upper.winners { @winners[key] = winner }
  @conflicts.extend(upper.conflicts)
}

fn expect_like(builder: Builder<Day, Bool>, model: Layer) {
  for day in Day.all { expect builder.assignment(day) == model.winners.get(day) }
  missing = Day.all.filter(day => not model.winners.has(day))
  if missing.is_empty() and model.conflicts.is_empty() {
    map = builder.finish()
    for day, winner in model.winners { expect map.get(day) == winner.value }
  } else {
    expect builder.finish() fails report
      and report == Unfinished { missing, conflicts: model.conflicts }
  }
}

test "layers agree with a plain record of who assigned what" (steps: Steps) {
  var builder = Builder<Day, Bool>.new(), model = Layer {}
  var below = List<(Builder<Day, Bool>, Layer)>()
  for index, step in steps {
    source = "step {index}"
    match step {
      :start_layer =>
        below.push((replace(edit builder, Builder<Day, Bool>.new()), replace(edit model, Layer {})))
      :copy_layer => below.push((builder, model))
      :entry(day, value) => {
        builder.set(day, value, source)
        model.give([day], Assignment { value, source })
      }
      :slice(days, value) => {
        builder.set_slice(KeySet.of(days), value, source)
        model.give(days, Assignment { value, source })
      }
      :lay_over => if below.pop() is some((lower, lower_model)) {
        builder = builder.laid_over(lower)
        upper_model = replace(edit model, lower_model)
        model.cover_with(upper_model)
      }
    }

    expect_like(builder, model)
  }
}
