// Builds a map from assignments that come from several sources.
//
// An assignment never fails. What's wrong is kept until `finish`, so that one report can name every
// gap and every conflict.

part of totalmap

// A value, and the caller's name for where it came from, such as "rates.csv:12".
pub data Assignment<V: Owned> { value: V, source: Text }

// Two sources gave one key different values. `earlier` is the assignment that the key had when
// `later` came.
pub data Conflict<K: Finite, V: Owned> { key: K, earlier: Assignment<V>, later: Assignment<V> }

// Why a builder can't finish. The missing keys are in order of position, and the conflicts are in
// the order that they arose, but with a lower layer's first.
pub data Unfinished<K: Finite, V: Owned> { missing: List<K>, conflicts: List<Conflict<K, V>> }

// The values are left out, so that a builder's failure can be printed whatever it holds.
Conflict<K, V> is Shown {
  fn text(self) -> Text {
    sources = "from {@earlier.source} and from {@later.source}"
    on_one_line("{@key.label()} has different values {sources}")
  }
}

// The totals, and then one line for each problem. A long report may be cut off, so the gaps go
// last.
Unfinished<K, V> is Shown {
  fn text(self) -> Text {
    var report = "{counted(@conflicts.size, "conflict")}, {counted(@missing.size, "missing key")}"
    for conflict in @conflicts { report.add("\n{conflict}") }
    for key in @missing { report.add("\n{on_one_line(key.label())} has no value") }
    report
  }
}

// Like an Assignment, but all the keys of a slice share one copy of the source.
type Slot<V: Owned> { value: V, source: Frozen<Text> }

fn Slot.assignment<V: Owned + Copy>(self) -> Assignment<V> {
  claim identical(result.value, @value) and result.source == @source.value

  Assignment { value: @value, source: @source.value }
}

pub type Builder<K: Finite, V: Owned + Copy + Equal> {
  slots: TotalMap<K, Slot<V>?>,
  pub readonly conflicts: List<Conflict<K, V>>,
}
  // No conflict is made up: each is about a key that was assigned, and has two values that differ.
  claim every conflict in @conflicts {
    @slots.get(conflict.key) is not none and conflict.earlier.value != conflict.later.value
  }
  // No method forgets a conflict, and each that it adds has the key's own assignment. `set_row` and
  // `set_column` aren't methods, so they claim that for themselves.
  claim every method {
    @conflicts.size >= old @conflicts.size
      and identical(@conflicts[..old @conflicts.size], old @conflicts)
      and every conflict in @conflicts[old @conflicts.size..] {
        identical(@assignment(conflict.key), some(conflict.earlier))
      }
  }

pub fn Builder.new() -> Builder<K, V> {
  claim result.conflicts.is_empty()
  claim every key: K { result.assignment(key) is none }

  Builder { slots: TotalMap<K, Slot<V>?>.filled(none), conflicts: [] }
}

// Returns the first assignment that a key was given, or none if it's still missing. Where there are
// layers, that's in the topmost one that gave it a value.
pub fn Builder.assignment(self, key: K) -> Assignment<V>? { (try @slots.get(key)).assignment() }

// Assigns one key. If it has a different value already, that's a conflict.
pub fn Builder.set(edit self, key: K, value: V, source: Str) {
  claim @has_taken(old self, key, value, source)
  claim every other: K { identical(other, key) or @has_left(old self, other) }
  claim identical(@conflicts, old @conflicts + (old self).clash(key, Assignment { value, source }))

  @assign(key, value, Frozen.of(Text(source)))
}

fn Builder.assign(edit self, key: K, value: V, source: Frozen<Text>) {
  claim @has_taken(old self, key, value, source.value)
  claim every other: K { identical(other, key) or @has_left(old self, other) }
  claim identical(
    @conflicts,
    old @conflicts + (old self).clash(key, Assignment { value, source: source.value }),
  )

  match @slots.get(key) {
    none => @slots.put(key, Slot { value, source })
    some(slot) => if slot.value != value {
      later = Assignment { value, source: source.value }
      @conflicts.push(Conflict { key, earlier: slot.assignment(), later })
    }
  }
}

// Returns a new builder in which this one's assignments replace the lower one's, without conflict.
// It keeps the conflicts that either had, even at a key whose value is replaced.
pub fn Builder.laid_over(self, lower: Builder<K, V>) -> Builder<K, V> {
  claim every key: K {
    if @assignment(key) is none { result.has_left(lower, key) } else { result.has_left(self, key) }
  }

  claim identical(result.conflicts, lower.conflicts + @conflicts)

  Builder {
    slots: @slots.map((key, slot) => slot else lower.slots.get(key)),
    conflicts: lower.conflicts + @conflicts,
  }
}

// Returns the keys that have no value yet.
pub fn Builder.missing(self) -> KeySet<K> {
  claim every key: K { result.has(key) == (@assignment(key) is none) }

  KeySet<K>.matching(key => @slots.get(key) is none)
}

// Makes the map, if every key has a value and there are no conflicts. The builder is left as it
// was, so a caller can fill the gaps and try again.
pub fn Builder.finish(self) -> TotalMap<K, V> fails Unfinished<K, V> {
  claim succeeds == (@conflicts.is_empty() and every key: K { @assignment(key) is not none })
  claim if succeeds {
    every key: K {
      @assignment(key) is some(given) and identical(result.get(key), given.value)
    }
  }

  claim if fails report {
    identical(report.conflicts, @conflicts) and identical(report.missing, @missing().keys())
  }

  missing = @missing()
  if not missing.is_empty() or not @conflicts.is_empty() {
    fail Unfinished { missing: missing.keys(), conflicts: @conflicts }
  }

  @slots.map((_, slot) => (slot else panic("no key is missing")).value)
}

// The claims are written in terms of these, which compare a builder with what it was before a call.

// A key that was missing now has this assignment. Any other keeps the one that it had, and if the
// values differ, a conflict names both.
pub spec fn Builder.has_taken(self, before: Builder<K, V>, key: K, value: V, source: Str) -> Bool {
  given = Assignment { value, source }
  earlier = before.assignment(key) else return identical(@assignment(key), some(given))
  @has_left(before, key)
    and (earlier.value == value or any conflict in @conflicts {
      identical(conflict, Conflict { key, earlier, later: given })
    })
}

// The key has the same assignment as before, or still has none.
pub spec fn Builder.has_left(self, before: Builder<K, V>, key: K) -> Bool {
  identical(@assignment(key), before.assignment(key))
}

// The conflict that a later assignment would raise, as a list of one or none.
pub spec fn Builder.clash(self, key: K, later: Assignment<V>) -> [Conflict<K, V>] {
  // It always returns, but the prover can't see that an overflowing key count stops the build.
  if not (@assignment(key) returns _) { return [] }
  earlier = @assignment(key) else return []
  if earlier.value == later.value { [] } else { [Conflict { key, earlier, later }] }
}
