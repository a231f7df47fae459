# totalmap
A Stet package for tables that must have an entry for every case, such as a rate for each weekday
and customer class. A map is one array and a set is one bit for each key. The domain is the key's
type, so a lookup can't miss, and maps or sets over different domains can't be mixed up.

Add it with `stet add DIR me/totalmap`, where DIR is this folder.

```stet
import me/totalmap { Builder, TotalMap, fix_first, fold_first, set_column, set_row }

type Day = weekday | weekend
type Class = adult | child

fn main() {
  var builder = Builder<(Day, Class), Int>.new()
  set_column(edit builder, :child, TotalMap.filled(0), "children go free")
  builder.set((:weekday, :adult), 400, "base rate")
  builder.set((:weekend, :adult), 700, "weekend rate")
  rates = builder.finish()  // This fails if a key is missing, or if two sources disagree.

  Console.print("{rates.get((:weekend, :adult))}")  // 700
  Console.print("{fix_first(rates, :weekday)}")  // {adult: 400, child: 0}
  totals = fold_first(rates, 0, (take sum, _, rate) => sum + rate)
  Console.print("{totals}")  // {adult: 1100, child: 0}

  set_row(edit builder, :weekend, TotalMap.filled(700), "flat fee")
  _ = builder.finish() catch problems { Console.print("{problems}") }
  // 1 conflict, 0 missing keys
  // (weekend, child) has different values from children go free and from flat fee
}
```
demo/main.stet is a longer example.

## Domains
A domain is a type that meets the trait `Finite`. These do, nested to any depth:

| Type | Its keys, in order |
|-|-|
| `type Day = mon \| tue`, or any variant whose cases hold nothing | The cases, as written |
| `Listed<L>` | The values in a list, as below |
| `Bool`, `Below<24>` | False and true; the numbers from 0 to 23 |
| `(A, B)` | Pairs, row by row. For three parts, write `(A, (B, C))` |
| `Either<A, B>` | Each `:left(a)`, and then each `:right(b)` |
| `K?` | `none`, and then each `some(key)` |

`all_keys<K>()` lists the keys, and `key_count<K>()`, `position_of(key)` and `key_at<K>(position)`
relate them to the array. To make another plain type a domain, write its line for `Finite`. Your
program's proofs then have to show that it's one to one.

A domain may have no keys, like `Below<0>`, an empty list, or a pair with such a part. Its new
builder finishes as the empty map. But a line of your own that says `key_count = 0` stops the build,
since its `key_at` could never be called. Use `Below<0>`, or make the count a type parameter.

For keys that are texts or numbers, list them. A value from outside is checked once, as it becomes a
key, and a value that's listed twice stops the build.

```stet
import me/totalmap { KeyList, Listed, TotalMap }

type Regions {}

Regions is KeyList {
  Item = Text
  items = ["north", "south", "east"]
}

type Region = Listed<Regions>

fn main() {
  var visits = TotalMap<Region, Int>.filled(0)
  for name in ["south", "west", "south"] {
    if Region.of(name) is some(region) { visits.get(region) += 1 }
  }

  Console.print("{visits}")  // {north: 0, south: 2, east: 0}
}
```

## Calls
| `TotalMap<K, V>` | |
|-|-|
| `filled(value)`, `filled_by(key => …)` | Make a map |
| `get(key)`, `put(key, value)` | Read a value or change it in place; replace it |
| `values()`, `each(visit)`, `map(convert)` | Go through it in order of position |
| `fix_first(map, a)`, `fix_second(map, b)` | Take a row or a column of a map over pairs |
| `swap_parts(map)` | Turn `(A, B)` keys into `(B, A)` |
| `fold_first(map, start, combine)`, `fold_second(…)` | Fold that part away |
| `to_table(value => …)` | Write it as a table, as below |

For any other reshaping, use `filled_by` with a closure that looks up the old map.

| `Builder<K, V>` | |
|-|-|
| `new()`, `set(key, value, source)` | Start; assign one key. A source is any text, such as `"rates.csv:12"` |
| `set_slice(keys, value, source)` | Give one value to a `KeySet`. Pass `missing()` to fill the gaps |
| `set_row(edit builder, a, row, source)`, `set_column(…)` | Assign a row or a column from a map |
| `read_table(text, name, text => …)` | Assign each line of a table, or fail with `BadLines { name, lines }` |
| `laid_over(lower)` | Make a new builder, in which this one's values replace the lower one's |
| `missing()`, `conflicts`, `assignment(key)` | See how far it has got |
| `finish()` | Return the map, or fail with `Unfinished { missing, conflicts }` |

Sources may overlap where their values are equal. Where they differ, the `Conflict` has the key, and
the value and source of both its first assignment and the later one. To let one source win instead,
see [Exceptions](#exceptions).

A printed report begins with its totals, such as `1 conflict, 144 missing keys`. Then it has a line
for each conflict, and one for each missing key. To see all of it, catch it and use `Console.print`.
`Log.line`, and a failure that leaves `main`, put it on one line and cut it off at about 1,000
bytes.

| `KeySet<K>` | |
|-|-|
| `empty()`, `full()`, `of(keys)`, `matching(test)`, `product(firsts, seconds)` | Make a set |
| `from_pattern(pattern)` | Make one from a pattern, or fail with a `PatternFault` |
| `has(key)`, `add(key)`, `remove(key)` | Test or change one key |
| `keys()`, `count()`, `is_empty()`, `has_all(other)` | Read it |
| `complement()`, `union(other)`, `intersection(other)`, `difference(other)` | Make another |

Maps and sets have `==`, and can be printed. Any closure may fail, including the test of `matching`.
Its first failure ends the call, and is passed on.

## Labels
Reports, conflicts, maps and sets name a key by its `label`, such as `(mon, some("Portland, OR"))`.
A listed value is in double quotes there if its printed text:
- is empty, or begins or ends with a space;
- holds `*`, `=`, `#` or `..`, which mean something in a table; or
- holds a comma, a round bracket, a double quote, a backslash or a character that's unsafe to print.

Inside the quotes, the last three are written `\"`, `\\` and as bytes, such as `\x0a`. A listed key
that's printed by itself gives its plain value.

Two different keys never have the same label, in any domain composed from plain variants, `Bool`,
`Below`, and listed texts or whole numbers. But if your own `label`, or a listed type's own
printing, makes two keys look alike, the package doesn't tell them apart.

`key_from_label<K>(label)` returns a label's key, or none. Spaces and tabs around its parts are
ignored, and a listed value may have quotes that it doesn't need. Otherwise each part is spelled
exactly as it prints.

## Tables
```stet
import me/totalmap { Below, Builder }

type Day = mon | tue | wed | thu | fri | sat | sun

const fares = """
  # The day, and then the hour.
  (mon..fri, 0..8) = 250
  (mon..fri, 9..23) = 400
  (sat..sun, *) = 700
  """

fn main() -> u8 {
  var builder = Builder<(Day, Below<24>), Int>.new()
  builder.read_table(fares, "fares", text => text.parse_int()) catch bad_lines {
    Console.print("{bad_lines}")  // `1 bad line`, and then `fares:2: unknown key: fir`, say
    return 1
  }

  rates = builder.finish() catch problems {
    Console.print("{problems}")  // The gaps and conflicts
    return 1
  }

  Console.print("{rates.get((:fri, 9))}")  // 400
  Console.print(rates.to_table(rate => "{rate}"))  // (mon, 0) = 250, and 167 more lines
  0
}
```
A **pattern** is a label in which:
- `*` stands for the whole key, or for any part at any depth.
- `mon..fri` stands for both ends and every key between them, by position. A range can replace any
  part that isn't a pair, an alternative or an optional key. It can't run backward. Three dots in a
  row are refused outside quotes, so write `1. .. 5` if the first key is `1.`.

A word that doesn't fit where a pair, an alternative or an optional key belongs has bad form, even
if it's misspelled too. So `(mon, adult, 3)` has bad form over `(Day, (Class, Hour))`, and so has
`mon` over `Day?`. Of several faults the first is reported, so `(mno, adult, 3)` has an unknown key.
So has `(*, adult, 3)` over `((Day, Class), Hour)`, where the `*` stands for the whole inner pair.

**Reading.** Lines end in LF or CRLF, and are counted from 1. A line with any other CR has bad form,
whatever else is wrong with it, and even if it's a comment. Spaces and tabs around a line are
ignored, and empty lines and comments are skipped. Any other is `pattern = value`, and is a slice
with the source `name:line`. Its time depends on the keys that it names, and not on the size of the
composed domain.

A comment begins with `#`. But a line is no comment if it begins with a whole key's own label or
listed text, followed by `=` or `..` after any spaces and tabs. So where `#1` is a key, `#1 = x` and
`#1..#2 = x` have the unknown key `#1`. For a listed text, write `"#1" = x`. That rule has limits:
- `# 1 = x`, `#1 is closed` and a misspelled `#l = x` are still comments. So is `#1 = x` where `#1`
  is only a part of a key.
- Where `#` itself is a key, a comment such as `# ====` or `# ...` is refused too.

The value is all that follows the first `=` outside quotes, without the spaces and tabs around it,
so a `#` there doesn't begin a comment. It can't be left out. If it begins with a double quote, it
must be one quoted text, with a label's escapes, and your closure gets it unquoted. A value that
holds `=` must be quoted, or its line has bad form. So `<= = x` is refused, and doesn't give the key
`<` a value. But `<= x` has only one `=`, and is about `<`.

If any line is bad, nothing is assigned. The failure has a `BadLine { number, fault }` for each, in
order, and prints as a total and a line for each. A fault in the pattern wins over one in the value.

| `LineFault` | What it holds |
|-|-|
| `:bad_form(line)` | The line. In a `PatternFault`, it's the pattern |
| `:unknown_key(word)` | The word, as it was written |
| `:backward_range(range)` | The range |
| `:refused_value(text, failure)` | What your closure was given, and its failure. A `PatternFault` lacks this case |

A byte order mark isn't dropped, since a listed key may begin with one. If your files may have one,
read `text.trim_prefix("\u{feff}")`.

**Writing.** `to_table` gives a line `label = value` for each key, in order of position. A value is
quoted as a listed label would be. A new builder that reads the text finishes as the same map, if
the values read back, in any domain whose labels are promised to differ.

**Your own domain's** keys are found by their labels, with these limits.
- A label that two keys share is an unknown key.
- A label that would need quotes if it were listed is refused, and is never read as another key. So
  if one of your keys is labeled `*`, a `*` for that part is refused too, and so is a written table
  that has such a label. A range between other keys, or a wider `*`, includes such keys.
- Each end of a range is held to that rule, at any depth. With the labels `"M"` and `"M "`, the
  patterns `"S..M "` and `"M .. L"` have the unknown key `"M "`. The one space before a line's `=`
  belongs to the table, as does the one after a pair's comma, so `S..M = 2` is about `"M"`.
- More blanks around such a label don't hide it. So where `"M"` has a twin `"M "` or `" M"`, don't
  pad `M` on that side.
- A call that comes to your domain in a label or a pattern asks each of its keys for its label. That
  happens once for a whole table, but again for each `key_from_label` or `from_pattern`.

## Exceptions
The lines of a table never override one another. So read the general rates into one builder and the
exceptions into another, and lay that over the first.

```stet
import me/totalmap { Builder, fix_first }

type Day = mon | tue | wed | thu | fri | sat | sun
type Class = adult | child | staff

const general_rates = """
  (mon..fri, *) = 400
  (sat..sun, *) = 700
  """

const special_rates = """
  (*, staff) = 0
  (sun, child) = 200
  """

fn main() {
  var base = Builder<(Day, Class), Int>.new(), exceptions = Builder<(Day, Class), Int>.new()
  base.read_table(general_rates, "base", text => text.parse_int())
  exceptions.read_table(special_rates, "exceptions", text => text.parse_int())

  rates = exceptions.laid_over(base).finish()
  Console.print("{fix_first(rates, :mon)}")  // {adult: 400, child: 400, staff: 0}
  Console.print("{fix_first(rates, :sun)}")  // {adult: 700, child: 200, staff: 0}
}
```
- A key has the upper builder's value and source if it has any there, even if the two values are
  equal. Otherwise it has the lower one's. It's missing if neither gave it a value.
- Both builders are left as they were, so one base can serve several sets of exceptions.
- The result is an ordinary builder. It can be laid over or under another, and any later entry,
  slice or table is compared with the value that won.
- It has the lower builder's conflicts, and then the upper one's. So a base that contradicts itself
  has to be mended, even at a key that an exception covers. A builder that's in two layers has its
  conflicts listed twice.

## What's proved
### Domains
- Keys and positions correspond one to one in `Bool` and in any `Listed`. They also do in pairs,
  alternatives and optional keys, whenever they do in the parts.
- Pairs, alternatives and optional keys are in the order given under [Domains](#domains).
- `all_keys`, `position_of` and `key_at` agree with a domain's positions.
- A list is refused as a domain exactly when a value is repeated. `of` finds a key exactly when the
  value is listed, and `item` gives that value back.
- Quoting a text for a label loses none of it, and leaves no doubt where it ends. That a listed
  key's label is made from its own value's text is only tested.
- No two keys have the same label in `Bool`, in a list whose values print differently, or in pairs,
  alternatives and optional keys made of such domains, to any depth.

Some domains are proved only by example. A few plain variants and `Below`s are proved one to one, up
to seven cases and five billion numbers. Labels are proved to differ for one plain variant, one
`Below`, one list of texts and one list of Ints.

### Maps, builders and sets
These hold for any domain that's one to one, whatever its size.
- `filled`, `filled_by`, `map` and `put` give each key the value that's meant for it. `put`, or a
  write through `get`, leaves the other keys alone. `values` has each value at its key's position.
- `each` visits every key once, in order, with its own value.
- Fixing a part or swapping the parts keeps each value with its key.
- A fold that succeeds has begun with `start`, and combined every key of the axis and its value,
  once each and in order.
- A builder finishes exactly when no key is missing and it has no conflict. Each key then has the
  first value that it was given, in the topmost layer that gave it one. Otherwise the builder
  reports exactly the missing keys, once each, and all its conflicts.
- An entry, a slice, a row or a column assigns its own keys and no others, and keeps all the earlier
  conflicts. It adds a conflict for just those keys that already have a different value, in order of
  position and with both sources.
- Laying one builder over another gives each key the upper one's value and source, or else the lower
  one's. A key is missing exactly when neither has a value for it. With three layers, that's the
  same whichever two are laid together first. The conflicts are just the lower one's and then the
  upper one's.
- Every key is in a set or its complement, and never both. The calls that make, change or list a
  set give exactly the right keys, and `is_empty` and `has_all` give the right answer. This doesn't
  cover `from_pattern`.
- `matching` succeeds only if its test does at every key. Otherwise it passes on the test's first
  failure.
- Two maps or two sets are equal exactly when no key tells them apart.
- No call panics, unless your closure or the domain's `Finite` code does. That code doesn't in
  pairs, alternatives, optional keys or `Listed`. This doesn't cover printing, reading labels and
  patterns, reading and writing tables, or running out of memory.

### Tables
- A reading that fails leaves the builder as it was. It lists at least one line, in rising order,
  and none twice.
- No reading changes a value or a source that a key already has, or forgets a conflict.
- Once a table's lines have been turned into sets of keys, every key in those sets gets a value,
  and no other missing key does.

It isn't proved that a table is read correctly. These are only tested:
- that no line is skipped, other than empty lines and comments;
- which lines are comments, which are bad, and which keys a label or a pattern names;
- that each key gets its own line's value and source, and that lines which disagree give a conflict;
- what `to_table` writes, and that it reads back.

### Where the proofs stop
- They're about closures that have no effects. The proof of `each`, and those that a call can't
  panic, use just one simple closure for each call.
- The values in them are Ints, and for the builder, floats too. Other types run the same code.
- They take the claims of Stet's own `bitset` and std as given.
- In `stet prove --list-claims`, "at a sample type" means for any domain. any_domain.stet asks for
  those proofs.

### What else isn't proved
Only tested:
- that a map or a fold passes on its closure's first failure, and calls it no more after that;
- that `matching` tries each key just once, and stops at a failure;
- a set's `count`;
- the order of the keys in a plain variant, `Bool` or `Below`;
- the rest of printing: a report's totals and lines, how maps and sets show their labels, and
  exactly which texts are quoted and which characters are escaped.

Checked at run time: that a number given to `Below<n>(…)`, or to the trait's own `K.key_at`, is in
range. For a number from outside, use `Below<n>.of` or `key_at<K>`, which return none if it isn't.

The tests compare maps, sets, builders and layers with plain models on generated steps, and do the
same for every pattern of three nested domains. They try every short label of blanks and
punctuation, alone and in ranges, and every short line that looks like a comment. They run maps,
sets and builders on 70,001 keys.
test/large_tables.sh times reading a million lines, and laying a million keys over one another.
test/builds.sh tests that the build stops when a list repeats a value, or when a domain has more
keys than a `Size` can count. It also tries a plain variant of 300 cases. test/empty_domains.sh
builds and runs a separate program that makes each call on domains with no keys.
