# totalmap
This is a Stet package for tables that must have an entry for every case, such as a rate for each
weekday and customer class. You fill a builder, and it only gives you a map once every key has a
value and no two sources disagree. After that, a lookup can't miss.

The keys' type is called the domain. A map is one array with a place for each key, and a set has one
bit for each. Maps or sets over different domains can't be mixed up.

Add the package with `stet add DIR me/totalmap`, where DIR is this folder.

## Reading rates and exceptions
Read the general rates into one builder, and the exceptions into another. Lay the exceptions over
the general rates, finish the map, and look a rate up.

```stet
import me/totalmap { Builder }

type Day = mon | tue | wed | thu | fri | sat | sun
type Class = adult | child | staff

const general_rates = """
  # The day, and then the class.
  (mon..fri, *) = 400
  (sat..sun, *) = 700
  """

const special_rates = """
  (*, staff) = 0
  (sun, child) = 200
  """

fn main() {
  var base = Builder<(Day, Class), Int>.new(), exceptions = Builder<(Day, Class), Int>.new()
  base.read_table(general_rates, "base", text => text.parse_int())
  exceptions.read_table(special_rates, "exceptions", text => text.parse_int())
  rates = exceptions.laid_over(base).finish()

  Console.print("An adult on Sunday pays {rates.get((:sun, :adult))}.")
  Console.print("A child on Sunday pays {rates.get((:sun, :child))}.")
  Console.print("Staff on Monday pay {rates.get((:mon, :staff))}.")
}
```
It prints this:
```text
An adult on Sunday pays 700.
A child on Sunday pays 200.
Staff on Monday pay 0.
```
Each line of a table gives one value to some keys. A `*` stands for any day or class, and `mon..fri`
is a range. `read_table` also takes a name for its reports, and a closure that makes a value from
its text.

### When a table is wrong
`read_table` fails if any line is bad, and then assigns nothing. `finish` fails if a key has no
value, or if two sources gave it different ones, which is called a conflict. Each failure lists all
its problems.

```stet
import me/totalmap { Builder }

type Day = mon | tue | wed | thu | fri | sat | sun

fn main() {
  var builder = Builder<Day, Int>.new()
  builder.read_table("mon..fir = 400\nsat = free", "draft", text => text.parse_int()) catch bad {
    Console.print("{bad}")
  }

  builder.read_table("mon..fri = 400\nfri..sat = 700", "rates", text => text.parse_int())
  _ = builder.finish() catch problems { Console.print("{problems}") }
}
```
It prints this:
```text
2 bad lines
draft:1: unknown key: fir
draft:2: refused value: free
1 conflict, 1 missing key
fri has different values from rates:1 and from rates:2
sun has no value
```
To see all of a report, catch it and use `Console.print`, as here. `Log.line`, and a failure that
leaves `main`, put it on one line and cut it off at about 1,000 bytes.

The rest of this page covers [exceptions](#exceptions), [tables](#tables), [domains](#domains) and
the other [calls](#calls). Then come the [limits](#limits), the [rarer rules](#rarer-rules), and
[what's proved](#whats-proved-and-whats-only-tested).

## Exceptions
Within one builder, nothing overrides anything else. Lines, entries and slices may overlap where
their values are equal, and anywhere else they conflict. Only `laid_over` lets one value win.

- A key has the upper builder's value and source if it has any there, even if the two values are
  equal. Otherwise it has the lower one's. It's missing if neither gave it a value.
- Both builders are left as they were, so one base can serve several sets of exceptions.
- The result is an ordinary builder. It can be laid over or under another, and any later entry,
  slice or table is compared with the value that won.
- It has the lower builder's conflicts, and then the upper one's, each with the sources that it had.
  So a base that contradicts itself has to be mended, even at a key that an exception covers. A
  builder that's in two layers has its conflicts listed twice.

## Tables
A table's lines end in LF or CRLF, and are counted from 1. Spaces and tabs around a line are
ignored. Empty lines are skipped, and so are comments, which begin with `#`. Any other line is
`pattern = value`, and gives that value to the pattern's keys, with the source `name:line`.

A **label** is how a key is printed, such as `(mon, some(9))`. Spaces and tabs around its parts and
brackets are ignored, but otherwise each part is spelled exactly as it prints. So `Mon` and `09`
name no key. A **pattern** is a label that may have stars and ranges.
- `*` stands for the whole key, or for any part at any depth.
- `mon..fri` stands for both ends and every key between them. It goes by their order in the domain,
  even in a list of numbers, and it can't run backward. A range can replace any part that isn't a
  pair, an alternative or an optional key.

The **value** is all that follows the first `=` outside quotes, without the spaces and tabs around
it, so a `#` there doesn't begin a comment. It can't be left out, and it must be quoted if it holds
`=`. If it begins with a double quote, it must be one quoted text, and your closure gets it
unquoted. The only escapes are `\"`, `\\` and a byte such as `\x0a`, and they only count in quotes.

A reading that fails gives a `BadLine { number, fault }` for each bad line, in order. A fault in the
pattern wins over one in the value.

| `LineFault` | What it holds |
|-|-|
| `:bad_form(line)` | It holds the line. In a `PatternFault`, it holds the pattern. |
| `:unknown_key(word)` | It holds the word that names no key, as that was written. |
| `:backward_range(range)` | It holds the range. |
| `:refused_value(text, failure)` | It holds what your closure was given, and its failure. A `PatternFault` lacks this case. |

A map's `to_table` writes a line `label = value` for each key, in order of position. A value is
quoted as a [listed label](#quotes-in-labels) would be. A new builder that reads the text finishes
as the same map, if the values read back, in any domain whose labels are promised to differ.

## Domains
A domain is a type that meets the trait `Finite`. Its keys are fixed when the program is built,
though values may come from anywhere. These types are domains, and can be nested to any depth:

| Type | Its keys, in order |
|-|-|
| `type Day = mon \| tue`, or any variant whose cases hold nothing | The cases, as written |
| `Listed<L>` | The values in a list, as below |
| `Bool`, `Below<24>` | False and true; the numbers from 0 to 23 |
| `(A, B)` | Pairs, row by row. For three parts, write `(A, (B, C))` |
| `Either<A, B>` | Each `:left(a)`, and then each `:right(b)` |
| `K?` | `none`, and then each `some(key)` |

A key's place in that order is its position. `all_keys<K>()` lists the keys, and `key_count<K>()`,
`position_of(key)` and `key_at<K>(position)` relate them to positions. `key_from_label<K>(label)`
returns a label's key, or none. To make another plain type a domain, write its line for `Finite`.
Your program's proofs then have to show that it's one to one.

For keys that are texts or numbers, list them. A value from outside is checked once, as it becomes a
key, and a value that's listed twice stops the build.

```stet
import me/totalmap { KeyList, Listed, TotalMap }

type Regions {}

Regions is KeyList {
  Item = Text
  items = ["north", "south", "east"]
}

type Region = Listed<Regions>

fn main() {
  var visits = TotalMap<Region, Int>.filled(0)
  for name in ["south", "west", "south"] {
    if Region.of(name) is some(region) { visits.get(region) += 1 }
  }

  Console.print("{visits}")
}
```
It prints this:
```text
{north: 0, south: 2, east: 0}
```

## Calls
A builder can also be filled by code, and a finished map can be reshaped. demo/main.stet is a longer
example of both.

```stet
import me/totalmap { Builder, TotalMap, fix_first, fold_first, set_column }

type Day = weekday | weekend
type Class = adult | child

fn main() {
  var builder = Builder<(Day, Class), Int>.new()
  set_column(edit builder, :child, TotalMap.filled(0), "children go free")
  builder.set((:weekday, :adult), 400, "base rate")
  builder.set((:weekend, :adult), 700, "weekend rate")
  rates = builder.finish()

  Console.print("Weekdays: {fix_first(rates, :weekday)}")
  Console.print("Totals: {fold_first(rates, 0, (take sum, _, rate) => sum + rate)}")
  Console.print(fix_first(rates, :weekend).to_table(rate => "{rate}").trim())
}
```
It prints this:
```text
Weekdays: {adult: 400, child: 0}
Totals: {adult: 1100, child: 0}
adult = 700
child = 0
```

| `Builder<K, V>` | What the call does |
|-|-|
| `new()` | It makes a builder with no values. |
| `set(key, value, source)` | It assigns one key. A source is any text, such as `"rates.csv:12"`. |
| `set_slice(keys, value, source)` | It gives one value to a slice, which is any `KeySet`. Pass `missing()` to fill the gaps. |
| `set_row(edit builder, a, row, source)`, `set_column(…)` | They assign a row or a column from a map. |
| `read_table(text, name, text => …)` | It assigns each line of a table, or fails with `BadLines { name, lines }`. |
| `laid_over(lower)` | It makes a new builder, in which this one's values replace the lower one's. |
| `missing()`, `conflicts`, `assignment(key)` | They show how far the builder has got. |
| `finish()` | It returns the map, or fails with `Unfinished { missing, conflicts }`. It doesn't change the builder, so you can fill the gaps and try again. |

A `Conflict` has the key, and the value and source of both its first assignment and the later one.

| `TotalMap<K, V>` | What the call does |
|-|-|
| `filled(value)`, `filled_by(key => …)` | They make a map. |
| `get(key)` | It gives a key's value, which you can read or change in place. |
| `put(key, value)` | It replaces a key's value. |
| `values()`, `each(visit)`, `map(convert)` | They go through the map in order of position. |
| `fix_first(map, a)`, `fix_second(map, b)` | They take a row or a column of a map over pairs. |
| `swap_parts(map)` | It turns `(A, B)` keys into `(B, A)`. |
| `fold_first(map, start, combine)`, `fold_second(…)` | They fold that part away. |
| `to_table(value => …)` | It writes the map as a table. |

For any other reshaping, use `filled_by` with a closure that looks up the old map.

| `KeySet<K>` | What the call does |
|-|-|
| `empty()`, `full()`, `of(keys)`, `product(firsts, seconds)` | They make a set. |
| `matching(test)` | It makes a set by trying each key once, in order of position. |
| `from_pattern(pattern)` | It makes a set from a pattern, or fails with a `PatternFault`. |
| `has(key)`, `add(key)`, `remove(key)` | They test or change one key. |
| `keys()`, `count()`, `is_empty()`, `has_all(other)` | They read the set. |
| `complement()`, `union(other)`, `intersection(other)`, `difference(other)` | They make another set. |

Maps and sets have `==`, and can be printed. Any closure may fail, including the test of `matching`.
Its first failure ends the call, and is passed on. The exception is `read_table`, which lists that
line as bad and carries on.

## Limits
- **A table that's cut short may still be read.** If its last line loses its end, `= 200` can become
  20. If exceptions lose whole lines, those keys just get the general rates.
- **Every conflict is kept,** so clashing lines over a large domain take much memory. Over a million
  keys, each line such as `* = 1` that clashes everywhere takes about 100 MB.
- **One function can't pass on the failures of two kinds of builder.** If it finishes both a
  `Builder<Day, Int>` and a `Builder<Day, Text>`, it has to catch one's failure, or it won't build.
- **`key_from_label` goes through a plain variant's labels on every call.** So does `from_pattern`,
  and both do the same for a domain of your own once they come to it. A table only does that once,
  and a list or a `Below` never does. Otherwise a line's time depends on the keys that it names, and
  not on the size of the composed domain.

## Rarer rules
You can skip these unless your keys hold punctuation or blanks, or a line is refused and you can't
see why.

### Quotes in labels
Reports, conflicts, maps, sets and tables all name a key by its label, such as
`(mon, some("Portland, OR"))`. A listed value is in double quotes there if its printed text:
- is empty, or begins or ends with a space (U+0020);
- holds `*`, `=`, `#` or `..`, which mean something in a table; or
- holds a comma, a round bracket, a double quote, a backslash or a character that's unsafe to print.

Inside the quotes, the last three are written `\"`, `\\` and as bytes, such as `\x0a`, and they're
never escaped again. A listed key that's printed by itself, or as a map's value, gives its plain
value. When a listed value is read, it may have quotes that it doesn't need, but no other spelling.
So `"\x41"` doesn't name a listed `A`, and `"mon"` doesn't name a variant's case.

Two different keys never have the same label, in any domain composed from plain variants, `Bool`,
`Below`, and listed texts or whole numbers. But if your own `label`, or a listed type's own
printing, makes two keys look alike, the package doesn't tell them apart. The label that they share
is an unknown key.

### Patterns and lines with bad form
- Three dots in a row outside quotes give a pattern bad form, whatever else is wrong with it. Write
  `1. .. 5` if the first key is `1.`. Of a pattern's other faults, the first is reported.
- A word that doesn't fit where a pair, an alternative or an optional key belongs has bad form, even
  if it's misspelled too, as has any other misshapen pattern. So `(mon, adult, 3)` has bad form over
  `(Day, (Class, Hour))`, and so has `mon` over `Day?`.
- `(mno, adult, 3)` has an unknown key there, since that fault comes first. So has `(*, adult, 3)`
  over `((Day, Class), Hour)`, where the `*` stands for the whole inner pair.
- A line that doesn't begin with `#`, and has no `=` outside quotes, has bad form, whatever else is
  wrong with it.
- A value that holds `=` without quotes gives its line bad form. So `<= = x` is refused, and doesn't
  give the key `<` a value. But `<= x` has only one `=`, and is about `<`.
- A line with a CR that isn't part of a CRLF has bad form, whatever else is wrong with it, and even
  if it's a comment.
- A byte order mark is part of its line, since a listed key may begin with one. If your files may
  have one, read `text.trim_prefix("\u{feff}")`.

### Keys that begin with `#`
A line is no comment if it begins with a whole key's own label or listed text, followed by `=` or
`..` after any spaces and tabs. That text is then an unknown key, whatever else follows. So where
`#1` is a key, `#1 = x`, `#1..#2 = x` and even `#1..#2` have the unknown key `#1`. For a listed
text, write `"#1" = x`.
- `# 1 = x`, `#1 is closed` and a misspelled `#l = x` are still comments. So is `#1 = x` where `#1`
  is only a part of a key.
- Where `#` itself is a key, a comment such as `# ====` or `# ...` is refused too.

### Your own labels
The keys of your own domain are found by their labels, which never get quotes.
- A label that would need quotes if it were listed is refused, and is never read as another key. So
  if one of your keys is labeled `*` or `a..b`, that text is an unknown key there, and isn't a
  pattern. A range between other keys, or a wider `*`, includes such keys.
- A written table that has such a label is refused too. `to_table` writes the label's unsafe
  characters as bytes, so that it stays on one line.
- Each end of a range is held to that rule, at any depth. With the labels `"M"` and `"M "`, the
  patterns `"S..M "` and `"M .. L"` have the unknown key `"M "`. The one space before a line's `=`
  belongs to the table, as does the one after a pair's comma, so `S..M = 2` is about `"M"`.
- More blanks around such a label don't hide it. So where `"M"` has a twin `"M "` or `" M"`, don't
  pad `M` on that side. Even an indented line about `M` has the unknown key `" M"`.

### Domains with no keys
A domain may have no keys, like `Below<0>`, an empty list, or a pair with such a part. A program
that uses one builds as usual. Its new builder finishes as the empty map, and folding it away leaves
`start`. But a line of your own that says `key_count = 0` stops the build, since its `key_at` could
never be called. Use `Below<0>`, or make the count a type parameter.

## What's proved, and what's only tested
It's proved that maps, builders and layers keep each value with its key, and that `finish` reports
every gap, and every conflict that a builder has. That a table's text is read correctly is only
tested. This section has the details, which `stet prove` and `stet test --scripts` check.

### Keys and labels
- Keys and positions correspond one to one in `Bool` and in any `Listed`. They also do in pairs,
  alternatives and optional keys, whenever they do in the parts.
- Pairs, alternatives and optional keys are in the order given under [Domains](#domains).
- `all_keys`, `position_of` and `key_at` agree with a domain's positions.
- A list is refused as a domain exactly when a value is repeated. `of` finds a key exactly when the
  value is listed, and `item` gives that value back.
- Quoting a text for a label loses none of it, and leaves no doubt where it ends. That a listed
  key's label is made from its own value's text is only tested.
- No two keys have the same label in `Bool`, in a list whose values print differently, or in pairs,
  alternatives and optional keys made of such domains, to any depth.

Some domains are proved only by example. A few plain variants and `Below`s are proved one to one, up
to seven cases and five billion numbers. Labels are proved to differ for one plain variant, one
`Below`, one list of texts and one list of Ints. A lookup and `finish` are proved not to panic in
one domain that has every built-in kind of key.

### Maps, builders and sets
These hold for any domain that's one to one, whatever its size.
- `filled`, `filled_by`, `map` and `put` give each key the value that's meant for it. `put`, or a
  write through `get`, leaves the other keys alone. `values` has each value at its key's position.
- `each` visits every key once, in order, with its own value.
- Fixing a part or swapping the parts keeps each value with its key.
- A fold that succeeds has begun with `start`, and combined every key of the axis and its value,
  once each and in order.
- A builder finishes exactly when no key is missing and it has no conflict. Each key then has the
  first value that it was given, in the topmost layer that gave it one. Otherwise the builder
  reports exactly the missing keys, once each, and all its conflicts.
- An entry, a slice, a row or a column assigns its own keys and no others, and keeps all the earlier
  conflicts. It adds a conflict for just those keys that already have a different value, in order of
  position and with both sources.
- Laying one builder over another gives each key the upper one's value and source, or else the lower
  one's. A key is missing exactly when neither has a value for it. With three layers, that's the
  same whichever two are laid together first. The conflicts are just the lower one's and then the
  upper one's.
- Every key is in a set or its complement, and never both. The calls that make, change or list a
  set give exactly the right keys, and `is_empty` and `has_all` give the right answer. This doesn't
  cover `from_pattern`.
- `matching` succeeds only if its test does at every key. Otherwise it passes on the test's first
  failure.
- Two maps or two sets are equal exactly when no key tells them apart.
- No call panics, unless your closure or the domain's `Finite` code does. That code doesn't in
  pairs, alternatives, optional keys or `Listed`. This doesn't cover printing, reading labels and
  patterns, reading and writing tables, or running out of memory.

### Reading tables
- A reading that fails leaves the builder as it was. It lists at least one line, in rising order,
  and none twice.
- No reading changes a value or a source that a key already has, or forgets a conflict.
- Once a table's lines have been turned into sets of keys, every key in those sets gets a value,
  and no other missing key does.

It isn't proved that a table is read correctly. These are only tested:
- that no line is skipped, other than empty lines and comments;
- which lines are comments, which are bad, and which keys a label or a pattern names;
- that each key gets its own line's value and source, and that lines which disagree give a conflict;
- what `to_table` writes, and that it reads back.

### Where the proofs stop
- They're about closures that have no effects. The proof of `each`, and those that a call can't
  panic, use just one simple closure for each call.
- The values in them are Ints, and for the builder, floats too. Other types run the same code.
- They take the claims of Stet's own `bitset` and std as given.
- In `stet prove --list-claims`, "at a sample type" means for any domain. any_domain.stet asks for
  those proofs.

### What else isn't proved
These are only tested:
- that a map or a fold passes on its closure's first failure, and calls it no more after that;
- that `matching` tries each key just once, and stops at a failure;
- a set's `count`;
- the order of the keys in a plain variant, `Bool` or `Below`;
- the rest of printing: a report's totals and lines, how maps and sets show their labels, and
  exactly which texts are quoted and which characters are escaped.

A number that's given to `Below<n>(…)`, or to the trait's own `K.key_at`, is checked at run time to
be in range. For a number from outside, use `Below<n>.of` or `key_at<K>`, which return none if it
isn't.

The tests compare maps, sets, builders and layers with plain models on generated steps, and do the
same for every pattern of three nested domains. They try every short label of blanks and
punctuation, alone and in ranges, and every short line that looks like a comment. They run maps,
sets and builders on 70,001 keys.
test/large_tables.sh times reading a million lines, and laying a million keys over one another.
test/builds.sh tests that the build stops when a list repeats a value, or when a domain has more
keys than a `Size` can count. It also tries a plain variant of 300 cases. test/empty_domains.sh
builds and runs a separate program that makes each call on domains with no keys. test/readme.sh
runs the examples on this page, and compares what they print with what's shown.
