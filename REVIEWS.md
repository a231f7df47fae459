# Reviews

## 2027-01-07, at 5a8ba4b
One bug was found, in reading a table over a user's own labels.

### What was tried
All of it ran in a separate project that had added the package.
- The README's four examples, as written.
- Labels, patterns and tables, written and read back, in 19 domains. They had empty parts, nested
  optional keys, cases named `left` and `right`, and lists of characters, tuples, decimals, extreme
  Ints and texts that look like a table's punctuation.
- 20,000 random patterns built from known sets of keys, which all gave those sets, and a table of
  200,000 damaged lines, which was refused without a panic and assigned nothing.
- Layers with `none` as a value, with conflicts, and over themselves.
- A million keys, with 100 layers, 100 equal lines, a 40 MB line or a report of a million lines.
  Each took under a second. A list of 300,000 keys builds and runs in under three.

### Bug: an own label that holds `=` is read as another key when it's an end of a range
**Input.** A user's own domain of comparison signs, with texts as values:
```stet
import me/totalmap { Below, Builder, Finite }

const signs: List<Text> = ["<", "<=", ">=", ">"]

data Sign { index: Below<4> }

Sign is Finite {
  key_count = 4
  fn position(self) -> Size { @index.position() }
  fn key_at(position: Size) -> Sign { Sign { index: Below<4>(position) } }
  fn label(self) -> Text { signs[@position()] }
}

fn main() {
  var base = Builder<Sign, Text>.new(), exceptions = Builder<Sign, Text>.new()
  base.read_table("* = base", "base", text => text)
  exceptions.read_table("<=..> = x", "exceptions", text => text)
  Console.print("{exceptions.laid_over(base).finish()}")
}
```
**The right answer.** The line is refused and assigns nothing, as `<= = x` is, with
`unknown key: <=`. README.md says that an own label that would need quotes "is refused, and is never
read as another key". Rules 11 and 12 in NOTES.md rule the answer below out too.

**What it did.** The reading succeeded, and the result finished with no warning. The label `<=` was
read as the key `<`, which is outside the range, and the keys in the range got nothing. It happens
at either end:

| The line | The finished map |
|-|-|
| `<=..> = x` | `{<: ..> = x, <=: base, >=: base, >: base}` |
| `< .. <= = x` | `{<: = x, <=: base, >=: base, >: base}` |
| `<..>= = x` | `{<: = x, <=: = x, >=: = x, >: = x}` |

### For the owner to decide
These follow README.md and NOTES.md, but could hurt a user. Each was seen.
1. **An exception can be lost as a comment.** A skipped line would leave a missing key, but over a
   complete base the map just finishes with the general rate. Should these be refused?
   - `#1 = x`, where a key is `#1`. A listed key has to be written `"#1"`. For an own label, even
     the line that `to_table` writes is skipped.
   - A file whose lines end in CR alone, and that begins with a comment. All of it is skipped.
2. **A slip can end up in a text value.** With the four signs above as a `Listed` domain, `<= = x`
   (for `"<=" = x`) gives `<` the value `= x`. `mon = x # note` gives `x # note`, and a last line
   that ends in CR keeps it. Should a value that begins with `=` need quotes?
3. **`key_from_label` goes through all of a part's labels on every call.** Looking up each key of an
   own domain of 40,000 takes 26 s, where reading them as a table takes 13 ms. README.md warns of
   that, but plain variants are as slow, and it doesn't say so. A million lookups of a pair take
   10 s with variants of 250 cases, and 79 s with 1,000. With lists of 250 they take 0.3 s.
4. **A byte order mark is refused without showing why.** The report seems to read
   `unknown key: mon`, since the mark is printed as it is. Should it be written as bytes?
5. **A wrong `Finite` line gives wrong values until it's proved.** If `position` always returns 0,
   `stet run` gives every key the first one's value. `stet prove` does refuse it.

The two open questions in NOTES.md, about a layer's own conflicts, behave as described there.

## 2027-01-07, at 250ad59
A second review of the same code, looking where the first didn't. One small bug was found. It's
close to the one above, which isn't fixed yet.

### What was tried
All of it ran in a separate project that had added the package, or in a scratch copy.
- The package's 122 tests, built as JavaScript and as Wasm, and a user's test, proof and release.
- Variants with their own `label`, `position`, printing or `Finite` line, variants of 4,000 cases,
  domains nested 25 deep, and lists of durations, cases, lists and 128-bit numbers.
- All 1,111 own labels of up to three characters, from `a`, blanks and a table's punctuation: alone,
  optional, in either part of a pair, and at either end of a range.
- Tables as the values of a table, the same table twice, and a table cut short at every byte.
- A map read in a constant, one base shared by several cores, sets as values, and a builder given
  its own conflict's value and source.
- Times for folds that collect 500,000 values, a million slices of one key, and 100 KB labels.

### Bug: an own label that ends in a blank is read as another key when it's an end of a range
**Input.** An own domain in which one label is another with a space after it:
```stet
import me/totalmap { Below, Finite, KeySet }

const sizes: List<Text> = ["S", "M", "L", "M "]

data Fit { index: Below<4> }

Fit is Finite {
  key_count = 4
  fn position(self) -> Size { @index.position() }
  fn key_at(position: Size) -> Fit { Fit { index: Below<4>(position) } }
  fn label(self) -> Text { sizes[@position()] }
}

fn main() { Console.print("{KeySet<Fit>.from_pattern("S..M ")}") }
```
**The right answer.** The pattern is refused as an unknown key, as `"M "` by itself is. README.md
says that an own label that would need quotes "is refused, and is never read as another key", and so
does rule 12 in NOTES.md.

**What it did.** It read the last key's label as the key `M`, with no warning. A tab does the same.
No `=` is involved, and it happens outside tables too, so a fix for the bug above could miss it.

| The pattern | The set |
|-|-|
| `"S..M "` | `{S, M}`, though the range from `S` to that key has all four |
| `"M ..M "` | `{M}` |
| `"M ..L"` | `{M, L}`, though that range runs backward |

The line `S..M  = 2`, laid over `* = 1`, finishes as `{S: 2, M: 2, L: 1, M : 1}`.

### For the owner to decide
Each was seen, and could hurt or puzzle a user. The numbers go on from the first review's.

6. **A table that's cut short can give a wrong rate.** If `(sun, child) = 200` is the last line and
   loses its end, it gives 20 or 2, and the map finishes. Exceptions that are cut between lines, or
   to nothing, just leave the general rates. Should README.md warn of that, or a last line have to
   end in LF, as those of `to_table` do?
7. **A range of listed numbers goes by position, and not by size.** With the list
   `[5, 10, 100, 20, 50]`, `10..50` includes 100. README.md does say "by position", but whoever
   writes the table may never see the list. Should such a range be refused?
8. **Conflicts take memory without a limit.** Eleven lines from `* = 0` to `* = 10`, over a million
   keys, give ten million conflicts and take 1.1 GB. So each further line of about 7 bytes costs
   about 100 MB, which matters if tables come from outside. Rule 5 asks for every conflict.
9. **One function can't pass on the failures of two kinds of builder.** A `main` that finishes a
   `Builder<Day, Int>` and a `Builder<Day, Text>`, each as in the README's first example, stops the
   build with `type-shape`. One has to be caught. Nor can a constant hold a builder, such as a base
   for exceptions, though it can hold a map or a set. README.md mentions neither.
10. **A lone `some` has bad form** where an optional key belongs. NOTES.md says that a lone word
    that names no key is an unknown key. It's refused either way.
