# Reviews

## 2027-01-07, at 5a8ba4b
One bug was found, in reading a table over a user's own labels.

### What was tried
All of it ran in a separate project that had added the package.
- The README's four examples, as written.
- Labels, patterns and tables, written and read back, in 19 domains. They had empty parts, nested
  optional keys, cases named `left` and `right`, and lists of characters, tuples, decimals, extreme
  Ints and texts that look like a table's punctuation.
- 20,000 random patterns built from known sets of keys, which all gave those sets, and a table of
  200,000 damaged lines, which was refused without a panic and assigned nothing.
- Layers with `none` as a value, with conflicts, and over themselves.
- A million keys, with 100 layers, 100 equal lines, a 40 MB line or a report of a million lines.
  Each took under a second. A list of 300,000 keys builds and runs in under three.

### Bug: an own label that holds `=` is read as another key when it's an end of a range
**Input.** A user's own domain of comparison signs, with texts as values:
```stet
import me/totalmap { Below, Builder, Finite }

const signs: List<Text> = ["<", "<=", ">=", ">"]

data Sign { index: Below<4> }

Sign is Finite {
  key_count = 4
  fn position(self) -> Size { @index.position() }
  fn key_at(position: Size) -> Sign { Sign { index: Below<4>(position) } }
  fn label(self) -> Text { signs[@position()] }
}

fn main() {
  var base = Builder<Sign, Text>.new(), exceptions = Builder<Sign, Text>.new()
  base.read_table("* = base", "base", text => text)
  exceptions.read_table("<=..> = x", "exceptions", text => text)
  Console.print("{exceptions.laid_over(base).finish()}")
}
```
**The right answer.** The line is refused and assigns nothing, as `<= = x` is, with
`unknown key: <=`. README.md says that an own label that would need quotes "is refused, and is never
read as another key". Rules 11 and 12 in NOTES.md rule the answer below out too.

**What it did.** The reading succeeded, and the result finished with no warning. The label `<=` was
read as the key `<`, which is outside the range, and the keys in the range got nothing. It happens
at either end:

| The line | The finished map |
|-|-|
| `<=..> = x` | `{<: ..> = x, <=: base, >=: base, >: base}` |
| `< .. <= = x` | `{<: = x, <=: base, >=: base, >: base}` |
| `<..>= = x` | `{<: = x, <=: = x, >=: = x, >: = x}` |

### For the owner to decide
These follow README.md and NOTES.md, but could hurt a user. Each was seen.
1. **An exception can be lost as a comment.** A skipped line would leave a missing key, but over a
   complete base the map just finishes with the general rate. Should these be refused?
   - `#1 = x`, where a key is `#1`. A listed key has to be written `"#1"`. For an own label, even
     the line that `to_table` writes is skipped.
   - A file whose lines end in CR alone, and that begins with a comment. All of it is skipped.
2. **A slip can end up in a text value.** With the four signs above as a `Listed` domain, `<= = x`
   (for `"<=" = x`) gives `<` the value `= x`. `mon = x # note` gives `x # note`, and a last line
   that ends in CR keeps it. Should a value that begins with `=` need quotes?
3. **`key_from_label` goes through all of a part's labels on every call.** Looking up each key of an
   own domain of 40,000 takes 26 s, where reading them as a table takes 13 ms. README.md warns of
   that, but plain variants are as slow, and it doesn't say so. A million lookups of a pair take
   10 s with variants of 250 cases, and 79 s with 1,000. With lists of 250 they take 0.3 s.
4. **A byte order mark is refused without showing why.** The report seems to read
   `unknown key: mon`, since the mark is printed as it is. Should it be written as bytes?
5. **A wrong `Finite` line gives wrong values until it's proved.** If `position` always returns 0,
   `stet run` gives every key the first one's value. `stet prove` does refuse it.

The two open questions in NOTES.md, about a layer's own conflicts, behave as described there.
