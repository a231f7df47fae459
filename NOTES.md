# Notes

## What must always hold
1. Every key has its own position in the array, and every position has a key, however the domain
   was composed.
2. A lookup never misses. It finds the value that was given to that key, and never another key's.
3. A builder finishes exactly when every key has a value and no two sources disagree. An upper
   layer that replaces a lower one's value doesn't count as disagreeing with it.
4. An incomplete builder reports every key that's missing, once, and no other.
5. Every conflict is reported, with both of its sources.
6. Every key is in a set or in its complement, and never in both.
7. Fixing a part of the key, swapping the parts or folding an axis never loses a value that it
   should use, or moves one to the wrong key.
8. A printed report's totals are exact, and every conflict and every missing key has one line of its
   own.
9. Two different keys never have the same label, in any domain composed from plain variants, `Bool`,
   `Below`, and listed texts or whole numbers.
10. In those domains, a map that's written, and read into a new builder, finishes as the same map,
    if its values read back.
11. A line of a table assigns exactly the keys that its pattern names, and a text with a bad line
    assigns nothing.
12. A key's label, alone or as an end of a range, is never read as another key, and never skipped as
    a comment, even in a user's own domain.
13. Where builders are laid over one another, each key has the value and source from the topmost
    layer that gave it a value.
14. A key is missing there exactly when no layer gave it a value.

## Other rules
- A domain's keys are fixed when the program is built. Values may come from anywhere.
- A slice is any set of keys, such as a row or a column.
- Giving a key the same value twice is no conflict. A single entry doesn't override a slice, though:
  if they differ, that's a conflict.
- Values are compared by `==`, so a NaN conflicts with any other assignment to its key, even a NaN.
- A source that gives one key two values conflicts with itself.
- A conflict can't be withdrawn. To try an assignment out, make it on a copy of the builder.
- A conflict at one key of a slice doesn't keep the slice's other keys from being set.
- Only laying one builder over another overrides a value. That gives a new, ordinary builder, and
  leaves both as they were. The upper source wins even if the values are equal, and later
  assignments are compared with the value that won.
- That builder has the lower one's conflicts and then the upper one's, each with the sources that it
  had. An exception doesn't clear a lower layer's conflict, and one that's in two layers is listed
  for each.
- `finish` leaves the builder as it was, so gaps can be filled after it fails.
- A printed report begins with both totals, in plain digits, as in `1 conflict, 1440 missing keys`.
  A key with two conflicts counts twice. The conflicts come next, in the order that they arose but
  with a lower layer's first, and then the missing keys, in order of position. It names keys and
  sources, but not values.
- In a printed report or conflict, a character that's unsafe to print, in a source or in a user's
  own label, is written as its bytes, such as `\x0a`. Backslashes there are left as they are.
- A listed key's label is in double quotes if its value's printed text is empty, begins or ends with
  a space (U+0020), or holds `*`, `=`, `#`, `..`, a comma, a round bracket, a double quote, a
  backslash or a character that's unsafe to print. The last three are then written `\"`, `\\` and as
  bytes. Reports, conflicts, maps, sets and tables all show that label, and don't escape it again.
- A listed key that's printed by itself, or as a map's value, gives its plain value.
- A domain may have no keys, even if it's a list, and a program that uses it builds as usual. Its
  builder finishes at once, and folding it away leaves `start`.
- A domain with more keys than a `Size` can count stops the build, if the program needs its count
  or a position in it.
- `KeySet.matching` tries each key once, in order of position. Its test's first failure ends the
  call, and is passed on.
- A label is read as it prints, but for spaces and tabs around its parts and brackets, and needless
  quotes around a listed value. So `02`, `Mon`, `"mon"` for a variant and `"\x41"` for a listed `A`
  name no key.
- A label that two keys share is an unknown key, in a list as in a user's own domain. An own
  label that would need quotes if it were listed is refused. So where a user's own key is labelled
  `*` or `a..b`, that text is an unknown key, not a pattern.
- Each end of a range is held to that rule too, at any depth. Such a label is only refused where
  what follows could complete its part, so a label `a, b` spoils neither `(a, b)` nor `(a, b..c)`.
  More blanks on either side don't hide it, but the one space before a line's `=` or after a pair's
  comma belongs to the table. So where the labels are "M" and " M", an indented line about "M" is
  refused.
- In a pattern, `*` stands for any part, and `a..b` for the keys from a to b by position, in a part
  that isn't a pair, an alternative or an optional key. A backward range is refused.
- A word that names no key is an unknown key, but one that doesn't fit where a pair, an alternative
  or an optional key belongs has bad form, as does any other misshapen pattern. Three dots in a row
  outside quotes always give a pattern bad form. Otherwise, of several faults in a pattern, the
  first is reported.
- A table's line is `pattern = value`, and is a slice with the source `name:line`. Empty lines and
  comments are skipped. A line that doesn't begin with `#`, and has no `=` outside quotes, has bad
  form, whatever else is wrong with it. Otherwise a fault in the pattern wins over one in the value.
- A line that begins with `#` is a comment, unless it begins with a whole key's own label or listed
  text, followed by `=` or `..` after any blanks. That text is then an unknown key, whatever follows
  it, and even if the line has no `=`. Any blanks that it begins with must end the line's indent. Of
  several such texts, the longest is named, though one that ends in the space before `=` comes last.
- Only LF and CRLF end a line. A line with any other CR has bad form, whatever else is wrong with
  it, even if it's a comment.
- Only spaces and tabs are ignored. A byte order mark is part of its line.
- A value that holds `=` must be quoted. Otherwise its line has bad form.
- A quoted value may spell any character as bytes, with hex digits in either case. An escape other
  than `\"`, `\\` and `\xNN` has bad form.
- The caller's way to read a value is called once for each line that has no other fault, in order,
  even after a bad line.
- A failed reading lists every bad line once, in order. It prints as a total and one line for each,
  with unsafe characters written as bytes. It keeps the caller's failure, but doesn't print it.
- A written table has a line `label = value` for each key, in order of position, with the value
  quoted as a listed label would be. Unsafe characters in a user's own label are written as bytes.
- A line's time depends on the keys that it names, not on the composed domain's size.
