# Notes

## Open questions about the spec
None.

## What must always hold
1. Every key has its own position in the array, and every position has a key, however the domain
   was composed.
2. A lookup never misses. It finds the value that was given to that key, and never another key's.
3. A builder finishes exactly when every key has a value and no two sources disagree.
4. An incomplete builder reports every key that's missing, once, and no other.
5. Every conflict is reported, with both of its sources.
6. Every key is in a set or in its complement, and never in both.
7. Fixing a part of the key, swapping the parts or folding an axis never loses a value that it
   should use, or moves one to the wrong key.
8. A printed report's totals are exact, and every conflict and every missing key has one line of its
   own.
9. Two different keys never have the same label, in any domain composed from plain variants, `Bool`,
   `Below`, and listed texts or whole numbers.

## Other rules
- A domain's keys are fixed when the program is built. Values may come from anywhere.
- A slice is any set of keys, such as a row or a column.
- Giving a key the same value twice is no conflict. A single entry doesn't override a slice, though:
  if they differ, that's a conflict.
- Values are compared by `==`, so a NaN conflicts with any other assignment to its key, even a NaN.
- A source that gives one key two values conflicts with itself.
- A conflict can't be withdrawn. To try an assignment out, make it on a copy of the builder.
- A conflict at one key of a slice doesn't keep the slice's other keys from being set.
- `finish` leaves the builder as it was, so gaps can be filled after it fails.
- A printed report begins with both totals, in plain digits, as in `1 conflict, 1440 missing keys`.
  A key with two conflicts counts twice. The conflicts come next, in the order that they arose, and
  then the missing keys, in order of position. It names keys and sources, but not values.
- In a printed report or conflict, a character that's unsafe to print, in a source or in a user's
  own label, is written as its bytes, such as `\x0a`. Backslashes there are left as they are.
- A listed key's label is in double quotes if its value's printed text is empty, begins or ends with
  a space (U+0020), or holds a comma, a round bracket, a double quote, a backslash or a character
  that's unsafe to print. The last three are then written `\"`, `\\` and as bytes. Reports,
  conflicts, maps and sets all show that label, and don't escape it again.
- A listed key that's printed by itself, or as a map's value, gives its plain value.
- A domain may have no keys. Its builder finishes at once, and folding it away leaves `start`.
- A domain with more keys than a `Size` can count stops the build, if the program needs its count
  or a position in it.
- `KeySet.matching` tries each key once, in order of position. Its test's first failure ends the
  call, and is passed on.
