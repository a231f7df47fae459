# Notes

## Open questions about the spec
- **Can a domain be listed while the program runs?** Taken as no. A domain is a type, and its keys
  are fixed when the program is built, since that's what lets a lookup never miss. Values may come
  from anywhere.
- **What is a "whole slice"?** Taken as a slice of the table, such as a row, a column or any other
  set of keys, and not as an array of values in position order.
- **Is giving a key the same value twice a conflict?** Taken as no, so that a row and a column may
  cross where they agree. A single entry doesn't override a slice, though: if they differ, that's a
  conflict.
- **Should a listed text be quoted when it's printed?** Taken as no, so that reports read plainly.
  But then `("a, b", "c")` and `("a", "b, c")` print alike, and an empty text prints as nothing. A
  report's `missing` and `conflicts` still have the exact keys.
- **Should a printed report begin with its totals, or its conflicts?** Taken as no. But Stet's log
  cuts a text off at 1,000 bytes, so there a few dozen gaps hide every conflict.

## What must always hold
1. Every key has its own position in the array, and every position has a key, however the domain
   was composed.
2. A lookup never misses. It finds the value that was given to that key, and never another key's.
3. A builder finishes exactly when every key has a value and no two sources disagree.
4. An incomplete builder reports every key that's missing, once, and no other.
5. Every conflict is reported, with both of its sources.
6. Every key is in a set or in its complement, and never in both.
7. Fixing a part of the key, swapping the parts or folding an axis never loses a value that it
   should use, or moves one to the wrong key.

## Other rules
- Values are compared by `==`, so a NaN conflicts with any other assignment to its key, even a NaN.
- A source that gives one key two values conflicts with itself.
- A conflict can't be withdrawn. To try an assignment out, make it on a copy of the builder.
- A conflict at one key of a slice doesn't keep the slice's other keys from being set.
- `finish` leaves the builder as it was, so gaps can be filled after it fails.
- A printed report has a line for every missing key and then for every conflict, however many there
  are. It names keys and sources, but not values. A line break in one of those, or another character
  that's unsafe to print, is written as its bytes, such as `\x0a`. Backslashes are left as they are.
- A domain may have no keys. Its builder finishes at once, and folding it away leaves `start`.
- A domain with more keys than a `Size` can count stops the build, if the program needs its count
  or a position in it.
- The closure of `KeySet.matching` can't fail, unlike those of a map or a fold.
