# Notes

## What must always hold
1. Every key has its own position in the array, and every position has a key, however the domain
   was composed.
2. A lookup never misses, and never finds another key's value. Where builders are laid over one
   another, a key has the value and source from the topmost layer that gave it a value.
3. A builder finishes exactly when every key has a value and no two sources disagree. An upper
   layer that replaces a lower one's value doesn't count as disagreeing with it.
4. A builder that can't finish reports exactly the keys that no layer gave a value, once each, and
   every conflict, with both of its sources. In print, the totals are exact, and each of those has
   one line of its own.
5. Every key is in a set or in its complement, and never in both.
6. Fixing a part of the key, swapping the parts or folding an axis never loses a value that it
   should use, or moves one to the wrong key.
7. In any domain composed from plain variants, `Bool`, `Below`, and listed texts or whole numbers,
   two different keys never have the same label. A map that's written there, and read into a new
   builder, finishes as the same map, if its values read back.
8. A line of a table assigns exactly the keys that its pattern names, and a text with a bad line
   assigns nothing.
9. A key's label, alone or as an end of a range, is never read as another key, and never skipped as
   a comment, even in a user's own domain.

## Other rules
These are the ones that neither SPEC.md nor README.md gives.

- A domain with more keys than a `Size` can count stops the build, if the program needs its count
  or a position in it.
- Values are compared by `==`, so a NaN conflicts with any other assignment to its key, even a NaN.
- A source that gives one key two values conflicts with itself.
- A conflict can't be withdrawn. To try an assignment out, make it on a copy of the builder.
- A conflict at one key of a slice doesn't keep the slice's other keys from being set.
- A builder's printed report begins with both totals, in plain digits, as in
  `1 conflict, 1440 missing keys`. A key with two conflicts counts twice. Each layer's conflicts are
  in the order that they arose, and then come the missing keys, in order of position.
- A printed report or conflict names keys and sources, but not values. A failed reading doesn't
  print the caller's failure.
- Wherever a failure or a conflict is printed, a character that's unsafe to print is written as its
  bytes, such as `\x0a`. Backslashes in a source, a line or a user's own label aren't escaped.
- A quoted value may spell any character as bytes, with hex digits in either case.
- The caller's way to read a value is called once for each line that has no other fault, in order.
- An own label that would need quotes is only refused where what follows could complete its part. So
  a label `a, b` spoils neither `(a, b)` nor `(a, b..c)`.
- If a key has blanks before its `#`, a line is only about it if they end the line's indent. Where a
  line that looks like a comment could be about several keys, the longest is named, though one that
  ends in the space before `=` comes last.
