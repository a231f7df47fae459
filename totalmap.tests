// Tests that need the package's private names. The rest are in tests/, and see what a user does.

test "a list with a repeated key is refused" {
  expect positions_of([5, 10, 5]) fails Refused {
    message: "The key 5 is listed twice, at positions 0 and 2.",
    ..,
  }
}

test label_for {
  ""              => `""`
  " "             => `" "`
  " x"            => `" x"`
  "x "            => `"x "`
  "a,b"           => `"a,b"`
  "(é"            => `"(é"`
  "a)"            => `"a)"`
  `a"b`           => `"a\"b"`
  `a\`            => `"a\\"`
  "a\tb"          => `"a\x09b"`
  "\u{7f}"        => `"\x7f"`
  "\u{85}"        => `"\xc2\x85"`
  "\u{202e}"      => `"\xe2\x80\xae"`
  "a  b"          => "a  b"
  "\u{a0}"        => "\u{a0}"
  `{a}: [b]; 'c'` => `{a}: [b]; 'c'`
}
