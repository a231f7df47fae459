// Tests that need the package's private names. The rest are in tests/, and see what a user does.

test "a list with a repeated key is refused" {
  expect positions_of([5, 10, 5]) fails Refused {
    message: "The key 5 is listed twice, at positions 0 and 2.",
    ..,
  }
}
