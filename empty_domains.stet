// Letting a user's program build with a domain that has no keys.
//
// Such a domain has no positions, so no call reaches the code that uses one. But a build can't see
// that, and it refuses any guard or `where` that could never hold. So there are two rules, which
// test/empty_domains.sh checks.
//
// - Pass a position through `known_position` before it's an index or goes to `K.key_at`. There's no
//   need where the domain's count already bounds it: in a loop over the domain, after a test, or
//   under a `require`, as in another `key_at`. The build can see that those are never entered.
// - A key type's `where` has to allow an empty domain, as that of `Listed` does. It then takes a
//   claim to tell the prover that no such key exists. The claim alone would do for the build, but
//   only a `where` spares each lookup a guard.

part of totalmap

// Returns the position as it is. The domain's count is a constant, so the test is left out of the
// program unless that's 0.
inline fn known_position(position: Size, count: Size) -> Size {
  // The first half tells the build that the caller goes no further. The second half tells the
  // prover that a position which is in range never panics, whatever the count is.
  if count == 0 and position >= count { panic("an empty domain has no positions") }
  position
}
