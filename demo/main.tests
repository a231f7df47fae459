import system { FakeLog, FakeStdout }

test "the draft is refused, and the finished list is printed" {
  var stdout = FakeStdout.new()
  code = with Console = edit stdout, Log = FakeLog.new() { main() }
  expect code == 0
  expect stdout.out.utf8_lossy() == """
    The draft is refused:
    1 conflict, 1 missing key
    (sun, staff) has different values from staff perk and from Sunday rate
    (sat, child) has no value

    An adult on Saturday: 700
    Everyone on Sunday: \{adult: 500, child: 500, staff: 0}
    A whole week: \{adult: 3200, child: 3000, staff: 0}
    Free on Monday: \{staff}, and paying: \{adult, child}

    """
}
