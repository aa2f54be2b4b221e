import system { FakeLog, FakeStdout }

test "the demo flags the copies, and not the reader who quotes them" {
  var stdout = FakeStdout.new()
  code = with Console = edit stdout, Log = FakeLog.new() { main() }
  expect code == 0
  expect stdout.out.utf8_lossy() == """
    Comment 5 starts a flood of 3.
    Comment 8 brings it to 4.
    Comment 9 brings it to 5.

    For review: comments [0, 2, 5, 8, 9], which are like comment 2:
    {pasted}

    Half an hour later, there are 0 floods.

    """
}
