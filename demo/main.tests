import system { FakeStdout }

test "the battle costs the least valuable details, and the meadow gets them all back" {
  var stdout = FakeStdout.new()
  _ = with Console = edit stdout { main() }
  printed = stdout.out.utf8_lossy()
  expect printed.lines().filter(line => line.contains("late")).join("\n") == """
      0 of 300 late, ending with resolution full, shadows soft, reflections on, particles many
      103 of 3600 late, ending with resolution full, shadows hard, reflections off, particles many
      1 of 1 late, ending with resolution half, shadows off, reflections off, particles few
      0 of 600 late, ending with resolution full, shadows soft, reflections on, particles many
    """
}
