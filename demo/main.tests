import system { FakeStdout }

test "every camera ends up locked, and the live one gets there with no lines moved" {
  var stdout = FakeStdout.new()
  with Console = edit stdout { main() }

  printed = stdout.out.utf8_lossy()
  lines = printed.lines()
  for name in ["presenter", "close-up", "garden"] {
    expect lines.last_where(line => line.contains(" {name} ")) is some(last)
      and last.contains(" locked ")
  }

  live = lines.filter(line => line.contains("ON AIR"))
  expect live.size == 5 and live.all(line => line.ends_with(" 0 lines moved"))
}
