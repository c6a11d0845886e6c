import system { FakeStdout }

test "every camera ends up locked, and the live one gets there with no lines moved" {
  var stdout = FakeStdout.new()
  with Console = edit stdout { main() }

  printed = stdout.out.utf8_lossy()
  lines = printed.lines()
  for name in ["presenter", "close-up", "garden"] {
    expect lines.last_where(line => line.contains(" {name} ")) is some(last)
      and last.contains(" locked ")
  }

  (one_input, _) = printed.cut_text("A backup is connected")
  live = one_input.lines().filter(line => line.contains("ON AIR"))
  expect live.size == 5 and live.all(line => line.ends_with(" 0 lines moved"))
}

test "the backup takes over and hands back, and every camera stays locked" {
  var stdout = FakeStdout.new()
  with Console = edit stdout { main() }

  printed = stdout.out.utf8_lossy()
  (_, two_inputs) = printed.cut_text("A backup is connected")
  lines = (two_inputs else panic("no such scene")).lines().filter(line => line.contains(" frame "))
  expect lines.size == 12
  for i, line in lines {
    expect line.contains("backup {["measuring", "ready", "in_use", "ready"][i / 3]} ")
    expect line.contains(" locked ") and line.ends_with(" 0 lines moved")
  }
}
