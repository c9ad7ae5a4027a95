import system { FakeLog, FakeStdout }

test "each story plays once, in the order of the route" {
  var stdout = FakeStdout.new()
  code = with Console = edit stdout, Log = FakeLog.new() { main() }
  expect code == 0

  printed = stdout.out.utf8_lossy()
  stories = printed.cut_text("\n\n").0.lines()
  expect stories.size == tour.stops.size
  for index, stop in tour.stops { expect stories[index].ends_with(stop.story) }
}
