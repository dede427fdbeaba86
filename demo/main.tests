import system { FakeLog, FakeStdout }

test "the demo prints the same every time" {
  var stdout = FakeStdout.new()
  code = with Console = edit stdout, Log = FakeLog.new() { main() }
  expect code == 0
  expect stdout.out.utf8_lossy().lines() == [
    "training: 59200 deer, 20000 fox, 800 lynx",
    "validation: 7400 deer, 2500 fox, 100 lynx",
    "test: 7400 deer, 2500 fox, 100 lynx",
    "epoch 1 starts with [15260, 28053, 44863, 55168]",
    "epoch 2 starts with [95704, 49003, 37274, 40601]",
    "check by hand: [19871, 68116, 7613, 62375]",
  ]
}
