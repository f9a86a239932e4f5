import system { FakeLog, FakeStdout }

test "the gateway forwards only the good frames, and the bench tool sees them all" {
  var stdout = FakeStdout.new()
  code = with Console = edit stdout, Log = FakeLog.new() { main() }
  expect code == 0
  expect stdout.out.utf8_lossy().lines() == [
    "Gateway:",
    "  forward temp=21",
    "  forward temp=23",
    "  at the end, bits 411..438: cut short, dropped",
    "  4 spoiled, 0 skipped",
    "Bench tool:",
    "  bits 13..85: closed by a flag, check passed [74656d703d3231]",
    "  bits 101..173: closed by a flag, DAMAGED [74656d703d32338324]",
    "  bits 189..260: 7 stray bits, DAMAGED [74656d701e199941]",
    "  bits 276..308: aborted, DAMAGED [74656d70]",
    "  bits 323..395: closed by a flag, check passed [74656d703d3233]",
    "  bits 411..438: cut short, DAMAGED [74656d]",
  ]
}

test "the gateway doesn't forward a payload that's over its limit" {
  var stdout = FakeStdout.new()
  with Console = edit stdout {
    run_gateway([deframer.encode("a".repeat(17)), deframer.encode("b".repeat(16))])
  }

  expect stdout.out.utf8_lossy().lines() == ["  forward {"b".repeat(16)}", "  1 spoiled, 0 skipped"]
}
