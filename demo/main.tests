import system { FakeLog, FakeStdout }

test "the demo passes the shop's plan, and catches the copied salt and the weak mixer" {
  var stdout = FakeStdout.new()
  code = with Console = edit stdout, Log = FakeLog.new() { main() }
  expect code == 0

  printed = stdout.out.utf8_lossy()
  expect printed.count("visitor 3: button=blue, banner=photo") == 2
  expect printed.contains("At 80%: layer checkout is filled past 100%")
  expect printed.contains("The audit: fair")
  expect printed.contains("With a copied salt: flawed")
    and printed.contains("multiplies once: flawed")
  expect printed.contains("share a salt: button, banner\n- button and banner are linked")
}
