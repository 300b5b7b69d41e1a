import system { FakeLog, FakeStdout }

test "a day that was provisional is revised by the next bill, and a published day isn't" {
  var stdout = FakeStdout.new()
  code = with Console = edit stdout, Log = FakeLog.new() { main() }
  lines = stdout.out.utf8_lossy().lines().map(line => "{line.trim()}")
  expect code == 0 and lines[0] == "After two bills: proportional adjustment"
  expect lines.filter(line => line.starts_with("2027-01-09"))
    == ["2027-01-09   82 kWh  benchmarked", "2027-01-09   82 kWh  frozen"]
  expect lines.filter(line => line.starts_with("2027-01-11"))
    == ["2027-01-11   51 kWh  provisional", "2027-01-11   52 kWh  benchmarked"]
}
