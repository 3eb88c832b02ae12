import system { FakeLog, FakeStdout }

test "the demo draws a map with numbers on it" {
  var stdout = FakeStdout.new()
  code = with Console = edit stdout, Log = FakeLog.new() { main() }
  svg = stdout.out.utf8_lossy()
  expect code == 0 and svg.starts_with("<svg") and svg.ends_with("</svg>\n")
  expect svg.contains(">500</text>") and svg.count("<text") > 80
  expect ["10", "7.5", "6.25"].all(size => svg.contains("font-size='{size}'"))
}

test "the demo's numbers are either level, or turned by 5 degrees or more" {
  var stdout = FakeStdout.new()
  _ = with Console = edit stdout, Log = FakeLog.new() { main() }
  svg = stdout.out.utf8_lossy()
  angles = svg.split_text("rotate(").filter_map(rest => rest.cut(')').0.to_float())
  expect angles.count(angle => angle == 0.0) > 5
  expect angles.all(angle => angle == 0.0 or angle.abs() >= 5.0)
}
