import system { FakeLog, FakeStdout }

const expected = """
  Jobs by province and sector
    unspecified, Retail: 2
    North, Farming: 150
    North, Retail: 23
    South, unspecified: 5
    South, Farming: 200
    Capital, Retail: 40
  Jobs in the whole country: 420
    North: 173
      Highfell: 150
      Lakeside: 8
      unspecified: 15
    South: 205
      Delta: 205
      Dunes: 0
      unspecified: 0
    Capital: 40
    unspecified: 2
  """

test "the demo's tables are those worked out by hand" {
  var stdout = FakeStdout.new()
  code = with Console = edit stdout, Log = FakeLog.new() { main() }
  expect code == 0
  expect stdout.out.utf8_lossy() == "{expected}\n"
}
