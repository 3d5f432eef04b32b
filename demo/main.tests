import system { FakeLog, FakeStdout }

const expected = """
  Loop
    record: age = 18, ticket = "child"
    comes back after firing "adults", "minors"

  Conflict between "country from region", "dollars mean US"
    record: country = blank, region = "other 1", currency = "USD"
    firing "country from region" ends with country = "other 1"
      to choose this, put "country from region" over "dollars mean US"
    firing "dollars mean US" ends with country = "US"
      to choose this, put "dollars mean US" over "country from region"

  Feeding rules that are faulty or not fully explored: "impossible age"
  In a fault or fed by one: "country from region", "dollars mean US", "minors", "adults"

  After mending them:
  Independent of order: "country from region", "dollars mean US", "impossible age", "minors", "adults"

  """

test "the demo finds a loop and a conflict, and mends both" {
  var stdout = FakeStdout.new()
  code = with Console = edit stdout, Log = FakeLog.new() { main() }
  expect code == 0
  expect stdout.out.utf8_lossy() == expected
}
