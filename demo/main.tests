import system { FakeStdout }

test "the demo counts visits, forgets last year's activity and marks this year's" {
  var stdout = FakeStdout.new()
  with Console = edit stdout { main() }
  expect stdout.out.utf8_lossy().lines() == [
    "100000 writes touched 100188 nodes",
    "1123 are still waiting in buffers",
    "/page/42 had 20 visits, found in 2 nodes",
    "2026-12-31: Cy posted",
    "2027-01-01: Bob signed up, Bob posted, backed up",
    "2027-01-02: Ann posted",
  ]
}
