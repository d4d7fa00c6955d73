import system { FakeLog, FakeStdout }

test "the mill makes up for weak corn, until the soy runs short" {
  var stdout = FakeStdout.new()
  code = with Console = edit stdout, Log = FakeLog.new() { main() }
  expect code == 0
  expect stdout.out.utf8_lossy().lines() == [
    "Before mixing:",
    "  Add 962 kg of corn, 438 kg of soy, 600 kg of bran, for 479.50.",
    "  That should give protein 18.81 ± 0.47, fat 3.32 ± 0.14.",
    "The lab's results show:",
    "  corn: protein 7.05 ± 0.26, fat 3.62 ± 0.07",
    "  soy: protein 45.43 ± 0.96, fat 1.51 ± 0.19",
    "  bran: protein 15.50 ± 0.50, fat 4.20 ± 0.30",
    "For the other 850 kg:",
    "  Add 341 kg of corn, 309 kg of soy, 200 kg of bran, for 237.25.",
    "  That should give protein 18.40 ± 0.19, fat 3.31 ± 0.10.",
    "With only 200 kg of soy in the bin:",
    "  Add 450 kg of corn, 200 kg of soy, 200 kg of bran, for 210.00.",
    "  That should give protein 16.30 ± 0.17, fat 3.42 ± 0.10.",
    "  OUT OF RANGE: protein",
  ]
}
