import system { FakeEnv, FakeLog, FakeStdout }

test "it prints the repertoire of a short song" {
  var stdout = FakeStdout.new()
  args: List<Text> = ["--syllables", "300", "--kinds", "2", "--clusters", "2"]
  code = with Console = edit stdout, Log = FakeLog.new(), Env = FakeEnv { arguments: args } {
    main()
  }

  expect code == 0
  expect stdout.out.utf8_lossy().lines() == [
    "      label  syllables   duration      pitch      sweep  noisiness",
    "          0        146      48.73     105.28     193.48     137.78",
    "          1        154     129.70     137.73     109.69     156.41",
    "settled after 1 round",
    "49.3% of the distances were skipped",
    "labels' SHA-256: fe95230760a347a5b8d09becfb8ffd4fc3d378dd78bbad3697f06abf7b4d3ddd",
  ]
}
