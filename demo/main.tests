import system { FakeEnv, FakeLog, FakeStdout }

// Returns the exit code and what was printed.
fn run(take arguments: List<Text>) -> (Int, Text) {
  var stdout = FakeStdout.new()
  code = with Console = edit stdout, Log = FakeLog.new(), Env = FakeEnv { arguments } { main() }
  (code, stdout.out.utf8_lossy())
}

// Games keep a seed in place of the system that it grows, so a change to this output changes their
// worlds.
test "seed 7 grows the system that it always has" {
  expected = """
    Seed      AU   Earths   Years  Kind       Climate    Collisions  Moons  Ring
      14   0.499    2.406    0.35  rocky      hot                 0      0    no
       5   0.709    2.114    0.60  rocky      hot                 0      0    no
       4   1.084    1.743    1.13  rocky      temperate           0      0    no
      50   1.400    0.853    1.66  rocky      temperate           0      0    no
       2   2.262    4.578    3.40  rocky      cold                0      0    no
      41   3.056    2.529    5.34  icy        cold                0      0    no
       0  10.410  386.366   33.59  gas giant  cold                1      7   yes
       3  34.578   89.878  203.33  gas giant  cold                1      8    no

    A belt from 0.872 to 0.894 AU holds 0.118 Earths.
    A belt from 3.711 to 4.650 AU holds 2.898 Earths.

    How the planet at 10.410 AU was built:
      seed 0 (172.169 Earths at 10.023 AU) absorbed seed 8 (8.106 Earths at 18.629 AU)

    The moons of the planet at 34.578 AU:
          AU    Earths     Days  From
    0.003482  0.000118     4.57  the planet
    0.006964  0.000237    12.92  the planet
    0.013929  0.000475    36.55  the planet
    0.027858  0.000951   103.37  the planet
    0.055716  0.001903   292.36  the planet
    0.111432  0.003807   826.92  the planet
    0.222865  0.007615  2338.91  the planet
    0.445730  0.228155  6615.44  seed 1
    """

  expect run(["7"]) == (0, expected + "\n")
}

test "if no planet has a moon, none are listed" {
  // This star is so light that its one planet's hold is inside the Roche limit.
  (code, output) = run(["1", "0.00001", "0"])
  expect code == 0 and output.contains("  0    no\n") and not output.contains("The moons")
}

test "bad arguments print nothing" {
  expect run(["seven"]) == (2, "")
  expect run(["7", "1.0"]) == (2, "")
  expect run(["7", "0", "1"]) == (1, "")
}
