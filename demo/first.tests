import system { FakeStdout }

const readme: Str = embed "../README.md"
const source: Str = embed "first.stet"

test "README.md shows this demo as it is, and all that it prints" {
  expect readme.contains(source.replace("import accrete", "import games/accrete"))

  var stdout = FakeStdout.new()
  code = with Console = edit stdout { main() }
  expect code == 0 and readme.contains("```text\n{stdout.out.utf8_lossy()}```")
}
