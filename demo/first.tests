import system { FakeLog, FakeStdout }

const readme: Str = embed "../README.md"
const source: Str = embed "first.stet"

// README.md's first block in this language.
fn first_block(language: Str) -> Str {
  rest = readme.cut_text("```{language}\n").1 else panic("README.md has no such block")
  rest.cut_text("```").0
}

test "README.md's first example is this program, and prints just what it shows" {
  expect source.ends_with(first_block("stet").replace("circle/nearcopy", "nearcopy"))

  var stdout = FakeStdout.new()
  code = with Console = edit stdout, Log = FakeLog.new() { main() }
  expect code == 0 and stdout.out.utf8_lossy() == first_block("text")
}
