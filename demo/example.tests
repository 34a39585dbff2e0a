import system { FakeStdout }

const readme: [u8] = embed "../README.md"
const source: [u8] = embed "example.stet"

test "README.md shows this example, and what it prints" {
  var stdout = FakeStdout.new()
  _ = with Console = edit stdout { main() }
  expect readme.contains(concat(["```text\n", stdout.out, "```\n"]))
  expect source.find_bytes("fn main") is some(at) and readme.contains(source[at..])
}
