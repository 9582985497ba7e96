// What README.md shows a newcomer.
import server/scenarios
import /src/main { run_tool }
import ./tool { printout_of }

with scenarios

const readme: [u8] = embed "../../README.md"

const example =
  "--lines 2 --shifts 1 --random-crashes 0 --random-cuts 0 --cut 2:7h30m-9h --timeline"

test "the README's example runs as shown" {
  session = "$ tmp/main {example}\n{run_tool(example).stdout}"
  indented = session.lines().map(line => if line.is_empty() { "" } else { "    {line}" })
  expect readme.contains("\n\n{indented.join("\n")}\n\n")
}

test "printed times drop their milliseconds, so the example's shift still waits at 9h" {
  expect printout_of("{example} --as-of 9h").headings()[0].ends_with("waiting for line 2")
  expect printout_of("{example} --as-of 9h1s").headings()[0].ends_with("final at 09:00:00")
}
