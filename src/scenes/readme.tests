// The example in README.md.
import server/scenarios
import ./helpers { receive, send, with_samples }

const readme: [u8] = embed "../../README.md"

test "the README's example runs as it's shown" with scenarios {
  (introduction, rest) = readme.utf8_lossy().cut_text("```text\n")
  shown = (rest else panic("the README has no example")).cut_text("```").0
  expect introduction.contains("--exercises exercises.txt --turns 3\n")

  with_samples("--turns 3", () => {
    var session = receive("ann")
    for line in shown.lines() {
      typed = line.strip_prefix("> ") else continue
      session.add("{line}\n" + send("ann", "{typed}\n"))
    }

    [start, middle, end] = shown.split_text("...\n").list() else panic("it should have two gaps")
    expect session.starts_with(start) and session.contains(middle) and session.ends_with(end)
  })
}
