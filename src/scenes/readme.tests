// README.md's example, from the first start to the letter.
import server/scenarios
import ./console { letter_in, send, with_server }

with scenarios

const readme: [u8] = embed "../../README.md"

fn is_shown(block: Str) -> Bool { readme.contains("{block}\n```") }

test "the example runs as README.md shows it" {
  with_server(() => {
    lines = [
      "FIND anna.krueger@example.org",
      "OPEN C-1",
      "VERIFY REQ-1 postident passed",
      "INSPECT REQ-1",
    ]
    for line in lines {
      expect send("a", line).lines().last() is some(last) and last.starts_with("OK")
    }

    expect is_shown("{lines.join("\n")}\nPLAN REQ-1") and is_shown(send("a", "PLAN REQ-1"))
    confirmation = "CONFIRM REQ-1 523ed2b89299"
    expect is_shown("```\n{confirmation}")
    expect is_shown("```\n{letter_in(send("a", confirmation))}")
  })
}
