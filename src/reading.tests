// Reads records, plans and letters back from their text, as an officer and a customer would.

// Returns a line such as "O-1 recipient: blank" for each field, without any legal basis.
pub fn decisions_in(plan_lines: [Text]) -> List<Text> {
  var decisions = List<Text>(), id = ""
  for line in plan_lines {
    if not line.starts_with("  ") {
      id = line.cut(' ').0
      continue
    }

    (action, names) = line.trim().cut_text(": ")
    short = action.cut_text(" (").0.cut_text(" while").0
    for name in (names else "").split_text(", ") { decisions.push("{id} {name}: {short}") }
  }

  decisions
}

// Returns each text that INSPECT shows.
pub fn texts_in(lines: [Text]) -> List<Text> {
  lines.filter_map(line => Text(try line.split('"').get(1)))
}

// Returns a line such as "O-4 litigation" for each record that INSPECT or PLAN calls held.
pub fn held_in(lines: [Text]) -> List<Text> {
  lines.filter_map(line => {
    ground = try line.cut_text(", held for ").1
    "{line.cut(' ').0} {ground}"
  })
}

// A paragraph of a letter, on one line, and the items that are listed under it.
pub data Section { heading: Text, items: List<Text> }

pub fn sections_in(letter: Str) -> List<Section> {
  letter.split_text("\n\n").map(paragraph => {
    lines = paragraph.lines()
    Section {
      heading: lines.filter(line => not line.starts_with("  - ")).join(" "),
      items: lines.filter_map(line => Text(try line.strip_prefix("  - "))),
    }
  })
}

// One thing that a letter says, such as "order: items", and the paragraph that it's under.
pub data Statement { heading: Text, item: Text }

// A line that counts records gives a statement for each of them.
pub fn statements_in(letter_lines: [Text]) -> List<Statement> {
  sections_in(letter_lines.join("\n")).flat_map((Section { heading, items }) => {
    items.flat_map(line => items_in(line)).map(item => Statement { heading, item })
  })
}

fn items_in(line: Str) -> List<Text> {
  (subject, some(names)) = line.cut_text(": ") else return records_in(line)
  records_in(subject).flat_map(record => names.split_text(", ").map(name => "{record}: {name}"))
}

fn records_in(subject: Str) -> List<Text> {
  if subject == "your account" { return ["customer"] }
  [first, noun] = subject.words().list() else panic("a subject has two words")
  count = first.to_int() else panic("a letter counts records, and names none")
  List.filled(
    count,
    Text(if noun.starts_with("address") { "address" } else { noun.trim_suffix("s") }),
  )
}
