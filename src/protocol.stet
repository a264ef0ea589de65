// Parses a line into a command, and lays out replies. README.md lists the commands.
import ./rejection { Rejection }

pub type Query = find(contact: Text)

pub fn parse(line: [u8]) -> Query {
  text = line.utf8() else fail Rejection.unknown
  (verb, rest) = text.trim().cut(' ')
  arguments = (rest else "").trim()
  match (verb.upper_ascii()[..], arguments.words().list()[..]) {
    ("FIND", [_, ..]) => :find(arguments)
    else => fail Rejection.unknown
  }
}

// A reply is any number of indented lines, and then one that begins with OK or ERR.
pub data Reply { lines: List<Text> = [], summary: Text }

pub fn Reply.text(self) -> Text {
  @lines.map(line => "  {line}\n").join("") + "OK {@summary}\n"
}

// Quotes a stored value, so that it can't pass for a line of the protocol or steer a terminal.
pub fn quote(value: Str) -> Text {
  var quoted = "\""
  for c in value.chars {
    if c.is_unsafe_to_print() {
      quoted.add(`\u` + Int(c).hex(4))
    } else {
      if c is '"' | '\\' { quoted.push('\\') }
      quoted.push_char(c)
    }
  }

  quoted + "\""
}

expect quote("Krüger") == `"Krüger"`
expect quote("a\nOK \"b\" \\") == `"a\u000aOK \"b\" \\"`
