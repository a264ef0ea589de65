// Parses a line into a command, and lays out replies. README.md lists the commands.
import ./rejection { Rejection }

pub type Request = help | quit | query(Query)

pub type Query = find(contact: Text)

table Verb | usage: Str           | purpose: Str {
  find     | "FIND name-or-email" | "find a customer"
  help     | "HELP"               | "show this list"
  quit     | "QUIT"               | "close the connection"
}

pub fn help() -> Reply {
  lines = Verb.all.map(verb => "{verb.usage.pad_end(38)}{verb.purpose}")
  Reply { lines, summary: "{lines.size} commands" }
}

// Returns the token.
pub fn parse_login(line: [u8]) -> Text? {
  [verb, token] = (try line.utf8()).words().list() else return none
  if verb.equals_no_case_ascii("login") { token } else { none }
}

pub fn parse(line: [u8]) -> Request {
  text = line.utf8() else fail Rejection.unknown
  (first, rest) = text.trim().cut(' ')
  verb = Verb.from_name(first.lower_ascii()) else fail Rejection.unknown
  arguments = (rest else "").trim()
  parse_arguments(verb, arguments) else fail Rejection.usage(verb.usage)
}

fn parse_arguments(verb: Verb, arguments: Str) -> Request? {
  match (verb, arguments.words().list()[..]) {
    (:find, [_, ..]) => :query(:find(arguments))
    (:help, []) => :help
    (:quit, []) => :quit
    else => none
  }
}

// A reply is any number of indented lines, and then one that begins with OK or ERR.
pub data Reply { lines: List<Text> = [], summary: Text }

pub fn Reply.text(self) -> Text {
  @lines.map(line => "  {line}\n").join("") + "OK {@summary}\n"
}

// Quotes a stored value, so that it can't pass for a line of the protocol or steer a terminal.
pub fn quote(value: Str) -> Text {
  var quoted = "\""
  for c in value.chars {
    if c.is_unsafe_to_print() {
      quoted.add(`\u` + Int(c).hex(4))
    } else {
      if c is '"' | '\\' { quoted.push('\\') }
      quoted.push_char(c)
    }
  }

  quoted + "\""
}

expect quote("Krüger") == `"Krüger"`
expect quote("a\nOK \"b\" \\") == `"a\u000aOK \"b\" \\"`
