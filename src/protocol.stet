// Parses a line into a command, and lays out replies. README.md lists the commands.
import ./dataset { Offer }
import ./holds { Ground, Hold, HoldId }
import ./records { RecordId }
import ./rejection { Rejection }
import ./requests { Method, RequestId }

pub type Line = help | quit | query(Query) | command(Command) | import(ImportName)

// It can't lead out of the folder.
pub type ImportName = Text
  where not it.is_empty() and it.bytes.all(c => c is 'a'..='z' | 'A'..='Z' | '0'..='9' | '-' | '_')

pub type Query =
  | find(contact: Text)
  | inspect(RequestId)
  | plan(RequestId)
  | letter(request: RequestId, number: Int?)
  | requests(after: RequestId?)
  | due(after: RequestId?)
  | holds(after: HoldId?)
  | log(after: Int?)

pub type Command =
  | open(customer: RecordId)
  | verify(request: RequestId, method: Method, has_passed: Bool)
  | confirm(request: RequestId, code: Text)
  | cancel(request: RequestId)
  | hold(Hold)
  | release(HoldId)
  | import(Frozen<Offer>)

table Verb | usage: Str                            | purpose: Str {
  find     | "FIND name-or-email"                  | "find a customer"
  open     | "OPEN customer"                       | "open an erasure request"
  verify   | "VERIFY request method passed|failed" | "record an identity check"
  inspect  | "INSPECT request"                     | "show the linked records"
  plan     | "PLAN request"                        | "show what an erasure would do today"
  confirm  | "CONFIRM request code"                | "carry out the plan that has this code"
  letter   | "LETTER request [number]"             | "show the latest letter, or an earlier one"
  cancel   | "CANCEL request"                      | "end a request without erasing"
  hold     | "HOLD record ground"                  | "stop a record from being erased"
  release  | "RELEASE hold"                        | "end a hold"
  import   | "IMPORT name"                         | "add the new records and holds in name.json"
  holds    | "HOLDS [after]"                       | "list the holds"
  requests | "REQUESTS [after]"                    | "list the requests"
  due      | "DUE [after]"                         | "list the requests with more to erase today"
  log      | "LOG [after]"                         | "show who did what"
  help     | "HELP"                                | "show this list"
  quit     | "QUIT"                                | "close the connection"
}

const methods_hint: Text = "a method is one of " + Method.all.map(method => method.name).join(", ")
const grounds_hint: Text = "a ground is one of " + Ground.all.map(ground => ground.name).join(", ")

fn Verb.explain(self) -> Text {
  match self {
    :verify => "{@usage}, where {methods_hint}"
    :hold => "{@usage}, where {grounds_hint}"
    :import => "{@usage}, where a name has only ASCII letters, digits, - and _"
    else => @usage
  }
}

pub fn help() -> Reply {
  lines = Verb.all.map(verb => "{verb.usage.pad_end(38)}{verb.purpose}")
  hints: List<Text> = ["In VERIFY, {methods_hint}.", "In HOLD, {grounds_hint}."]
  Reply { lines: lines + hints, summary: "{lines.size} commands" }
}

// Returns the token.
pub fn parse_login(line: [u8]) -> Text? {
  [verb, token] = (try line.utf8()).words().list() else return none
  if verb.equals_no_case_ascii("login") { token } else { none }
}

pub fn parse(line: [u8]) -> Line {
  text = line.utf8() else fail Rejection.unknown
  (first, rest) = text.trim().cut(' ')
  verb = Verb.from_name(first.lower_ascii()) else fail Rejection.unknown
  arguments = (rest else "").trim()
  parse_arguments(verb, arguments) else fail Rejection.usage(verb.explain())
}

fn parse_arguments(verb: Verb, arguments: Str) -> Line? {
  match (verb, arguments.words().list()[..]) {
    (:find, [_, ..]) => :query(:find(arguments))
    (:open, [customer]) => :command(:open(try RecordId.of(customer)))
    (:verify, [id, method, outcome]) if outcome is "passed" | "failed" =>
      :command(:verify(try parse_request(id), try Method.from_name(method), outcome == "passed"))
    (:inspect, [id]) => :query(:inspect(try parse_request(id)))
    (:plan, [id]) => :query(:plan(try parse_request(id)))
    (:confirm, [id, code]) => :command(:confirm(try parse_request(id), code))
    (:letter, [id]) => :query(:letter(try parse_request(id), none))
    (:letter, [id, number]) => :query(:letter(try parse_request(id), try number.parse_digits(10)))
    (:cancel, [id]) => :command(:cancel(try parse_request(id)))
    (:hold, [record, ground]) => :command(:hold(Hold {
      record: try RecordId.of(record),
      ground: try Ground.from_name(ground),
    }))
    (:release, [id]) => :command(:release(try parse_hold(id)))
    (:import, [name]) => :import(try ImportName.of(name))
    (:holds, []) => :query(:holds(none))
    (:holds, [after]) => :query(:holds(try parse_hold(after)))
    (:requests, []) => :query(:requests(none))
    (:requests, [after]) => :query(:requests(try parse_request(after)))
    (:due, []) => :query(:due(none))
    (:due, [after]) => :query(:due(try parse_request(after)))
    (:log, []) => :query(:log(none))
    (:log, [after]) => :query(:log(try after.parse_digits(10)))
    (:help, []) => :help
    (:quit, []) => :quit
    else => none
  }
}

fn parse_request(word: Str) -> RequestId? {
  RequestId(try (try word.strip_prefix("REQ-")).parse_digits(10))
}

fn parse_hold(word: Str) -> HoldId? {
  HoldId(try (try word.strip_prefix("HOLD-")).parse_digits(10))
}

// A reply is any number of indented lines, and then one that begins with OK or ERR.
pub data Reply { lines: List<Text> = [], summary: Text }

pub fn Reply.text(self) -> Text { indented(@lines) + "OK {@summary}\n" }

// An erasure is saved but not purged. Its letter has to wait, but no later reply has the address.
pub data Unfinished { address: List<Text> }

pub fn Unfinished.reply(self) -> Text {
  indented(@address)
    + "ERR unfinished: confirmed, but erased values may still be on disk; "
    + "keep this address, and repeat the command for the letter\n"
}

fn indented(lines: [Text]) -> Text { lines.map(line => "  {line}\n").join("") }

// Quotes a stored value, so that it can't pass for a line of the protocol or steer a terminal.
pub fn quote(value: Str) -> Text {
  var quoted = "\""
  for c in value.chars {
    if c.is_unsafe_to_print() {
      quoted.add(`\u` + Int(c).hex(4))
    } else {
      if c is '"' | '\\' { quoted.push('\\') }
      quoted.push_char(c)
    }
  }

  quoted + "\""
}

expect quote("Krüger") == `"Krüger"`
expect quote("a\nOK \"b\" \\") == `"a\u000aOK \"b\" \\"`
