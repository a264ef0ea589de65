// What the scenes share. A scene runs the real main on a simulated network, disk and clock, with
// the sample files.
import time
import server/scenarios { checkpoint, move_clock, start, write_bytes }
import ../dataset { Row }
import ../main
import ../samples

// ## The server

pub const olga = "token-for-olga-0123456789"
pub const paul = "token-for-paul-0123456789"

// Starts the server, with Olga signed in on the connection "a", on 8 January 2027.
pub fn with_server(scenario: fn()) {
  scenarios.run(
    main.main,
    settings: [
      "--port",
      "8090",
      "--policy",
      "policy.json",
      "--dataset",
      "dataset.json",
      "--imports",
      "exports",
      "OFFICERS=olga:{olga},paul:{paul}",
    ],
    files: [
      ("dataset.json", samples.dataset_file),
      ("policy.json", samples.policy_file),
      ("exports/empty.json", samples.export([]).bytes),
    ],
    () => {
      set_day("2027-01-08")
      sign_in("a")
      scenario()
    },
  )
}

pub const later_start = "--port 8090 --policy policy.json"
pub const first_start = "{later_start} --dataset dataset.json"
pub const importing_start = "{later_start} --imports exports"

// Starts the server again, with Olga signed in on "a".
pub fn restart(arguments: Str) {
  scenarios.close("a")
  start(arguments.words().map(word => Text(word)))
  sign_in("a")
}

// Starts the server on a store of its own, with Olga signed in on "a".
pub fn start_shop(arguments: Str, name: Str, policy_file: [u8]) {
  scenarios.write_file("policy.json", policy_file)
  restart("{arguments} --data {name}")
}

pub fn set_day(day: Str) {
  noon = time.parse("{day}T11:00:00Z") else panic("that's a date")
  move_clock(noon - Moment.from_ms(checkpoint().at))
}

pub fn is_on_disk(value: Str) -> Bool { scenarios.count_files_containing(value) > 0 }

// ## Talking to it

// Sends a line on the named connection, which stays open. Returns the reply, which is empty if
// there wasn't one.
pub fn send(connection: Str, line: Str) -> Text {
  write_bytes(connection, "{line}\n", 10s).bytes().utf8_lossy().trim_end()
}

pub fn sign_in(connection: Str, token: Str = olga) {
  expect send(connection, "LOGIN {token}").starts_with("OK signed in")
}

// Returns the line that begins each record in a reply.
pub fn headings(reply: Str) -> List<Text> {
  reply.lines()
    .filter(line => line.starts_with("  ") and line[2] != ' ')
    .map(line => Text(line.trim()))
}

// Returns the log's lines without their numbers and times.
pub fn log(connection: Str) -> List<Text> {
  send(connection, "LOG")
    .lines()
    .filter(line => line.starts_with("  "))
    .map(line => { line.words().list()[2..].join(" ") })
}

pub fn statuses() -> Text {
  headings(send("a", "REQUESTS")).filter_map(line => line.cut_last(' ').1).join(" ")
}

// ## Erasing

// Opens a request on the connection "a", records a passed check, and returns the request's id.
pub fn verified_request(customer: Str) -> Text {
  ["OK", "opened", id, ..] = send("a", "OPEN {customer}").words().list() else panic("OPEN failed")
  expect send("a", "VERIFY {id} id_document passed").starts_with("OK")
  id
}

pub fn plan_code(id: Str) -> Text {
  reply = send("a", "PLAN {id}")
  (_, code) = reply.cut_text("CONFIRM {id} ")
  code else panic("there's no plan: {reply}")
}

pub fn confirm(id: Str) -> Text {
  reply = send("a", "CONFIRM {id} {plan_code(id)}")
  expect reply.lines().last() is some(last) and last.starts_with("OK confirmed")
  reply
}

// Returns a reply's letter, without the indent.
pub fn letter_in(reply: Str) -> Text {
  reply.lines().filter_map(line => line.strip_prefix("  ")).join("\n")
}

// Takes a customer from a new request to its confirmation, and returns the addressed letter.
pub fn first_letter(customer: Str) -> Text { letter_in(confirm(verified_request(customer))) }

// Takes the address and the greeting's name out of a reply to CONFIRM.
pub fn unaddressed(reply: Str) -> Text {
  (_, some(rest)) = reply.cut_text("  Date: ") else panic("a letter has a date")
  var lines = rest.split('\n').map(line => Text(line))
  lines[3] = "  Dear customer,"
  "  Date: " + lines.join("\n")
}

// Erasing C-4 removes each of these from the store.
pub const erased_values: List<Text> = [
  "a.krueger@example.com", "garden tips", "Rebgasse 21", "79098 Freiburg",
]

// ## Importing

pub const sample_export: [u8] = embed "../../sample/exports/december.json"

pub fn import_file(contents: [u8]) -> Text {
  scenarios.write_file("exports/Shop_export-7.json", contents)
  reply = send("a", "IMPORT Shop_export-7")
  expect scenarios.read_file_bytes("exports/Shop_export-7.json") == some(contents)
  scenarios.remove_file("exports/Shop_export-7.json")
  reply
}

pub fn import_rows(rows: [Row], held: [Text] = []) -> Text {
  import_file(samples.export(rows, held))
}

pub fn imported(added: Int, skipped: Int, blanked: Int, placed: Int) -> Text {
  "OK imported: {added} records added, {skipped} skipped, {blanked} links blanked, {placed} holds placed"
}
