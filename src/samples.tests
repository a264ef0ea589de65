// What several modules' tests start from.
import json
import time
import ./dataset { Dataset, Row }
import ./holds { Ground, Hold }
import ./policy { Policy }
import ./records { FieldName, Kind, RecordId }
import ./requests { RequestId }
import ./state { State }

pub const dataset_file: [u8] = embed "../sample/dataset.json"
pub const policy_file: [u8] = embed "../sample/policy.json"

pub fn sample_policy() -> Policy {
  json.try_decode<Policy>(policy_file.utf8_lossy()) else panic("the sample policy is valid")
}

pub fn sample_state() -> State {
  given = json.try_decode<Dataset>(dataset_file.utf8_lossy()) else panic("the sample is valid")
  var state = State.new()
  state.load(given.to_records() catch _ { panic("the sample is valid") }, given.holds)
  state
}

pub fn day(text: Str) -> time.Date { time.Date.parse(text) else panic("that's a date") }

// Opens a request, and records an identity check for it.
pub fn checked_request(edit state: State, who: RecordId, has_passed: Bool = true) -> RequestId {
  id = state.open_request(who, day("2027-01-08"))
  state.update_request(id, request => request.record_check(has_passed))
  id
}

// ## Rows and files to import

// A hold is written as it is after HOLD, as in "O-4 litigation".
pub fn export(rows: [Row], held: [Text] = []) -> Text {
  holds = held.map(words => {
    [record, ground] = words.words().list() else panic("a hold has two words")
    Hold { record, ground: Ground.from_name(ground) else panic("that's a ground") }
  })

  json.encode(Dataset { records: copy rows, holds })
}

// As in the sample, an id's first letter gives its kind.
table kind_for(letter: u8) -> Kind {
  'A'  => :address
  'C'  => :customer
  'O'  => :order
  'I'  => :invoice
  'R'  => :review
  else => :subscription
}

pub const row_date = "2026-12-01"

// This has just the fields and links that it's given. The three below it make typical rows.
pub fn row(
  id: RecordId,
  owner: RecordId? = none,
  fields: List<(FieldName, Text)> = [],
  links: List<(FieldName, RecordId)> = [],
  date: Str = row_date,
  kind: Kind? = none,
) -> Row {
  made = kind else kind_for(id[0])
  Row {
    id,
    kind: made,
    owner,
    date: if made is :address { none } else { day(date) },
    fields: Map.of_pairs(fields),
    links: Map.of_pairs(links),
  }
}

pub fn address(id: RecordId, street: Str = "Neuer Weg 1") -> Row {
  row(id, fields: [("street", street)], kind: :address)
}

pub fn customer(id: RecordId, home: RecordId, name: Str = "Dana Roth") -> Row {
  row(id, fields: [("name", name)], links: [("home", home)], kind: :customer)
}

pub fn owned(id: RecordId, owner: RecordId, target: RecordId? = none) -> Row {
  (names, link): (List<FieldName>, FieldName) = match kind_for(id[0]) {
    :order => (["items", "recipient"], "ship_to")
    :invoice => (["billed_to", "amount"], "bill_to")
    :review => (["text"], "order")
    else => (["list", "email"], "order")
  }

  var made = row(id, owner, fields: names.map(name => (name, "secret {name}")))
  if target is some(linked) { made.links[link] = linked }
  made
}
