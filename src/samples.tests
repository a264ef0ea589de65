// What several modules' tests start from.
import json
import time
import ./dataset { Dataset, Row }
import ./policy { Policy }
import ./records { FieldName, Kind, RecordId }
import ./state { State }

pub const dataset_file: [u8] = embed "../sample/dataset.json"
pub const policy_file: [u8] = embed "../sample/policy.json"

pub fn sample_policy() -> Policy {
  json.try_decode<Policy>(policy_file.utf8_lossy()) else panic("the sample policy is valid")
}

pub fn sample_state() -> State {
  given = json.try_decode<Dataset>(dataset_file.utf8_lossy()) else panic("the sample is valid")
  var state = State.new()
  state.load(given.to_records() catch _ { panic("the sample is valid") }, given.holds)
  state
}

pub fn day(text: Str) -> time.Date { time.Date.parse(text) else panic("that's a date") }

// ## Files to import

// A hold is written as it is after HOLD, as in "O-4 litigation".
pub fn export(rows: [Text], held: [Text] = []) -> Text {
  holds = held.map(words => {
    [record, ground] = words.words().list() else panic("a hold has two words")
    json.object().put("record", record).put("ground", ground).finish()
  })

  "\{\"records\": [{rows.join(", ")}], \"holds\": [{holds.join(", ")}]}"
}

pub fn address(id: RecordId, street: Str = "Neuer Weg 1") -> Text {
  var row = Row { id, kind: :address, owner: none, date: none }
  row.fields["street"] = street
  json.encode(row)
}

pub fn customer(id: RecordId, home: RecordId) -> Text {
  var row = Row { id, kind: :customer, owner: none, date: day("2026-12-20") }
  row.fields["name"] = "Dana Roth"
  row.links["home"] = home
  json.encode(row)
}

// As in the sample, an id's first letter gives its kind.
pub fn owned(id: RecordId, owner: RecordId, target: RecordId? = none) -> Text {
  (kind, names, link): (Kind, List<FieldName>, FieldName) = match id[0] {
    'O' => (:order, ["items", "recipient"], "ship_to")
    'I' => (:invoice, ["billed_to", "amount"], "bill_to")
    'R' => (:review, ["text"], "order")
    else => (:subscription, ["list", "email"], "order")
  }

  var row = Row { id, kind, owner, date: day("2026-12-20") }
  for name in names { row.fields[name] = "secret {name}" }
  if target is some(linked) { row.links[link] = linked }
  json.encode(row)
}
