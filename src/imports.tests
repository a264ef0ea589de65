// The corners of what comes in, on the sample shop.
import json
import ./dataset { Dataset, Row }
import ./erasure
import ./plan
import ./plan_text
import ./policy { Policy }
import ./samples {
  address, checked_request, customer, day, export, owned, row, sample_policy, sample_state,
}

const today = day("2027-01-08")

// Returns the code that it confirmed.
fn confirm(edit state: State, id: RequestId, by: Policy = sample_policy()) -> Text {
  code = erasure.propose(state, id, by, today).code
  _ = erasure.confirm(edit state, id, code, by, today)
  code
}

fn erase(edit state: State, who: RecordId, by: Policy = sample_policy()) {
  id = checked_request(edit state, who)
  _ = confirm(edit state, id, by)
}

// Returns the counts in the reply's order, or why the file was refused.
fn bring_in(edit state: State, rows: [Row], held: [Text] = []) -> Text {
  offer = json.decode_strict<Dataset>(export(rows, held)).to_offer()
  outcome = run(edit state, offer) catch e { return e.explain() }
  Counts { added, skipped, blanked, placed } = outcome.counts
  "{added}, {skipped}, {blanked}, {placed}"
}

test "a removed address doesn't come back unless the file has it" {
  var state = sample_state()
  erase(edit state, "C-4")
  expect bring_in(edit state, [customer("C-5", "A-4")]) == "1, 0, 1, 0"
  expect not state.records.has("A-4")
}

test "an address that has come back isn't tied to its erased customer again" {
  var state = sample_state()
  erase(edit state, "C-4")
  rows = [
    owned("I-5", "C-4", "A-4"),
    address("A-4"),
    customer("C-5", "A-4"),
    owned("O-5", "C-5", "A-4"),
  ]
  expect bring_in(edit state, if each(true, false) { copy rows[..] } else { rows.reversed() })
    == "4, 0, 1, 0"
  expect state.records.get("I-5")?.blanked == some(["bill_to"])
  expect bring_in(edit state, [owned("I-6", "C-4", "A-4")]) == "1, 0, 1, 0"

  erase(edit state, "C-5")  // Her order still leads there.
  expect bring_in(edit state, [owned("I-7", "C-5", "A-4")]) == "1, 0, 0, 0"
}

test "nobody gets a link to an address that was cut off, though no field of it is blank" {
  keeps_town = samples.policy_file.replace(`["street", "town"]`, `["street"], "keep": ["town"]`)
  var state = sample_state()
  erase(edit state, "C-4", json.decode<Policy>(keeps_town))
  rows = [owned("I-5", "C-4", "A-4"), address("A-4"), customer("C-5", "A-4")]
  expect bring_in(edit state, rows) == "2, 1, 2, 0"
}

test "an address with a blank field was cut off, though an earlier version left no trace" {
  var state = sample_state()
  before = state.records.get("A-4") else panic("it's in the sample")
  after = Record { ..before, fields: [], blanked: ["street", "town"] }
  untraced = plan.Step { id: "A-4", before, after, fate: :referenced, decisions: [] }
  state.carry_out(plan.Plan { customer: "C-4", steps: [untraced] })
  expect bring_in(edit state, [customer("C-5", "A-4")]) == "1, 0, 1, 0"
}

test "a late record keeps its links to what is retained, shared or new" {
  var state = sample_state()
  erase(edit state, "C-1")
  expect bring_in(edit state, [owned("I-5", "C-1", each("O-2", "A-1", "A-2"))]) == "1, 0, 0, 0"
  expect bring_in(edit state, [owned("I-6", "C-1", "A-5"), address("A-5")]) == "2, 0, 0, 0"
}

test "a removed id doesn't come back as another kind of record" {
  var state = sample_state()
  erase(edit state, "C-4")
  expect bring_in(edit state, [customer("C-5", "M-3"), address("M-3")]) == "1, 1, 1, 0"
  expect bring_in(edit state, [customer("M-3", "A-1"), owned("O-5", "M-3")])
    == "file: record O-5 has an owner that isn't a customer"
}

test "a row that's skipped is checked too" {
  var state = sample_state()
  expect bring_in(edit state, [customer("C-2", "A-9")])
    == "file: record C-2 links to A-9, which doesn't exist"
  expect bring_in(edit state, [owned("I-3", "C-2", "O-1")])
    == "file: record I-3 links to O-1, which is another customer's"
}

test "neither a move nor a merger of two accounts is taken over" {
  var state = sample_state()
  rows = [customer("C-2", "A-5"), address("A-5"), owned("O-3", "C-1"), owned("I-3", "C-1", "O-3")]
  expect bring_in(edit state, rows) == "0, 4, 0, 0"
  expect state.records.all().to_list() == sample_state().records.all().to_list()
}

test "a hold is placed once for each ground, and only on a stored record" {
  var state = sample_state()
  held: List<Text> = ["O-4 litigation", "O-4 tax_audit", "O-4 tax_audit", "A-5 litigation"]
  expect bring_in(edit state, [address("A-5")], held) == "0, 1, 0, 1"
  expect bring_in(edit state, [], held) == "file: record A-5 has a hold, but doesn't exist"
}

// ## Requests

fn statuses(state: State) -> Text {
  state.requests.all().values().map(it => it.status.name).join(" ")
}

test "a late record reopens only the latest done request" {
  var state = sample_state()
  for _ in 0..2 { erase(edit state, "C-4") }
  state.cancel_request(state.open_request("C-4", today))
  expect statuses(state) == "done done canceled"
  _ = bring_in(edit state, [owned("M-5", "C-4")])
  expect statuses(state) == "done retaining canceled"
}

test "a record isn't late if no erasure has been confirmed" {
  var state = sample_state()
  id = checked_request(edit state, "C-4")
  _ = bring_in(edit state, [owned("M-5", "C-4")])
  expect not state.request(id).has_late_records
  state.cancel_request(id)
  expect statuses(state) == "canceled"
}

test "an old code doesn't erase a record that was imported before the first confirmation" {
  var state = sample_state()
  _ = bring_in(edit state, [row("C-5"), owned("M-5", "C-5")])
  id = checked_request(edit state, "C-5")
  shown = erasure.propose(state, id, sample_policy(), today)

  _ = bring_in(edit state, [owned("M-6", "C-5")], ["M-6 litigation"])
  _ = confirm(edit state, id)
  _ = state.release_hold(HoldId(2))
  now = erasure.propose(state, id, sample_policy(), today)
  expect plan_text.lines_without_ids(now.plan) == plan_text.lines_without_ids(shown.plan)
  expect erasure.confirm(edit state, id, shown.code, sample_policy(), today) fails :stale
}
