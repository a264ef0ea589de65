// These tests carry out plans that the planner would never make.
import ./audit
import ./holds
import ./plan { Fate, Plan, Step }
import ./samples { day, sample_state }

// Returns the rule that's broken by giving one record this fate, and deleting its fields, in a
// confirmed erasure of `customer`.
fn broken_rule(
  customer: RecordId,
  id: RecordId,
  fate: Fate,
  is_verified: Bool = true,
  hold_on: RecordId? = none,
) -> Text {
  var before = sample_state()
  request = before.open_request(customer, day("2027-01-08"))
  before.update_request(request, it => it.record_check(is_verified))
  if hold_on is some(record) {
    _ = before.place_hold(holds.Hold { record, ground: :litigation })
  }

  var after = copy before, tx = saved_state.fake_tx("", Moment.epoch())
  record = before.records.get(id) else panic("it's in the sample")
  left: Record? = if fate is :removed { none } else { Record { ..record, fields: [] } }
  bad = Plan { customer, steps: [Step { id, before: record, after: left, fate, decisions: [] }] }
  after.carry_out(bad)
  after.add_to_log(audit.Entry {
    at: tx.now,
    officer: "olga",
    event: :confirmed(request, bad.tally()),
  })

  saved_state.run_rules(before, after, edit tx)
  tx.broken_rule?.text() else "none"
}

test "a customer's own record and address may be erased" {
  expect broken_rule("C-1", "M-1", :removed) == "none"
  expect broken_rule("C-1", "A-2", :referenced) == "none"
}

test "a held record, its address and a held customer's records can't be erased" {
  rule = "a record under a hold isn't changed"
  expect broken_rule("C-3", each("O-4", "A-3"), :referenced) == rule
  expect broken_rule("C-1", "M-1", :removed, hold_on: "C-1") == rule
}

test "a record that's referred to can't be removed" {
  expect broken_rule("C-1", each("O-2", "A-2", "C-1"), :removed) == "no reference is broken"
}

test "nothing of another customer's, or of an unverified one's, can be erased" {
  rule = "only a verified customer's own records change, on confirmation"
  expect broken_rule("C-1", each("M-2", "A-1", "A-4"), :referenced) == rule
  expect broken_rule("C-1", "M-1", :removed, is_verified: false) == rule
}
