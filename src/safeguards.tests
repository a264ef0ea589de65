// These tests carry out plans that the planner would never make.
import ./holds
import ./imports
import ./plan { Fate, Plan, Step }
import ./samples { checked_request, day, sample_policy, sample_state }

// Returns the rule that's broken by giving one record this fate, and deleting its fields, in a
// confirmed erasure of `customer`.
fn broken_rule(
  customer: RecordId,
  id: RecordId,
  fate: Fate,
  is_verified: Bool = true,
  hold_on: RecordId? = none,
) -> Text {
  var before = sample_state()
  request = checked_request(edit before, customer, is_verified)
  if hold_on is some(record) {
    _ = before.place_hold(holds.Hold { record, ground: :litigation })
  }

  var after = copy before, tx = saved_state.fake_tx("", Moment.epoch())
  record = before.records.get(id) else panic("it's in the sample")
  left: Record? = if fate is :removed { none } else { Record { ..record, fields: [] } }
  bad = Plan { customer, steps: [Step { id, before: record, after: left, fate, decisions: [] }] }
  after.carry_out(bad)
  after.add_to_log(audit.Entry {
    at: tx.now,
    officer: "olga",
    event: :confirmed(request, bad.tally()),
  })

  saved_state.run_rules(before, after, edit tx)
  tx.broken_rule?.text() else "none"
}

test "a customer's own record and address may be erased" {
  expect broken_rule("C-1", "M-1", :removed) == "none"
  expect broken_rule("C-1", "A-2", :referenced) == "none"
}

test "a held record, its address and a held customer's records can't be erased" {
  rule = "a record under a hold isn't changed"
  expect broken_rule("C-3", each("O-4", "A-3"), :referenced) == rule
  expect broken_rule("C-1", "M-1", :removed, hold_on: "C-1") == rule
}

test "a hold can't end unless the log says that it was released" {
  var before = sample_state()
  hold = holds.Hold { record: "M-1", ground: :tax_audit }
  (ended, other) = (before.place_hold(hold), before.place_hold(hold))
  var after = copy before, tx = saved_state.fake_tx("", Moment.epoch())
  _ = after.release_hold(ended)
  logged: holds.HoldId? = each(none, some(other), some(ended))
  if logged is some(id) {
    after.add_to_log(audit.Entry { at: tx.now, officer: "olga", event: :released(id, hold) })
  }

  saved_state.run_rules(before, after, edit tx)
  expect (tx.broken_rule?.text() else "none")
    == if logged == some(ended) { "none" } else { "a hold stays until its release is logged" }
}

test "a record that's referred to can't be removed" {
  expect broken_rule("C-1", each("O-2", "A-2", "C-1"), :removed) == "no reference is broken"
}

test "nothing of another customer's, or of an unverified one's, can be erased" {
  rule = "only a verified customer's own records change, on confirmation"
  expect broken_rule("C-1", each("M-2", "A-1", "A-4"), :referenced) == rule
  expect broken_rule("C-1", "M-1", :removed, is_verified: false) == rule
}

// Whether the sample policy lets a record be edited like this on this day.
fn retention_allows(id: RecordId, today: Str, change: fn(edit Record)) -> Bool {
  before = sample_state()
  var after = copy before, tx = saved_state.fake_tx("", day(today).start_of_day())
  record = before.records.get(id) else panic("it's in the sample")
  var left = copy record
  change(edit left)
  step = Step { id, before: record, after: left, fate: :retained, decisions: [] }
  after.carry_out(Plan { customer: "C-1", steps: [step] })
  guard_retention(before, after, sample_policy(), edit tx)
  tx.broken_rule is none
}

fn may_delete(id: RecordId, name: Str, today: Str) -> Bool {
  retention_allows(id, today, record => record.fields.retain(field => field.name != name))
}

test "a field can't be erased until the day after its longest period" {
  for (id, name, last_day, next_day) in [
    ("O-2", "recipient", "2031-12-31", "2032-01-01"),
    ("I-2", "iban", "2026-04-15", "2026-04-16"),
    ("I-2", "bill_to", "2033-12-31", "2034-01-01"),
  ] {
    expect not may_delete(id, name, last_day) and may_delete(id, name, next_day)
  }

  expect may_delete("O-2", "delivery_note", "2025-03-14")
}

test "a retained record can't lose its date, a value or any of its address" {
  expect not retention_allows("O-2", "2027-01-08", record => { record.date = none })
  expect not retention_allows("O-2", "2027-01-08", record => { record.fields[0].value = :text("") })
  expect not may_delete("A-2", "street", "2027-01-08")
}

test "the check and the planner agree on the day that a period ends" (
  rule: Rule,
  date: records.RecordDate,
) {
  field = Field { name: "items", value: :text("") }
  covering = Rule { ..rule, fields: [field.name] }
  record = Record { kind: rule.kind, owner: none, date, fields: [field] }
  last_day = covering.last_day(date)
  expect protects(covering, record, field, last_day)
  expect last_day.plus_days(1) is some(next) and not protects(covering, record, field, next)
}

// ## Imports

// Returns the rule that this import breaks, once C-4 has been erased.
fn rule_broken_by(bad_import: fn(edit State)) -> Text {
  var before = sample_state()
  request = checked_request(edit before, "C-4")
  before.carry_out(plan.for_customer(before, "C-4", sample_policy(), day("2027-01-08")))
  before.update_request(request, it => it.confirm(true))

  var after = copy before, tx = saved_state.fake_tx("", Moment.epoch())
  bad_import(edit after)
  counts = imports.Counts { added: 1, skipped: 0, blanked: 0, placed: 0 }
  after.add_to_log(audit.Entry { at: tx.now, officer: "olga", event: :imported(counts) })
  saved_state.run_rules(before, after, edit tx)
  tx.broken_rule?.text() else "none"
}

fn add(edit state: State, id: RecordId, owner: RecordId?, target: RecordId? = none) {
  var record = Record {
    kind: if owner is none { :address } else { :order },
    owner,
    date: none,
    fields: [],
  }

  if target is some(linked) {
    record.fields.push(Field { name: "ship_to", value: :link(linked) })
  }

  state.add_records(Map.of_pairs([(id, record)]))
}

const import_rule = "an import only adds records, and evades no erasure"

test "an import can't change a record, or bring one back" {
  expect rule_broken_by(state => add(edit state, "O-5", "C-2")) == "none"
  expect rule_broken_by(state => add(edit state, "M-3", "C-2")) == import_rule
  expect rule_broken_by(state => add(edit state, "A-4", none)) == import_rule

  erasing = plan.for_customer(sample_state(), "C-2", sample_policy(), day("2027-01-08"))
  expect rule_broken_by(state => state.carry_out(erasing)) == import_rule
}

test "an address can come back only for a customer who was never erased" {
  (owner, rule): (RecordId, Text) = each(("C-2", "none"), ("C-4", import_rule))
  expect rule == rule_broken_by(state => {
    add(edit state, "A-4", none)
    add(edit state, "O-5", owner, "A-4")
    _ = state.hand_over_records(owner)
  })
}

test "a late record can't be left without an unfinished request" {
  expect rule_broken_by(state => add(edit state, "O-5", "C-4")) == import_rule

  var before = sample_state()
  request = before.open_request("C-4", day("2027-01-08"))
  before.update_request(request, it => it.take_records(true))
  var after = copy before, tx = saved_state.fake_tx("", Moment.epoch())
  after.update_request(request, it => it.cancel())
  saved_state.run_rules(before, after, edit tx)
  expect tx.broken_rule?.text() == some("only a letter settles a late record")
}
