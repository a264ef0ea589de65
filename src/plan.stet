// Decides what becomes of each field and record in a dossier. It changes nothing itself.
part plan_promises, plan_proofs

import time
import ./dossier { Dossier, Entry }
import ./holds { Ground }
import ./policy { Policy, Retention }
import ./promises { Erasure }
import ./records { Field, FieldName, Record, RecordId }
import ./rejection { Rejection }
import ./state { State }

pub data Plan { customer: RecordId, steps: List<Step> }

pub data Step {
  id: RecordId,
  before: Record,
  after: Record?,  // It's none if the record is removed.
  fate: Fate,
  decisions: List<Decision>,  // A shared or held record has none, since it's left as it is.
  is_shared: Bool = false,    // The fate doesn't show this for an address that's held too.
}

pub type Fate =
  | shared  // It's an address that another customer uses too.
  | held(Ground)
  | retained    // Some of its fields can't go yet.
  | referenced  // Its personal data goes, but the request or a retained record refers to it.
  | anonymous   // It stays, with nothing that leads to the customer.
  | removed

pub data Decision { field: Field, action: Action }

pub type Action = delete | blank | keep | barred(Bar)

// What stops a field from being erased today.
pub type Bar = hold(Ground) | retention(Retention)

pub fn for_customer(state: State, customer: RecordId, policy: Policy, today: time.Date) -> Plan {
  spec erasure = Erasure { before: state, customer, policy, today }
  claim if succeeds and state.is_sound() { result.fulfills(erasure) }
  claim if knows_all_of(policy, state, customer) { succeeds }

  gathered = dossier.gather(state, customer)
  made = make(gathered, policy, today)
  prove if state.is_sound() { made.fulfills(erasure) } by { plan_is_right(erasure, gathered, made) }
  made
}

pub fn make(dossier: Dossier, policy: Policy, today: time.Date) -> Plan {
  // There's a plan whenever the policy knows the fields, with a step for each record and no others.
  claim if dossier.entries.values().all(entry => knows_every_field(policy, entry.record)) {
    succeeds
  }

  claim if succeeds { result.steps.map(step => step.id) == dossier.entries.keys() }
  claim if succeeds { result.customer == dossier.customer }

  // plan_proofs.stet shows that such steps keep the promises in promises.stet.
  claim if succeeds {
    every step in result.steps { step.is_planned(dossier, policy, today) }
  }

  pins = find_pins(dossier, policy, today)
  var steps = List<Step>()
  for id, entry in dossier.entries {
    steps.push(plan_record(id, entry, pins.get(id), dossier, policy, today))
  }

  Plan { customer: dossier.customer, steps }
}

// ## What can't go yet

fn own_bar(entry: Entry, field: Field, dossier: Dossier, policy: Policy, today: time.Date) -> Bar? {
  if entry.hold is some(ground) { return :hold(ground) }

  // Without this link, no later plan could find the address once its hold was released.
  if field.value is :link(id)
      and dossier.entries.get(id) is some(target)
      and target.record.kind is :address
      and target.hold is some(ground) {
    return :hold(ground)
  }

  :retention(try policy.retention_for(entry.record.kind, field.name, try entry.record.date, today))
}

// A link that has to stay pins the record that it leads to. Returns each one's strongest pin.
pub fn find_pins(dossier: Dossier, policy: Policy, today: time.Date) -> Map<RecordId, Bar> {
  claim every id: RecordId { is_pin(result.get(id), id, dossier, policy, today) }

  var pins = Map<RecordId, Bar>()
  for from, entry in dossier.entries {
    invariant every id, pin in pins { bars_a_link(pin, id, dossier, policy, today) }
    invariant every id, done in dossier.entries {
      _rest.has(id) or every link in done.record.fields {
        is_pinned_by(pins, link, own_bar(done, link, dossier, policy, today))
      }
    }

    prove dossier.entries.get(from) == some(entry)
    pin_targets(edit pins, entry, dossier, policy, today)
  }

  pins
}

fn pin_targets(
  edit pins: Map<RecordId, Bar>,
  entry: Entry,
  dossier: Dossier,
  policy: Policy,
  today: time.Date,
) {
  claim every link in entry.record.fields {
    is_pinned_by(pins, link, own_bar(entry, link, dossier, policy, today))
  }

  claim every id, was in old pins { pins.get(id) is some(pin) and pin.is_no_weaker_than(was) }
  claim every id, pin in pins {
    (old pins).get(id) == some(pin) or any link in entry.record.fields {
      link.value == :link(id) and own_bar(entry, link, dossier, policy, today) == some(pin)
    }
  }

  for field in entry.record.fields {
    target = field.target() else continue
    bar = own_bar(entry, field, dossier, policy, today) else continue
    if pins.get(target) is some(other) and other.lasts_as_long_as(bar) { continue }
    pins[target] = bar
  }
}

fn Bar.lasts_as_long_as(self, other: Bar) -> Bool {
  match (self, other) {
    (:hold(_), _) => true
    (:retention(_), :hold(_)) => false
    (:retention(mine), :retention(theirs)) => mine.until >= theirs.until
  }
}

// ## One record

fn plan_record(
  id: RecordId,
  entry: Entry,
  pin: Bar?,
  dossier: Dossier,
  policy: Policy,
  today: time.Date,
) -> Step {
  claim if knows_every_field(policy, entry.record) { succeeds }
  claim if succeeds { result.id == id and result.before == entry.record }
  claim if succeeds { result.follows_bars(entry, pin, dossier, policy, today) }

  record = entry.record
  if untouched_fate(entry, pin) is some(fate) {
    return Step {
      id,
      before: record,
      after: record,
      fate,
      decisions: [],
      is_shared: entry.is_shared,
    }
  }

  var decisions = List<Decision>()
  for at, field in record.fields {
    invariant decisions.size == at and every i in 0..at {
      decisions[i].field == record.fields[i]
        and decisions[i].follows(
          bar_on(entry, record.fields[i], pin, dossier, policy, today),
          record,
          policy,
        )
    }

    action: Action = match bar_on(entry, field, pin, dossier, policy, today) {
      some(reason) => :barred(reason)

      // A field that the policy doesn't know stops the plan, since either guess could break the
      // law.
      none =>
        erasure_for(record, field, policy) else fail Rejection.uncovered(record.kind, field.name)
    }

    decisions.push(Decision { field, action })
  }

  fate: Fate = if decisions.any(decision => decision.action is :barred(_)) {
    :retained
  } else if pin is not none or record.kind is :customer {
    :referenced
  } else if record.blanked.is_empty() and decisions.all(decision => decision.action is :delete) {
    :removed
  } else {
    :anonymous
  }

  Step { id, before: record, after: record_after(record, fate, decisions), fate, decisions }
}

// An address is part of what links to it, so its fields stay as long as the link does. Any other
// record that's pinned only has to go on existing.
pub fn bar_on(
  entry: Entry,
  field: Field,
  pin: Bar?,
  dossier: Dossier,
  policy: Policy,
  today: time.Date,
) -> Bar? {
  if entry.record.kind is :address { pin } else { own_bar(entry, field, dossier, policy, today) }
}

fn untouched_fate(entry: Entry, pin: Bar?) -> Fate? {
  if entry.hold is some(ground) { return :held(ground) }
  if entry.is_shared { return :shared }
  if entry.record.kind is :address and pin is some(:hold(ground)) { return :held(ground) }
  none
}

// What becomes of a field once nothing bars it. Returns none if the policy doesn't know the field.
fn erasure_for(record: Record, field: Field, policy: Policy) -> Action? {
  match try policy.treatment(record.kind, field.name) {
    :delete => :delete
    :blank => :blank
    :keep => if field.value is :link(_) { :blank } else { :keep }  // A link could identify someone.
  }
}

fn record_after(before: Record, fate: Fate, decisions: [Decision]) -> Record? {
  erased = Record {
    ..before,
    fields: decisions.filter_map(decision => decision.field_after()),
    blanked: before.blanked + decisions.filter_map(decision => decision.blanked_name()),
  }

  match fate {
    :shared | :held(_) => before
    :retained => erased

    // A later policy may put a period on a field that's kept, and would count it from the date.
    :referenced => if erased.fields.is_empty() { Record { ..erased, date: none } } else { erased }
    :anonymous => Record { ..erased, date: none, owner: none }
    :removed => none
  }
}

fn Decision.field_after(self) -> Field? {
  match @action {
    :delete | :blank => none
    :keep => Field { ..@field, restricted_until: none }
    :barred(:retention(retention)) => Field { ..@field, restricted_until: retention.until }
    :barred(:hold(_)) => @field
  }
}

fn Decision.blanked_name(self) -> FieldName? {
  if @action is :blank { @field.name } else { none }
}

// ## Summaries

// Whether the plan leaves nothing to erase later.
pub fn Plan.is_final(self) -> Bool { @steps.all(step => step.fate is not :held(_) | :retained) }

pub fn Plan.changes_records(self) -> Bool { @steps.any(step => step.after != some(step.before)) }

pub data Tally { deleted: Size, blanked: Size, restricted: Size }

pub fn Plan.tally(self) -> Tally {
  actions = @steps.flat_map(step => step.decisions.map(decision => decision.action))
  Tally {
    deleted: actions.count(action => action is :delete),
    blanked: actions.count(action => action is :blank),
    restricted: actions.count(action => action is :barred(:retention(_))),
  }
}

pub fn Step.names_where(self, test: fn(Action) -> Bool) -> List<FieldName> {
  @decisions.filter(decision => test(decision.action)).map(decision => decision.field.name)
}

pub fn Step.fields_barred_by(self, test: fn(Bar) -> Bool) -> List<Field> {
  if @fate is :held(ground) and test(:hold(ground)) { return @before.fields }
  @decisions
    .filter(decision => decision.action is :barred(bar) and test(bar))
    .map(decision => decision.field)
}

// Names the fields that a hold or a period covers today, and that a follow-up by this policy will
// keep.
pub fn Step.lasting_names(self, policy: Policy) -> List<FieldName> {
  @fields_barred_by(_ => true)
    .filter(field => erasure_for(@before, field, policy) is some(:keep))
    .map(field => field.name)
}

// ## What's held

// Returns the records that a plan would call held, even if it couldn't be made.
pub fn held_records(dossier: Dossier, policy: Policy, today: time.Date) -> Map<RecordId, Ground> {
  var held = Map<RecordId, Ground>()
  if dossier.entries.all((_, entry) => entry.hold is none) { return held }

  pins = find_pins(dossier, policy, today)
  for id, entry in dossier.entries {
    if untouched_fate(entry, pins.get(id)) is some(:held(ground)) { held[id] = ground }
  }

  held
}
