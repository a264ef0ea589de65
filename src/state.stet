// The stored tables. safeguards.stet has the rules that every change to them has to follow.
part state_promises

import time
import server/saved_state
import server/store
import ./audit
import ./contacts
import ./dataset { CheckedRecords }
import ./holds { Ground, Hold, HoldId }
import ./plan { Plan }
import ./records { Field, Kind, Record, RecordId }
import ./rejection { Rejection }
import ./requests { Request, RequestId }
import ./safeguards

pub data RecordIndexes {
  owner: store.Index<RecordId>,
  target: store.Index<RecordId>,
  contact: store.Index<[u8; 32]>,
}

pub RecordIndexes is store.Indexes<RecordId, Record> {
  fn add_keys(edit self, _id: RecordId, record: Record) {
    claim every id: RecordId {
      @owner.has(id) == ((old @owner).has(id) or record.owner == some(id))
    }

    claim every id: RecordId {
      @target.has(id) == ((old @target).has(id) or record.links_to(id))
    }

    if record.owner is some(owner) { @owner.add(owner) }
    for field in record.fields {
      if field.value is :link(target) { @target.add(target) }
      if field.name is "name" | "email"
          and field.value is :text(text)
          and not field.is_restricted() {
        @contact.add(contacts.key_for(text))
      }
    }
  }
}

pub data HoldIndexes { record: store.Index<RecordId> }

pub HoldIndexes is store.Indexes<HoldId, Hold> {
  fn add_keys(edit self, _id: HoldId, hold: Hold) { @record.add(hold.record) }
}

pub data RequestIndexes {
  active_for: store.Index<RecordId>,
  confirmed_for: store.Index<RecordId>,
  untraced_for: store.Index<RecordId>,
}

pub RequestIndexes is store.Indexes<RequestId, Request> {
  fn add_keys(edit self, _id: RequestId, request: Request) {
    if request.is_active() { @active_for.add_unique(request.customer) }
    if request.is_confirmed() { @confirmed_for.add(request.customer) }
    if request.is_confirmed() and not request.is_traced { @untraced_for.add(request.customer) }
  }
}

pub data LogIndexes { placed: store.Index<HoldId> }

pub LogIndexes is store.Indexes<Int, audit.Entry> {
  fn add_keys(edit self, _number: Int, entry: audit.Entry) {
    claim every id: HoldId {
      @placed.has(id) == ((old @placed).has(id) or entry.places(id))
    }

    if entry.event is :placed(id, _) { @placed.add(id) }
  }
}

// A request has a letter for each plan that was confirmed, numbered from 1. `code` is that plan's.
pub data Letter { code: Text, lines: List<Text> }

// What an erasure did to a record, where the stored records can't show it. An address never has an
// owner, so one that was cut off may look like one that was never used. A trace doesn't say whose
// the record was, since that has been erased.
pub type Trace = removed(Kind) | cut_off_address

pub type State {
  pub readonly is_loaded: Bool = false,
  pub readonly records: store.Table<RecordId, Record, store.InMemory, RecordIndexes> =
    store.Table(),
  pub readonly traces: store.Table<RecordId, Trace> = store.Table(),
  pub readonly holds: store.Table<HoldId, Hold, store.InMemory, HoldIndexes> = store.Table(),
  holds_placed: Int = 0,
  pub readonly requests: store.Table<RequestId, Request, store.InMemory, RequestIndexes> =
    store.Table(),
  pub readonly letters: store.Table<(RequestId, Int), Letter> = store.Table(),
  pub purged_erasures: Int = 0,
  pub readonly log: store.Table<Int, audit.Entry, store.InMemory, LogIndexes> = store.Table(),
}

pub State is store.Tables

pub fn State.new() -> State { State {} }

pub const database = saved_state.Database<State>.new()

pub State is saved_state.Stored {
  // This runs after every change, and nothing is saved if a rule is broken.
  fn rules(before: State, after: State, edit tx: saved_state.Tx) {
    safeguards.guard(before, after, edit tx)
    if not tx.skips_proof {
      proved require after.is_as_valid_as(before)
    }
  }
}

// ## Records

pub spec fn State.is_owned_by(self, id: RecordId, customer: RecordId) -> Bool {
  @records.row(id) is some(record) and record.owner == some(customer)
}

pub spec fn State.has_link(self, from: RecordId, to: RecordId) -> Bool {
  @records.row(from) is some(record) and record.links_to(to)
}

pub spec fn State.is_address(self, id: RecordId) -> Bool {
  @records.row(id) is some(record) and record.kind is :address
}

pub spec fn State.is_used_by(self, id: RecordId, customer: RecordId) -> Bool {
  any from: RecordId { @has_link(from, id) and @is_owned_by(from, customer) }
}

pub fn State.finds_used_by(self, id: RecordId, customer: RecordId) -> Bool {
  claim result == @is_used_by(id, customer)

  for row in @records.all_with_key(it => it.owner, customer) {
    if row.value().targets().has(id) { return true }
  }

  false
}

pub spec fn State.is_used_by_others(self, id: RecordId, customer: RecordId) -> Bool {
  any from: RecordId { @has_link(from, id) and not @is_owned_by(from, customer) }
}

pub fn State.finds_used_by_others(self, id: RecordId, customer: RecordId) -> Bool {
  claim result == @is_used_by_others(id, customer)

  for row in @records.all_with_key(it => it.target, id) {
    if row.value().owner != some(customer) { return true }
  }

  false
}

pub spec fn State.has_restricted_link(self, customer: RecordId, to: RecordId) -> Bool {
  any from: RecordId {
    @records.row(from) is some(record)
      and record.owner == some(customer)
      and record.has_restricted_link_to(to)
  }
}

pub spec fn State.has_unrestricted_link(self, customer: RecordId, to: RecordId) -> Bool {
  any from: RecordId {
    @records.row(from) is some(record)
      and record.owner == some(customer)
      and record.has_unrestricted_link_to(to)
  }
}

pub fn State.load(edit self, checked: CheckedRecords, first_holds: [Hold]) {
  require not @is_loaded
  claim if succeeds and (old self).is_valid() { @is_valid() and @is_dated() }

  for id, record in checked.by_id { @records.insert(id, record) }
  prove if (old self).is_valid() {
    every id: RecordId { @records.row(id) == checked.by_id.get(id) }
  }

  prove if (old self).is_valid() { @is_sound() }
  for hold in first_holds { _ = @place_hold(hold) }

  @is_loaded = true
}

pub fn State.add_records(edit self, added: Map<RecordId, Record>) {
  require @is_loaded
  claim @has_gained(added, old self)

  for id, record in added { @records.insert(id, record) }
}

// Returns the customers who have this name or e-mail address in any of their records.
pub fn State.find_customers(self, contact: Str) -> List<RecordId> {
  matches = @records.all_with_key(it => it.contact, contacts.key_for(contact)).values()
  Set.of(matches.filter_map(record => record.owner)).keys().sorted()
}

// This is the only thing that changes a record once it's loaded.
pub fn State.carry_out(edit self, plan: Plan) {
  // A record is either left alone, or becomes what a step of the plan says.
  claim every id: RecordId {
    identical(@records.row(id), (old @records).row(id))
      or any step in plan.steps { step.id == id and @records.row(id) == step.after }
  }

  // No step is skipped.
  claim if plan.starts_from(old self) {
    every step in plan.steps { @records.row(step.id) == step.after }
  }

  claim @remembers_ids_of(old self)
  claim identical(self, State { ..old self, records: @records, traces: @traces })

  for at, step in plan.steps {
    invariant if plan.starts_from(old self) {
      every i in 0..plan.steps.size {
        @records.row(plan.steps[i].id)
          == if i < at { plan.steps[i].after } else { some(plan.steps[i].before) }
      }
    }

    match step.after {
      some(record) => if record != step.before { @records.put(step.id, record) }
      none => {
        @records.remove(step.id)
        @traces.put(step.id, :removed(step.before.kind))
      }
    }

    if step.before.kind is :address and step.fate is :anonymous {
      @traces.put(step.id, :cut_off_address)
    }
  }
}

pub fn State.records_of(self, customer: RecordId) -> List<(RecordId, Record)> {
  claim every row in result {
    @records.row(row.0) == some(row.1) and row.1.owner == some(customer)
  }

  claim every id: RecordId {
    if @is_owned_by(id, customer) {
      any row in result { row.0 == id }
    }
  }

  @records.all_with_key(it => it.owner, customer).to_list()
}

// ## Holds

pub spec fn State.is_under_hold(self, id: RecordId) -> Bool {
  any hold_id: HoldId { @holds.row(hold_id) is some(hold) and hold.record == id }
}

// There's a hold on the record, or on the customer who owns it.
pub spec fn State.is_held(self, id: RecordId) -> Bool {
  @is_under_hold(id)
    or (@records.row(id) is some(record) and record.owner is some(owner) and @is_under_hold(owner))
}

pub spec fn State.has_held_link_to(self, id: RecordId) -> Bool {
  any from: RecordId { @has_link(from, id) and @is_held(from) }
}

// It's held, or it's the address of a record that is.
pub spec fn State.is_frozen(self, id: RecordId) -> Bool {
  @is_held(id) or (@is_address(id) and @has_held_link_to(id))
}

pub spec fn State.leads_to_held_address(self, field: Field) -> Bool {
  field.value is :link(id) and @is_address(id) and @is_under_hold(id)
}

// The log has an entry for each hold that an officer has placed, in any version, and none for a
// hold from the dataset or an import.
pub spec fn State.is_officers_hold(self, id: HoldId) -> Bool {
  any number: Int { @log.row(number) is some(entry) and entry.places(id) }
}

// Returns the ground of the record's oldest hold.
pub fn State.hold_on(self, id: RecordId) -> Ground? {
  claim (result is not none) == @is_under_hold(id)

  @holds.all_with_key(it => it.record, id).values().first()?.ground
}

pub fn State.has_hold_from_file(self, hold: Hold) -> Bool {
  claim result == any id: HoldId { @holds.row(id) == some(hold) and not @is_officers_hold(id) }

  for row in @holds.all_with_key(it => it.record, hold.record) {
    if row.value() == hold and @log.count_by(it => it.placed, row.key()) == 0 { return true }
  }

  false
}

pub fn State.place_hold(edit self, hold: Hold) -> HoldId {
  if not @records.has(hold.record) { fail Rejection.no_record }
  @holds_placed += 1
  id = HoldId(@holds_placed)
  @holds.insert(id, hold)
  id
}

pub fn State.release_hold(edit self, id: HoldId) -> Hold {
  hold = @holds.get(id) else fail Rejection.no_hold
  @holds.remove(id)
  hold
}

// ## Requests

pub spec fn State.has_confirmed_request(self, customer: RecordId) -> Bool {
  any id: RequestId {
    @requests.row(id) is some(request)
      and request.customer == customer
      and request.status is :retaining | :done
  }
}

// The customer has an unfinished request, which has late records to account for.
pub spec fn State.owes_letter(self, customer: RecordId) -> Bool {
  any id: RequestId {
    @requests.row(id) is some(request) and request.customer == customer and request.awaits_letter()
  }
}

pub fn State.request(self, id: RequestId) -> Request {
  @requests.get(id) else fail Rejection.no_request
}

pub fn State.was_erased(self, customer: RecordId) -> Bool {
  claim result == @has_confirmed_request(customer)

  @requests.count_by(it => it.confirmed_for, customer) > 0
}

// An earlier version erased them, so there's no telling which of their records it removed.
pub fn State.has_untraced_erasure(self, customer: RecordId) -> Bool {
  @requests.count_by(it => it.untraced_for, customer) > 0
}

pub fn State.open_request(edit self, customer: RecordId, today: time.Date) -> RequestId {
  if @records.get(customer)?.kind != some(:customer) { fail Rejection.no_customer }
  if @requests.find(it => it.active_for, customer) is some((active, _)) {
    fail Rejection.exists(active)
  }

  id = RequestId(@requests.size() + 1)
  @requests.insert(id, Request(customer, today))
  id
}

pub fn State.update_request(edit self, id: RequestId, change: fn(edit Request) fails Rejection) {
  if not @requests.update(id, change) { fail Rejection.no_request }
}

pub fn State.cancel_request(edit self, id: RequestId) {
  claim if succeeds
      and (old @requests).row(id) is some(was)
      and was.has_late_records
      and (old self).has_confirmed_request(was.customer) {
    @owes_letter(was.customer)
  }

  canceled = @request(id)
  @update_request(id, request => request.cancel())
  if canceled.has_late_records { _ = @hand_over_records(canceled.customer) }
}

// Gives a customer's imported records to their unfinished request, or else to their latest done
// one. Returns that request if the records are late.
pub fn State.hand_over_records(edit self, customer: RecordId) -> RequestId? {
  claim @has_only_handed_over(old self)
  claim if (old self).has_confirmed_request(customer) { @owes_letter(customer) }

  latest = @requests.all_with_key(it => it.confirmed_for, customer).keys().last()
  id = try (@requests.find(it => it.active_for, customer).map(row => row.0) else latest)
  are_late = latest is not none
  _ = @requests.update(id, request => request.take_records(are_late))
  if are_late { id } else { none }
}

// ## Letters

pub fn State.add_letter(edit self, id: RequestId, take letter: Letter) {
  claim @has_gained_letter(id, old self)

  @letters.insert((id, @letters.count_under(id) + 1), letter)
}

pub fn State.latest_letter(self, id: RequestId) -> Letter? {
  @letters.get((id, @letters.count_under(id)))
}

// ## The log

pub fn State.add_to_log(edit self, take entry: audit.Entry) { @log.insert(@log.size() + 1, entry) }
