// The rules that every change has to follow before it's saved. They look only at the State before
// and after it, and use nothing of the planner's, so that they'd stop a mistake in a plan.
import time
import server/saved_state
import ./audit
import ./calendar
import ./policy { Policy, Rule }
import ./records { Field, Record, RecordId }
import ./state { State }

pub fn guard(before: State, after: State, edit tx: saved_state.Tx) {
  tx.guard_rule("the log is only added to", after.log.all_old_rows(before.log, _ => false))
  tx.guard_rule("no reference is broken", references_hold(before, after))
  if not before.is_loaded { return }

  tx.guard_rule("a hold stays until its release is logged", holds_stay(before, after))
  tx.guard_rule("a trace stays for good", traces_stay(before, after))
  tx.guard_rule("only a letter settles a late record", late_records_wait(before, after))
  if logged_event(before, after) is some(:imported(_)) {
    is_harmless = after.records.all_changes(before.records, (id, previous, current) => {
      previous is none and current is some(record) and may_arrive(before, after, id, record)
    })

    return tx.guard_rule("an import only adds records, and evades no erasure", is_harmless)
  }

  holds_are_respected = after.records.all_changes(before.records, (id, previous, _) => {
    previous is none or previous is some(record) and not is_held(before, id, record)
  })

  tx.guard_rule("a record under a hold isn't changed", holds_are_respected)
  tx.guard_rule("a removed record leaves a trace", removals_are_traced(before, after))

  customer = confirmed_customer(before, after)
  only_theirs = after.records.all_changes(before.records, (id, previous, _) => {
    customer is some(owner)
      and previous is some(record)
      and belongs_only_to(before, id, record, owner)
  })

  tx.guard_rule("only a verified customer's own records change, on confirmation", only_theirs)
}

fn references_hold(before: State, after: State) -> Bool {
  records_fit = after.records.all_changes(before.records, (id, previous, current) => match current {
    some(record) => record.targets().all(target => after.records.has(target))
      and (record.owner is none or record.owner is some(owner) and after.records.has(owner))

    // Owners and requests refer only to customers, whose numbers always stay.
    none => previous?.kind != some(:customer)
      and after.records.count_by(it => it.target, id) == 0
      and after.holds.count_by(it => it.record, id) == 0
  })

  records_fit
    and after.holds.all_new_values(before.holds, hold => hold.record, id => after.records.has(id))
}

fn holds_stay(before: State, after: State) -> Bool {
  event = logged_event(before, after)
  after.holds.all_changes(before.holds, (id, previous, current) => {
    hold = previous else return true
    current is none and event == some(:released(id, hold))
  })
}

fn traces_stay(before: State, after: State) -> Bool {
  after.traces.all_changes(before.traces, (_, _, current) => current is not none)
}

fn removals_are_traced(before: State, after: State) -> Bool {
  after.records.all_changes(
    before.records,
    (id, _, current) => current is not none or after.traces.has(id),
  )
}

fn is_held(state: State, id: RecordId, record: Record) -> Bool {
  if has_hold(state, id, record) { return true }
  record.kind is :address
    and state.records
      .all_with_key(it => it.target, id)
      .to_list()
      .any(((user, linking)) => has_hold(state, user, linking))
}

fn has_hold(state: State, id: RecordId, record: Record) -> Bool {
  state.holds.count_by(it => it.record, id) > 0
    or (record.owner is some(owner) and state.holds.count_by(it => it.record, owner) > 0)
}

fn logged_event(before: State, after: State) -> audit.Event? {
  after.log.get(before.log.size() + 1)?.event
}

// Returns the customer whose erasure this change logs as confirmed, if their identity was verified.
fn confirmed_customer(before: State, after: State) -> RecordId? {
  some(:confirmed(id, _)) = logged_event(before, after) else return none
  request = try before.requests.get(id)
  if request.status is :verified | :retaining { request.customer } else { none }
}

fn belongs_only_to(state: State, id: RecordId, record: Record, customer: RecordId) -> Bool {
  if record.kind is not :address { return record.owner == some(customer) }
  users = state.records.all_with_key(it => it.target, id).values()
  not users.is_empty() and users.all(user => user.owner == some(customer))
}

// ## Imports

fn may_arrive(before: State, after: State, id: RecordId, record: Record) -> Bool {
  if before.traces.has(id) {
    users = after.records.all_with_key(it => it.target, id).values()
    return record.kind is :address
      and users.any(user => user.owner is some(owner) and not before.was_erased(owner))
  }

  owner = record.owner else return true
  not before.was_erased(owner) or awaits_letter(after, owner)
}

fn late_records_wait(before: State, after: State) -> Bool {
  after.requests.all_changes(before.requests, (id, previous, _) => {
    request = previous else return true
    not request.has_late_records
      or awaits_letter(after, request.customer)
      or after.letters.count_under(id) > before.letters.count_under(id)
  })
}

fn awaits_letter(state: State, customer: RecordId) -> Bool {
  state.requests.find(it => it.active_for, customer) is some((_, request))
    and request.has_late_records
}

// ## Retention

// The policy isn't stored, so the store can't run this rule. `commands.run` does.
pub fn guard_retention(before: State, after: State, policy: Policy, edit tx: saved_state.Tx) {
  today = calendar.day_of(tx.now)
  nothing_early = after.records.all_changes(before.records, (id, previous, current) => {
    record = previous else return true
    is_address_in_use = record.kind is :address and after.records.count_by(it => it.target, id) > 0
    record.fields.all(field => {
      is_retained =
        is_address_in_use or policy.retention.any(rule => protects(rule, record, field, today))
      not is_retained or (has_value(current, field) and current?.date == record.date)
    })
  })

  tx.guard_rule("nothing is erased while a retention period covers it", nothing_early)
}

fn protects(rule: Rule, record: Record, field: Field, today: time.Date) -> Bool {
  if rule.kind != record.kind or not rule.fields.has(field.name) { return false }
  date = record.date else return false
  (month, day) = if rule.from is :year_end { (12, 31) } else { (Int(date.month), Int(date.day)) }
  months_passed = 12 * (today.year - date.year) + today.month - month
  (months_passed, Int(today.day)) <= (12 * rule.years + rule.months, day)
}

fn has_value(record: Record?, field: Field) -> Bool {
  record is some(left) and left.fields.any(it => it.name == field.name and it.value == field.value)
}
