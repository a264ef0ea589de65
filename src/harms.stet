// The harms that NOTES.md rules out. Each is stated by itself, and then proved of any erasure that
// keeps the promises, so that a slip in those would show.
part of promises

pub proof fn no_held_record_changes(erasure: Erasure, after: State, hold_id: HoldId, id: RecordId) {
  require erasure.ends_in(after)

  claim if erasure.before.holds.row(hold_id) is some(hold)
      and (hold.record == id or erasure.before.is_owned_by(id, hold.record)) {
    after.records.row(id) == erasure.before.records.row(id)
  }
}

// Nor does anything that their records link to.
pub proof fn no_other_customers_record_changes(
  erasure: Erasure,
  after: State,
  id: RecordId,
  other: RecordId,
) {
  require erasure.before.is_sound(), erasure.ends_in(after)
  require erasure.before.is_owned_by(id, other), other != erasure.customer

  claim every reached: RecordId {
    if reached == id or erasure.before.has_link(id, reached) {
      after.records.row(reached) == erasure.before.records.row(reached)
    }
  }
}

// Nor does any value of an address that such a field links to.
pub proof fn nothing_goes_inside_its_period(
  erasure: Erasure,
  after: State,
  id: RecordId,
  record: Record,
  field: Field,
  rule: Rule,
) {
  require erasure.before.is_sound(), erasure.ends_in(after)
  require erasure.before.records.row(id) == some(record), record.owner is not none
  require record.fields.has(field), erasure.policy.retention.has(rule)
  require rule.kind == record.kind, rule.fields.has(field.name)
  require record.date is some(date) and erasure.today <= rule.last_day(date)

  claim after.records.row(id) is some(rest) and rest.has_value_of(field)
  claim if field.value is :link(target)
      and erasure.before.records.row(target) is some(address)
      and address.kind is :address {
    every line in address.fields {
      after.records.row(target) is some(rest) and rest.has_value_of(line)
    }
  }

  if record.date is some(date) {
    prove erasure.period_ends(id, field.name, rule.last_day(date))
    prove erasure.leaves(id, after.records.row(id))
    if field.value is :link(target) {
      prove erasure.link_period_ends(target, rule.last_day(date))
      prove erasure.leaves(target, after.records.row(target))
    }
  }
}

pub proof fn no_reference_breaks(erasure: Erasure, after: State) {
  require erasure.before.is_sound(), erasure.ends_in(after)

  claim after.is_sound()

  prove every id: RecordId {
    every rest: Record {
      if after.records.row(id) == some(rest) { rest.fits_into(after.records.contents()) }
    }
  } by {
    still_fits(erasure, after, id, rest)
  }
}

pub proof fn the_store_stays_valid(erasure: Erasure, after: State) {
  require erasure.before.is_valid(), erasure.ends_in(after)
  require identical(after.holds, erasure.before.holds), after.is_loaded == erasure.before.is_loaded
  require after.logs_no_unused_hold_id()

  claim after.is_as_valid_as(erasure.before)

  no_reference_breaks(erasure, after)
  prove if erasure.before.is_dated() { after.is_dated() }
}

// ## For the proofs

proof fn still_fits(erasure: Erasure, after: State, id: RecordId, rest: Record) {
  require erasure.before.is_sound(), erasure.ends_in(after), after.records.row(id) == some(rest)

  claim rest.fits_into(after.records.contents())

  prove every link in rest.fields {
    every target: RecordId {
      if link.value == :link(target) {
        after.records.row(target) is some(found) and rest.may_link_to(found)
      }
    }
  } by {
    link_still_works(erasure, after, id, rest, link, target)
  }
}

proof fn link_still_works(
  erasure: Erasure,
  after: State,
  id: RecordId,
  rest: Record,
  link: Field,
  target: RecordId,
) {
  require erasure.before.is_sound(), erasure.ends_in(after), after.records.row(id) == some(rest)
  require rest.fields.has(link), link.value == :link(target)

  claim after.records.row(target) is some(found) and rest.may_link_to(found)

  prove erasure.leaves(id, rest) and erasure.leaves(target, after.records.row(target))
  prove erasure.before.has_link(id, target)

  if erasure.before.records.row(id) is some(was) {
    prove was.fits_into(erasure.before.records.contents())
    prove erasure.before.records.row(target) is some(first) and was.may_link_to(first)
    if erasure.may_touch(id) {
      prove erasure.excuses(id, was, link)
      prove erasure.must_keep(id, link)
      prove any field in was.fields { erasure.must_keep(id, field) }
      if not erasure.before.leads_to_held_address(link) and link.restricted_until is some(until) {
        prove erasure.link_period_ends(target, until)
      }
    }
  }
}
