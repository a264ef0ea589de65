// Checks what a file's records and holds refer to. A first load is checked as an import into an
// empty store would be.
import ./dataset { BadRecord, Offer }
import ./imports { is_new }
import ./records { Record, RecordId }
import ./state { State }

pub fn check(state: State, offer: Offer) {
  claim if succeeds { are_checked(state, offer) }

  for id, record in offer.by_id {
    if reference_problem(state, offer, id, record) is some(problem) {
      fail BadRecord { id, problem }
    }
  }

  for hold in offer.holds {
    if look_up(state, offer, hold.record) is none {
      fail BadRecord { id: hold.record, problem: "has a hold, but doesn't exist" }
    }
  }
}

// An address has no owner, and nor has a record that an erasure removed or cut off.
data Known { is_customer: Bool, owner: RecordId? }

// A stored record counts, and not the file's copy of it.
fn look_up(state: State, offer: Offer, id: RecordId) -> Known? {
  if state.records.get(id) is some(stored) {
    return Known { is_customer: stored.kind is :customer, owner: stored.owner }
  }

  if state.traces.has(id) {
    return Known { is_customer: false, owner: offer.by_id.get(id)?.owner }
  }

  offered = try offer.by_id.get(id)
  Known { is_customer: offered.kind is :customer, owner: offered.owner }
}

// An address is the only thing that two customers may have in common.
fn reference_problem(state: State, offer: Offer, id: RecordId, record: Record) -> Text? {
  claim if result is none and offer.by_id.get(id) == some(record) and is_new(state, id, record) {
    is_checked(state, offer, record)
  }

  owner = try record.owner  // An address refers to nothing.
  if record.kind is not :customer and look_up(state, offer, owner)?.is_customer != some(true) {
    return "has an owner that isn't a customer"
  }

  for field in record.fields {
    :link(target) = field.value else continue
    known = look_up(state, offer, target) else {
      // An earlier version may have removed it, and this record will be skipped.
      if state.has_untraced_erasure(owner) { continue }
      return "links to {target}, which doesn't exist"
    }

    if known.owner is some(other)
        and other != owner
        and state.records.get(id)?.owner != some(other) {
      return "links to {target}, which is another customer's"
    }
  }

  none
}

// ## For claims

spec fn stored_or_offered(state: State, offer: Offer, id: RecordId) -> Record? {
  if state.records.row(id) is some(stored) { return stored }
  if state.traces.row(id) is none { offer.by_id.get(id) } else { none }
}

// What `check` finds of a record that's to be added.
spec fn is_checked(state: State, offer: Offer, record: Record) -> Bool {
  record.owner is some(owner)
    and stored_or_offered(state, offer, owner) is some(customer)
    and customer.kind is :customer
    and every id: RecordId {
      if record.links_to(id) {
        match stored_or_offered(state, offer, id) {
          some(target) => target.owner is none or target.owner == record.owner
          none => state.traces.row(id) is not none
        }
      }
    }
}

pub spec fn are_checked(state: State, offer: Offer) -> Bool {
  every id, record in offer.by_id {
    if is_new(state, id, record) { is_checked(state, offer, record) }
  }
}
