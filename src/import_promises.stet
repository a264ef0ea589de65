// What an import is proved to do, in terms of the stored rows. None of it runs.
part of imports

// No stored record changes, and nothing comes back but an address for someone who was never erased.
pub spec fn undoes_nothing(before: State, after: State) -> Bool {
  every id: RecordId {
    if before.records.row(id) is not none {
      after.records.row(id) == before.records.row(id)
    } else if before.traces.row(id) is not none and after.records.row(id) is not none {
      after.is_address(id) and any customer: RecordId {
        after.is_used_by(id, customer) and not before.has_confirmed_request(customer)
      }
    } else {
      true
    }
  }
}

// Each new record is stored with the kind, owner and date that its periods depend on.
pub spec fn adds_all_new(offer: Offer, before: State, after: State) -> Bool {
  every id, record in offer.by_id {
    if is_new(before, id, record) {
      after.records.row(id) is some(stored)
        and stored.kind == record.kind
        and stored.owner == record.owner
        and stored.date == record.date
    }
  }
}

pub spec fn is_new(state: State, id: RecordId, record: Record) -> Bool {
  record.owner is some(owner)
    and state.records.row(id) is none
    and state.traces.row(id) is none
    and not state.has_untraced_erasure(owner)
}

// Each of the file's holds is in force if its record is stored, and would be even if every hold
// that an officer placed were released.
pub spec fn places_all(wanted: [Hold], after: State) -> Bool {
  every hold in wanted {
    after.records.row(hold.record) is none or any id: HoldId {
      after.holds.row(id) == some(hold) and not after.is_officers_hold(id)
    }
  }
}

// ## For the proofs

spec fn arrives_as(state: State, offer: Offer, record: Record, arrived: Record) -> Bool {
  record.owner is some(owner)
    and arrived.kind == record.kind
    and arrived.owner == record.owner
    and arrived.date == record.date
    and every id: RecordId {
      if arrived.links_to(id) { record.links_to(id) and is_open_to(state, offer, owner, id) }
    }
}

spec fn is_open_to(state: State, offer: Offer, customer: RecordId, id: RecordId) -> Bool {
  if state.records.row(id) is some(stored) {
    return stored.kind is :address or stored.owner is not none
  }

  state.traces.row(id) is none
    or (is_missing_address(state, offer, id) and not state.has_confirmed_request(customer))
}

spec fn is_missing_address(state: State, offer: Offer, id: RecordId) -> Bool {
  state.records.row(id) is none and offer.by_id.get(id) is some(record) and record.kind is :address
}

// Each record is new and brings its addresses along, or is one of those addresses.
spec fn is_selection(state: State, offer: Offer, added: Map<RecordId, Record>) -> Bool {
  every id, arrived in added {
    offer.by_id.get(id) is some(record)
      and if is_missing_address(state, offer, id) {
        arrived == record and any _, user in added { user.links_to(id) }
      } else {
        is_new(state, id, record)
          and arrives_as(state, offer, record, arrived)
          and every target: RecordId {
            if arrived.links_to(target) and is_missing_address(state, offer, target) {
              added.has(target)
            }
          }
      }
  }
}

spec fn has_all_new(state: State, offer: Offer, added: Map<RecordId, Record>) -> Bool {
  every id, record in offer.by_id {
    if is_new(state, id, record) { added.has(id) }
  }
}

proof fn selection_is_harmless(
  before: State,
  after: State,
  offer: Offer,
  added: Map<RecordId, Record>,
) {
  require is_selection(before, offer, added), after.has_gained(added, before)

  claim undoes_nothing(before, after)
}

proof fn selection_fits(before: State, after: State, offer: Offer, added: Map<RecordId, Record>) {
  require before.is_sound(),
    references.are_checked(before, offer),
    has_all_new(before, offer, added)
  require is_selection(before, offer, added), after.has_gained(added, before)

  claim after.is_sound()
}
