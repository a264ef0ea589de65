// All that an erasure request is about: a customer's own records, and the addresses that they link
// to. Nothing else can get into a plan.
import ./holds { Ground }
import ./records { Record, RecordId }
import ./state { State }

pub data Dossier { customer: RecordId, entries: Map<RecordId, Entry> }

pub data Entry {
  record: Record,
  hold: Ground?,    // The record is under a hold, or its customer is.
  is_shared: Bool,  // It's an address that another customer's record links to.
}

pub fn gather(state: State, customer: RecordId) -> Dossier {
  // It has the customer's own records, as they're stored, and otherwise only what those link to.
  claim every id, entry in result.entries {
    state.records.row(id) == some(entry.record)
      and (entry.record.owner == some(customer) or is_linked_from_own(state, id, customer))
  }

  claim every id: RecordId {
    if state.records.row(id) is some(record) and record.owner == some(customer) {
      result.entries.has(id)
    }
  }

  // No hold on a record or on its customer is overlooked.
  claim every id, entry in result.entries {
    if state.is_under_hold(id)
        or (entry.record.owner == some(customer) and state.is_under_hold(customer)) {
      entry.hold is not none
    }
  }

  var entries = Map<RecordId, Entry>()
  customer_hold = state.hold_on(customer)
  owned = state.records_of(customer)
  for (id, record) in owned {
    entries[id] = Entry { record, hold: state.hold_on(id) else customer_hold, is_shared: false }
  }

  // A link is followed to an address, and never from an address to whoever else uses it.
  for (_, record) in owned {
    for id in record.targets() {
      if entries.has(id) { continue }
      address = state.records.get(id) else panic("no link is broken")
      is_shared = state.is_linked_from_others(id, customer)
      entries[id] = Entry { record: address, hold: state.hold_on(id), is_shared }
    }
  }

  Dossier { customer, entries }
}

spec fn is_linked_from_own(state: State, id: RecordId, customer: RecordId) -> Bool {
  any own: RecordId {
    state.records.row(own) is some(record)
      and record.owner == some(customer)
      and record.targets().has(id)
  }
}
