// All that an erasure request is about: a customer's own records, and the addresses that they link
// to. Nothing else can get into a plan.
import ./holds { Ground }
import ./records { Record, RecordId }
import ./state { State }

pub data Dossier { customer: RecordId, entries: Map<RecordId, Entry> }

pub data Entry {
  record: Record,
  hold: Ground?,    // The record is under a hold, or its customer is.
  is_shared: Bool,  // It's an address that another customer's record links to.
}

pub fn gather(state: State, customer: RecordId) -> Dossier {
  claim result.is_true_to(state, customer)

  // No link brings in another customer's record.
  claim if state.is_sound() {
    every id, _ in result.entries { state.is_owned_by(id, customer) != state.is_address(id) }
  }

  var entries = own_entries(state, customer)

  // A link is followed to an address, and never from an address to whoever else uses it.
  targets = targets_of(entries)
  prove every id: RecordId { targets.has(id) == state.is_used_by(id, customer) }
  for id in targets {
    invariant every key, entry in entries { entry.is_true_to(state, key, customer) }
    invariant every key: RecordId {
      entries.has(key)
        == (state.is_owned_by(key, customer)
          or (state.is_used_by(key, customer) and not _rest.has(key)))
    }

    if entries.has(id) { continue }
    address = state.records.get(id) else panic("no link is broken")
    is_shared = state.finds_used_by_others(id, customer)
    entries[id] = Entry { record: address, hold: state.hold_on(id), is_shared }
  }

  Dossier { customer, entries }
}

fn own_entries(state: State, customer: RecordId) -> Map<RecordId, Entry> {
  claim every id: RecordId { result.has(id) == state.is_owned_by(id, customer) }
  claim every id, entry in result { entry.is_true_to(state, id, customer) }

  var entries = Map<RecordId, Entry>()
  customer_hold = state.hold_on(customer)
  for (id, record) in state.records_of(customer) {
    entries[id] = Entry { record, hold: state.hold_on(id) else customer_hold, is_shared: false }
  }

  entries
}

fn targets_of(entries: Map<RecordId, Entry>) -> Set<RecordId> {
  claim every id: RecordId {
    result.has(id) == any _, entry in entries { entry.record.links_to(id) }
  }

  var targets = Set<RecordId>()
  for _, entry in entries { targets.extend(entry.record.targets()) }
  targets
}

// It has the customer's own records and what those link to, and nothing else.
pub spec fn Dossier.is_true_to(self, state: State, customer: RecordId) -> Bool {
  @customer == customer and every id: RecordId {
    is_relevant = state.is_owned_by(id, customer) or state.is_used_by(id, customer)
    match @entries.get(id) {
      some(entry) => is_relevant and entry.is_true_to(state, id, customer)
      none => not is_relevant
    }
  }
}

// The record is as it's stored. No hold or sharing is overlooked, and none is made up.
pub spec fn Entry.is_true_to(self, state: State, id: RecordId, customer: RecordId) -> Bool {
  is_own = state.is_owned_by(id, customer)
  is_held = state.is_under_hold(id) or (is_own and state.is_under_hold(customer))
  state.records.row(id) == some(@record)
    and (@hold is not none) == is_held
    and @is_shared == (not is_own and state.is_used_by_others(id, customer))
}
