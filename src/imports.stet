// Brings a shop's export into a loaded store, without undoing any erasure.
part import_promises

import ./audit
import ./dataset { Offer }
import ./holds { Hold, HoldId }
import ./records { Record, RecordId }
import ./references
import ./rejection { Rejection }
import ./requests { RequestId }
import ./state { State }

pub data Counts { added: Int, skipped: Int, blanked: Int, placed: Int }

pub data Outcome {
  counts: Counts,
  placed: List<(HoldId, Hold)>,
  not_stored: List<Hold>,
  late: List<LateRecords>,
}

pub data LateRecords { request: RequestId, customer: RecordId, count: Int }

pub fn run(edit state: State, offer: Offer) -> Outcome {
  claim if succeeds { undoes_nothing(old state, state) }
  claim if succeeds { adds_all_new(offer, old state, state) }
  claim if succeeds { state.is_as_valid_as(old state) }
  claim if succeeds and (old state).logs_no_unused_hold_id() { places_all(offer.holds, state) }
  claim if succeeds { state.has_only_gained_holds(offer.holds, old state) }
  claim if succeeds {
    state.has_only_handed_over(old state) and state.owes_letters_for_additions(old state)
  }

  claim identical(state.traces, (old state).traces) and identical(state.log, (old state).log)

  references.check(state, offer) catch bad { fail Rejection.bad_record(bad) }
  added = select(state, offer)
  spec before = state
  state.add_records(added)
  proof selection_is_harmless(before, state, offer, added)
  prove if before.is_sound() { state.is_sound() } by { selection_fits(before, state, offer, added) }

  late = hand_over(edit state, added)
  placed = place_holds(edit state, offer.holds)
  not_stored = offer.holds.filter(hold => not state.records.has(hold.record))

  var blanked = 0
  for _, record in added { blanked += record.blanked.size }
  counts = Counts {
    added: added.size,
    skipped: offer.by_id.size - added.size,
    blanked,
    placed: placed.size,
  }

  Outcome { counts, placed, not_stored, late }
}

fn hand_over(edit state: State, added: Map<RecordId, Record>) -> List<LateRecords> {
  claim state.has_only_handed_over(old state)
  claim every _, record in added {
    if record.owner is some(owner) and (old state).has_confirmed_request(owner) {
      state.owes_letter(owner)
    }
  }

  var counts = Map<RecordId, Int>(), late = List<LateRecords>()
  for _, record in added {
    if record.owner is some(owner) { counts.increment(owner) }
  }

  prove every _, record in added {
    if record.owner is some(owner) { counts.has(owner) }
  }

  for customer, count in counts {
    invariant state.has_only_handed_over(old state)
    invariant every owner, _ in counts {
      _rest.has(owner) or state.owes_letter(owner) or not (old state).has_confirmed_request(owner)
    }

    request = state.hand_over_records(customer) else continue
    late.push(LateRecords { request, customer, count })
  }

  late
}

fn place_holds(edit state: State, wanted: [Hold]) -> List<(HoldId, Hold)> {
  claim if succeeds and (old state).logs_no_unused_hold_id() { places_all(wanted, state) }
  claim if succeeds { state.has_only_gained_holds(wanted, old state) }
  claim if (old state).holds_are_on_records() { state.holds_are_on_records() }
  claim if (old state).logs_no_unused_hold_id() { state.logs_no_unused_hold_id() }

  var placed = List<(HoldId, Hold)>()
  for hold in wanted {
    if state.records.has(hold.record) and not state.has_hold_from_file(hold) {
      placed.push((state.place_hold(hold), hold))
    }
  }

  placed
}

pub fn Outcome.lines(self) -> List<Text> {
  @placed.map(((id, hold)) => audit.Event.placed(id, hold).describe())
    + @not_stored.map(hold => "no hold on {hold.record} for {hold.ground.name}: it isn't stored")
    + @late.map(late => {
      "{requests.label(late.request)} for {late.customer} got "
        + late.count.with_noun("late record", "late records")
    })
}

// ## What comes in

// Returns the records to add, as they'll be stored.
fn select(state: State, offer: Offer) -> Map<RecordId, Record> {
  claim is_selection(state, offer, result) and has_all_new(state, offer, result)

  var added = Map<RecordId, Record>()
  for id, record in offer.by_id {
    invariant is_selection(state, offer, added)
    invariant every key, offered in offer.by_id {
      if is_new(state, key, offered) { added.has(key) != _rest.has(key) }
    }

    owner = record.owner else continue  // An address only comes in by a link.
    if state.records.has(id) or state.traces.has(id) or state.has_untraced_erasure(owner) {
      continue
    }

    arrived = with_lost_links_blank(state, offer, owner, record)
    bring_addresses(state, offer, arrived, edit added)
    added[id] = arrived
  }

  added
}

fn bring_addresses(state: State, offer: Offer, user: Record, edit added: Map<RecordId, Record>) {
  claim every id: RecordId {
    is_brought = user.links_to(id) and is_missing_address(state, offer, id)
    added.get(id) == if is_brought { offer.by_id.get(id) } else { (old added).get(id) }
  }

  targets = user.targets()
  for at, target in targets {
    invariant every id: RecordId {
      is_brought = targets[..at].has(id) and is_missing_address(state, offer, id)
      added.get(id) == if is_brought { offer.by_id.get(id) } else { (old added).get(id) }
    }

    address = offer.by_id.get(target) else continue
    if address.kind is :address and not state.records.has(target) { added[target] = address }
  }
}

fn with_lost_links_blank(state: State, offer: Offer, owner: RecordId, record: Record) -> Record {
  claim if record.owner == some(owner) { arrives_as(state, offer, record, result) }

  var arrived = Record { ..record, fields: [] }
  for field in record.fields {
    if field.value is :link(target) and is_lost_to(state, offer, owner, target) {
      arrived.blanked.push(field.name)
    } else {
      arrived.fields.push(field)
    }
  }

  arrived
}

// Whether a link from this customer's record would undo an erasure.
fn is_lost_to(state: State, offer: Offer, customer: RecordId, id: RecordId) -> Bool {
  claim result or is_open_to(state, offer, customer, id)

  trace = state.traces.get(id)
  stored = state.records.get(id) else {
    comes_back = trace is some(:removed(:address))
      and offer.by_id.get(id)?.kind == some(:address)
      and not state.was_erased(customer)
    return trace is not none and not comes_back
  }

  if stored.kind is not :address { return stored.owner is none }
  match trace {
    none => not stored.blanked.is_empty()  // A blank shows that an earlier version cut it off.
    some(:cut_off_address) => true

    // It has come back, but not for an erased customer, unless they've used it since.
    some(:removed(_)) => state.was_erased(customer) and not state.finds_used_by(id, customer)
  }
}
