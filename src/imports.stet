// Brings a shop's export into a loaded store, without undoing any erasure.
import ./audit
import ./dataset { BadRecord, Offer }
import ./holds { Hold, HoldId }
import ./records { Kind, Record, RecordId }
import ./rejection { Rejection }
import ./requests { RequestId }
import ./state { State }

pub data Counts { added: Int, skipped: Int, blanked: Int, placed: Int }

pub data Outcome {
  counts: Counts,
  placed: List<(HoldId, Hold)>,
  not_stored: List<Hold>,
  late: List<LateRecords>,
}

pub data LateRecords { request: RequestId, customer: RecordId, count: Int }

pub fn run(edit state: State, offer: Offer) -> Outcome {
  check(state, offer)
  added = select(state, offer)
  state.add_records(added)
  late = hand_over(edit state, added)
  placed = place_holds(edit state, offer.holds)
  not_stored = offer.holds.filter(hold => not state.records.has(hold.record))

  var blanked = 0
  for _, record in added { blanked += record.blanked.size }
  counts = Counts {
    added: added.size,
    skipped: offer.by_id.size - added.size,
    blanked,
    placed: placed.size,
  }

  Outcome { counts, placed, not_stored, late }
}

fn hand_over(edit state: State, added: Map<RecordId, Record>) -> List<LateRecords> {
  var counts = Map<RecordId, Int>(), late = List<LateRecords>()
  for _, record in added {
    if record.owner is some(owner) { counts.increment(owner) }
  }

  for customer, count in counts {
    request = state.hand_over_records(customer) else continue
    late.push(LateRecords { request, customer, count })
  }

  late
}

fn place_holds(edit state: State, wanted: [Hold]) -> List<(HoldId, Hold)> {
  var placed = List<(HoldId, Hold)>()
  for hold in wanted {
    if state.records.has(hold.record) and not state.has_hold(hold) {
      placed.push((state.place_hold(hold), hold))
    }
  }

  placed
}

pub fn Outcome.lines(self) -> List<Text> {
  @placed.map(((id, hold)) => audit.Event.placed(id, hold).describe())
    + @not_stored.map(hold => "no hold on {hold.record} for {hold.ground.name}: it isn't stored")
    + @late.map(late => {
      "{requests.label(late.request)} for {late.customer} got "
        + late.count.with_noun("late record", "late records")
    })
}

// ## Checking the file

fn check(state: State, offer: Offer) {
  for id, record in offer.by_id {
    if reference_problem(state, offer, id, record) is some(problem) {
      fail Rejection.bad_record(BadRecord { id, problem })
    }
  }

  for hold in offer.holds {
    if look_up(state, offer, hold.record) is none {
      fail Rejection.bad_record(BadRecord {
        id: hold.record,
        problem: "has a hold, but doesn't exist",
      })
    }
  }
}

// An address has no owner, and nor has a record that an erasure removed or cut off.
data Known { kind: Kind, owner: RecordId? }

// A stored record counts, and not the file's copy of it.
fn look_up(state: State, offer: Offer, id: RecordId) -> Known? {
  if state.records.get(id) is some(stored) {
    return Known { kind: stored.kind, owner: stored.owner }
  }

  if state.traces.get(id) is some(:removed(kind)) {
    return Known { kind, owner: offer.by_id.get(id)?.owner }
  }

  offered = try offer.by_id.get(id)
  Known { kind: offered.kind, owner: offered.owner }
}

fn reference_problem(state: State, offer: Offer, id: RecordId, record: Record) -> Text? {
  owner = try record.owner  // An address refers to nothing.
  if record.kind is not :customer and look_up(state, offer, owner)?.kind != some(:customer) {
    return "has an owner that isn't a customer"
  }

  for field in record.fields {
    target = field.target() else continue
    known = look_up(state, offer, target) else {
      // An earlier version may have removed it, and this record will be skipped.
      if state.has_untraced_erasure(owner) { continue }
      return "links to {target}, which doesn't exist"
    }

    if known.owner is some(other)
        and other != owner
        and state.records.get(id)?.owner != some(other) {
      return "links to {target}, which is another customer's"
    }
  }

  none
}

// ## What comes in

// Returns the records to add, as they'll be stored.
fn select(state: State, offer: Offer) -> Map<RecordId, Record> {
  var added = Map<RecordId, Record>()
  for id, record in offer.by_id {
    owner = record.owner else continue  // An address only comes in by a link.
    if state.records.has(id) or state.traces.has(id) or state.has_untraced_erasure(owner) {
      continue
    }

    arrived = with_lost_links_blank(state, offer, owner, record)
    for target in arrived.targets() {
      if offer.by_id.get(target) is some(address)
          and address.kind is :address
          and not state.records.has(target) {
        added[target] = address
      }
    }

    added[id] = arrived
  }

  added
}

fn with_lost_links_blank(state: State, offer: Offer, owner: RecordId, record: Record) -> Record {
  var arrived = Record { ..record, fields: [] }
  for field in record.fields {
    if field.value is :link(target) and is_lost_to(state, offer, owner, target) {
      arrived.blanked.push(field.name)
    } else {
      arrived.fields.push(field)
    }
  }

  arrived
}

// Whether a link from this customer's record would undo an erasure.
fn is_lost_to(state: State, offer: Offer, customer: RecordId, id: RecordId) -> Bool {
  trace = state.traces.get(id)
  stored = state.records.get(id) else {
    comes_back = trace is some(:removed(:address))
      and offer.by_id.get(id)?.kind == some(:address)
      and not state.was_erased(customer)
    return trace is not none and not comes_back
  }

  if stored.kind is not :address { return stored.owner is none }
  match trace {
    none => not stored.blanked.is_empty()  // An earlier version cut it off.
    some(:cut_off_address) => true

    // It came back, and is only theirs who have used it since.
    some(:removed(_)) => state.was_erased(customer) and not state.is_linked_from(id, customer)
  }
}
