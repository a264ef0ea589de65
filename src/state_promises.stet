// What's proved of every store, and the terms for what a change does to one. None of it runs.
part of state

// ## A valid store

// What the proofs of an erasure rely on. It's true of a new store, and every change keeps it true.
pub spec fn State.is_valid(self) -> Bool {
  @is_sound()
    and @holds_are_on_records()
    and @logs_no_unused_hold_id()
    and (@is_loaded or every id: RecordId { @records.row(id) is none })
}

pub spec fn State.is_sound(self) -> Bool { records.fit_together(@records.contents()) }

pub spec fn State.holds_are_on_records(self) -> Bool {
  every id: HoldId {
    if @holds.row(id) is some(hold) { @records.row(hold.record) is not none }
  }
}

pub spec fn State.logs_no_unused_hold_id(self) -> Bool {
  every id: HoldId {
    if @is_officers_hold(id) { Int(id) <= @holds_placed }
  }
}

// No value of a customer's escapes a period for want of a date. This is apart from `is_valid`,
// since the first version of this program could save a store that it's false of.
pub spec fn State.is_dated(self) -> Bool {
  every id: RecordId {
    if @records.row(id) is some(record)
        and record.owner is not none
        and not record.fields.is_empty() {
      record.date is not none
    }
  }
}

pub spec fn State.is_as_valid_as(self, before: State) -> Bool {
  if before.is_valid() { @is_valid() and (@is_dated() or not before.is_dated()) }
}

pub proof fn new_state_is_valid() { claim State {}.is_valid() and State {}.is_dated() }

// ## Before and after a change

pub spec fn State.has_gained(self, added: Map<RecordId, Record>, before: State) -> Bool {
  every id: RecordId {
    @records.row(id) == (added.get(id) else before.records.row(id))
  }
}

// No trace is lost, and no record goes without one.
pub spec fn State.remembers_ids_of(self, before: State) -> Bool {
  every id: RecordId {
    was_removed = before.records.row(id) is not none and @records.row(id) is none
    if was_removed or before.traces.row(id) is not none { @traces.row(id) is not none }
  }
}

pub spec fn State.has_only_gained_holds(self, wanted: [Hold], before: State) -> Bool {
  every id: HoldId {
    @holds.row(id) == before.holds.row(id)
      or (before.holds.row(id) is none and @holds.row(id) is some(hold) and wanted.has(hold))
  }
}

pub spec fn State.owes_letters_for_additions(self, before: State) -> Bool {
  every id: RecordId {
    if before.records.row(id) is none
        and @records.row(id) is some(record)
        and record.owner is some(owner)
        and before.has_confirmed_request(owner) {
      @owes_letter(owner)
    }
  }
}

pub spec fn State.has_only_handed_over(self, before: State) -> Bool {
  every id: RequestId {
    match before.requests.row(id) {
      some(was) => @requests.row(id) is some(request) and request.has_only_taken_records(was)
      none => @requests.row(id) is none
    }
  }
}

pub spec fn State.has_gained_letter(self, id: RequestId, before: State) -> Bool {
  @letters.count_in(:under(id)) > before.letters.count_in(:under(id))
}
