// What every command is proved to do to the records, the holds, the requests and the log.
part of commands

// Only a confirmation changes records, and then just as promises.stet says. An import only adds.
spec fn obeys(
  before: State,
  after: State,
  command: Command,
  policy: Policy,
  today: time.Date,
) -> Bool {
  if command is :confirm(id, code) and not is_repeat(before, command) {
    erasure.is_carried_out(before, after, id, code, policy, today)
  } else if command is :import(offer) {
    imports.undoes_nothing(before, after)
      and imports.adds_all_new(offer.value, before, after)
      and after.owes_letters_for_additions(before)
  } else {
    identical(after.records, before.records)
  }
}

spec fn is_repeat(state: State, command: Command) -> Bool {
  command is :confirm(id, code) and state.latest_letter(id) is some(letter) and letter.code == code
}

// HOLD and IMPORT store their holds, and each stays until a RELEASE names it. Whatever HOLD places
// counts as an officer's.
spec fn keeps_holds(before: State, after: State, command: Command) -> Bool {
  if command is :import(offer) {
    return (imports.places_all(offer.holds, after) or not before.is_valid())
      and after.has_only_gained_holds(offer.holds, before)
  }

  is_placed = if command is :hold(hold) {
    any id: HoldId { after.holds.row(id) == some(hold) }
  }

  is_placed and every id: HoldId {
    match command {
      :release(ended) if ended == id => after.holds.row(id) is none
      :hold(hold) if before.holds.row(id) is none => after.holds.row(id) is none
        or (after.holds.row(id) == some(hold) and after.is_officers_hold(id))
      else => after.holds.row(id) == before.holds.row(id)
    }
  }
}

// A request keeps its customer, and is open to erasure only while its latest check is a pass. That
// goes for a done one too, which only late records reopen.
spec fn heeds_checks(before: State, after: State, command: Command) -> Bool {
  every id: RequestId {
    if after.requests.row(id) is some(request) {
      was = before.requests.row(id)
      has_passed = match command {
        :verify(checked, _, outcome) if checked == id => outcome
        else => was is some(earlier) and earlier.status is :verified | :retaining
      }

      keeps_customer = if was is some(earlier) { request.customer == earlier.customer }
      keeps_customer
        and if was is some(earlier) and earlier.status is :done {
          request == earlier
            or (command is :import(_) | :cancel(_) and request.has_only_taken_records(earlier))
        } else {
          has_passed or request.status is not :verified | :retaining | :done
        }
    }
  }
}

// A request with late records stays unfinished, until it gets a letter or another takes them over.
spec fn follows_up_late_records(before: State, after: State, command: Command) -> Bool {
  every id: RequestId {
    if before.requests.row(id) is some(was) and was.awaits_letter() {
      match command {
        :confirm(confirmed, _) if confirmed == id and not is_repeat(before, command) =>
          after.has_gained_letter(id, before)
        :cancel(canceled) if canceled == id =>
          after.owes_letter(was.customer) or not before.has_confirmed_request(was.customer)
        else => after.requests.row(id) is some(request) and request.awaits_letter()
      }
    }
  }
}

// A customer who has been erased always counts as erased.
spec fn keeps_confirmations(before: State, after: State) -> Bool {
  every id: RequestId {
    if before.requests.row(id) is some(was) and was.status is :retaining | :done {
      after.requests.row(id) is some(request) and request.status is :retaining | :done
    }
  }
}

// The log keeps all that it had. Unless the command is a repeat, it gains one entry.
spec fn is_logged(
  before: State,
  after: State,
  command: Command,
  officer: Str,
  now: Moment,
) -> Bool {
  every number: Int {
    if number == before.log.size() + 1 and not is_repeat(before, command) {
      before.log.row(number) is none
        and after.log.row(number) is some(entry)
        and entry == (audit.Entry { at: now, officer, event: entry.event })
        and says_no_more_than(entry.event, command, before)
    } else {
      after.log.row(number) == before.log.row(number)
    }
  }
}

// An event's only text is the id of a stored record, so it has no field's value, even one that the
// officer typed. Each part is spelled out, so that a new one can't be filled in unnoticed.
spec fn says_no_more_than(event: audit.Event, command: Command, before: State) -> Bool {
  match event {
    :opened(_, customer) => command == :open(customer) and before.records.row(customer) is not none
    :checked(id, method, has_passed) => command == :verify(id, method, has_passed)
    :confirmed(id, tally) => command is :confirm(confirmed, _)
      and confirmed == id
      and tally
        == Tally { deleted: tally.deleted, blanked: tally.blanked, restricted: tally.restricted }
    :canceled(id) => command == :cancel(id)
    :placed(_, hold) => command == :hold(hold)
      and hold == (Hold { record: hold.record, ground: hold.ground })
      and before.records.row(hold.record) is not none
    :released(id, hold) => command == :release(id) and before.holds.row(id) == some(hold)
    :imported(counts) => command is :import(_)
      and counts == imports.Counts {
        added: counts.added,
        skipped: counts.skipped,
        blanked: counts.blanked,
        placed: counts.placed,
      }
  }
}
