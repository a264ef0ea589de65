// The commands that write. Each one edits a draft of the State, which is discarded if the command
// is rejected.
part command_promises

import time
import server/saved_state
import ./audit
import ./calendar
import ./erasure
import ./holds { Hold, HoldId }
import ./imports
import ./plan { Tally }
import ./policy { Policy }
import ./protocol { Command, Reply }
import ./requests { RequestId }
import ./safeguards
import ./state { State }

pub fn run(
  edit state: State,
  edit tx: saved_state.Tx,
  command: Command,
  policy: Policy,
  officer: Str,
) -> Reply {
  spec today = calendar.day_of((old tx).now)
  claim if succeeds { obeys(old state, state, command, policy, today) }
  claim if succeeds { state.is_as_valid_as(old state) }
  claim if succeeds { keeps_holds(old state, state, command) }
  claim if succeeds { heeds_checks(old state, state, command) }
  claim if succeeds { state.remembers_ids_of(old state) }
  claim if succeeds { follows_up_late_records(old state, state, command) }
  claim if succeeds { keeps_confirmations(old state, state) }
  claim if succeeds { is_logged(old state, state, command, officer, (old tx).now) }
  claim if command is :confirm(id, code)
      and erasure.is_on_offer(old state, id, code, policy, today) {
    succeeds
  }

  claim if succeeds and command is :confirm(id, _) and not is_repeat(old state, command) {
    any erasure.confirm(_, asked, _, _, _) returned confirmation {
      asked == id
        and result.lines == confirmation.letter
        and result.address == some(confirmation.address)
    }
  }

  // No value can reach the process's own log from here.
  claim never uses Log
  claim never uses Stdout

  // An officer whose reply was lost can send the same confirmation again, for the saved letter.
  if command is :confirm(id, code)
      and state.latest_letter(id) is some(letter)
      and letter.code == code {
    return Reply { lines: letter.lines, summary: "already confirmed {requests.label(id)}" }
  }

  before = copy state
  var reply = Reply { summary: "" }
  event = apply(edit state, command, policy, calendar.day_of(tx.now), edit reply)
  state.add_to_log(audit.Entry { at: tx.now, officer, event })
  safeguards.guard_retention(before, state, policy, edit tx)
  Reply { ..reply, summary: event.describe() }
}

// `reply` is for what the officer is told, but the log mustn't keep.
fn apply(
  edit state: State,
  command: Command,
  policy: Policy,
  today: time.Date,
  edit reply: Reply,
) -> audit.Event {
  proved require not is_repeat(state, command)
  claim if succeeds { heeds_checks(old state, state, command) }
  claim if succeeds { follows_up_late_records(old state, state, command) }
  claim if succeeds { keeps_confirmations(old state, state) }

  match command {
    :open(customer) => :opened(state.open_request(customer, today), customer)
    :verify(id, method, has_passed) => {
      state.update_request(id, request => request.record_check(has_passed))
      :checked(id, method, has_passed)
    }
    :confirm(id, code) => {
      confirmation = erasure.confirm(edit state, id, code, policy, today)
      reply.lines = confirmation.letter
      reply.address = confirmation.address
      :confirmed(id, confirmation.plan.tally())
    }
    :cancel(id) => {
      state.cancel_request(id)
      :canceled(id)
    }
    :hold(hold) => :placed(state.place_hold(hold), hold)
    :release(id) => :released(id, state.release_hold(id))
    :import(offer) => {
      outcome = imports.run(edit state, offer.value)
      reply.lines = outcome.lines()
      :imported(outcome.counts)
    }
  }
}
