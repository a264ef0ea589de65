// The commands that write. Each one edits a draft of the State, which is discarded if the command
// is rejected.
part command_promises

import time
import server/saved_state
import ./addressee { Addressee }
import ./audit
import ./calendar
import ./erasure { Confirmation }
import ./holds { Hold, HoldId }
import ./imports
import ./plan { Tally }
import ./policy { Policy }
import ./protocol { Command, Reply }
import ./requests { RequestId }
import ./safeguards
import ./state { State }

// A reply with a letter has to wait until the disk is purged of what was erased.
pub type Answer =
  | plain(Reply)

  // A plan was carried out just now, and this is the only reply whose letter is addressed.
  | erased(reply: Reply, recipient: Addressee)

  // It had been carried out before, and the reply has the saved copy.
  | repeated(Reply)

pub fn run(
  edit state: State,
  edit tx: saved_state.Tx,
  command: Command,
  policy: Policy,
  officer: Str,
) -> Answer {
  spec today = calendar.day_of((old tx).now)
  claim if succeeds { obeys(old state, state, command, policy, today) }
  claim if succeeds { state.is_as_valid_as(old state) }
  claim if succeeds { keeps_holds(old state, state, command) }
  claim if succeeds { heeds_checks(old state, state, command) }
  claim if succeeds { state.remembers_ids_of(old state) }
  claim if succeeds { follows_up_late_records(old state, state, command) }
  claim if succeeds { keeps_confirmations(old state, state) }
  claim if succeeds { is_logged(old state, state, command, officer, (old tx).now) }
  claim if command is :confirm(id, code)
      and erasure.is_on_offer(old state, id, code, policy, today) {
    succeeds
  }

  claim if succeeds and command is :confirm(id, _) and not is_repeat(old state, command) {
    any erasure.confirm(_, asked, _, _, _) returned confirmation {
      asked == id
        and result is :erased(reply, recipient)
        and recipient == confirmation.recipient
        and reply.lines == confirmation.draft.addressed_to(recipient)
    }
  }

  // No value can reach the process's own log from here.
  claim never uses Log
  claim never uses Stdout

  // An officer whose reply was lost can send the same confirmation again, for the saved letter.
  if command is :confirm(id, code)
      and state.latest_letter(id) is some(letter)
      and letter.code == code {
    summary = "already confirmed {requests.label(id)}"
    return :repeated(Reply { lines: letter.lines, summary })
  }

  before = copy state
  Applied { event, answer } = apply(edit state, command, policy, calendar.day_of(tx.now))
  state.add_to_log(audit.Entry { at: tx.now, officer, event })
  safeguards.guard_retention(before, state, policy, edit tx)
  answer
}

// The log keeps the event, and only the officer gets the answer.
data Applied { event: audit.Event, answer: Answer }

fn with_plain_reply(take event: audit.Event, take lines: List<Text> = []) -> Applied {
  answer = Answer.plain(Reply { lines, summary: event.describe() })
  Applied { event, answer }
}

fn apply(edit state: State, command: Command, policy: Policy, today: time.Date) -> Applied {
  proved require not is_repeat(state, command)
  claim if succeeds { heeds_checks(old state, state, command) }
  claim if succeeds { follows_up_late_records(old state, state, command) }
  claim if succeeds { keeps_confirmations(old state, state) }

  match command {
    :open(customer) => with_plain_reply(:opened(state.open_request(customer, today), customer))
    :verify(id, method, has_passed) => {
      state.update_request(id, request => request.record_check(has_passed))
      with_plain_reply(:checked(id, method, has_passed))
    }
    :confirm(id, code) => {
      Confirmation { tally, draft, recipient } =
        erasure.confirm(edit state, id, code, policy, today)
      event = audit.Event.confirmed(id, tally)
      reply = Reply { lines: draft.addressed_to(recipient), summary: event.describe() }
      Applied { event, answer: :erased(reply, recipient) }
    }
    :cancel(id) => {
      state.cancel_request(id)
      with_plain_reply(:canceled(id))
    }
    :hold(hold) => with_plain_reply(:placed(state.place_hold(hold), hold))
    :release(id) => with_plain_reply(:released(id, state.release_hold(id)))
    :import(offer) => {
      outcome = imports.run(edit state, offer.value)
      with_plain_reply(:imported(outcome.counts), outcome.lines())
    }
  }
}
