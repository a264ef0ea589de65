// Proposes a request's plan, and carries it out once an officer has confirmed it.
import codec
import sha256
import time
import ./addressee { Addressee }
import ./letter
import ./plan { Plan, Tally }
import ./plan_text
import ./policy { Policy }
import ./promises { Erasure }
import ./rejection { Rejection }
import ./requests { RequestId }
import ./state { Letter, State }

// A first plan is always due, since the customer is owed a letter even if nothing can go. A later
// one is due when it would change a record, finish the request or account for a late record.
pub data Proposal { plan: Plan, code: Text, is_due: Bool }

pub fn propose(state: State, id: RequestId, policy: Policy, today: time.Date) -> Proposal {
  claim if succeeds {
    state.requests.row(id) is some(found) and found.status is :verified | :retaining
  }

  // The plan is for this request's customer, by this policy, on this day.
  claim if succeeds and state.is_sound() and state.requests.row(id) is some(found) {
    result.plan.fulfills(Erasure { before: state, customer: found.customer, policy, today })
  }

  // A verified request gets a plan if the policy knows its fields, and a first plan is due.
  claim if state.requests.row(id) is some(found)
      and found.status is :verified | :retaining
      and plan.knows_all_of(policy, state, found.customer) {
    succeeds and (result.is_due or found.status is :retaining)
  }

  // So is any plan that would change a record.
  claim if succeeds and not result.is_due {
    every step in result.plan.steps { step.after == some(step.before) }
  }

  // And so is any plan with a late record.
  claim if succeeds and state.requests.row(id) is some(found) and found.has_late_records {
    result.is_due
  }

  request = state.request(id)
  request.check_verified()
  proposed = plan.for_customer(state, request.customer, policy, today)
  is_due = request.status is :verified
    or request.has_late_records
    or proposed.changes_records()
    or proposed.is_final()
  Proposal { plan: proposed, code: code_for(id, request.intakes, proposed), is_due }
}

// The code is a digest of the lines that the officer is shown, so it confirms no other plan. It's
// saved with the letter, so it leaves out the records' ids, or a guess at an erased link could be
// checked against it. A record's place in the plan stands for its id. An imported record could take
// the place of an erased one, so the code also counts the imports that have reached this request.
fn code_for(id: RequestId, intakes: Int, proposed: Plan) -> Text {
  // Versions without IMPORT had no such count. Leaving out a 0 keeps the codes that they showed
  // good.
  subject: Text = if intakes == 0 { "{id}" } else { "{id} {intakes}" }
  lines = plan_text.lines_without_ids(proposed)
  codec.hex(sha256.sha256("{subject}\n{lines.join("\n")}")[..6])
}

// Only the draft is saved. The plan may have erased the recipient's values, so this can be the
// last that anyone sees of them.
pub data Confirmation { tally: Tally, draft: letter.Draft, recipient: Addressee }

// The plan is made again here, since a hold or the date may have changed it since it was shown.
pub fn confirm(
  edit state: State,
  id: RequestId,
  code: Str,
  policy: Policy,
  today: time.Date,
) -> Confirmation {
  // Records are only touched for a verified request, and by today's plan if it has this code.
  claim before State.carry_out(_, carried) {
    any propose(_, asked, _, _) returned shown {
      asked == id and shown.code == code and identical(shown.plan, carried)
    }
  }

  claim if succeeds { is_carried_out(old state, state, id, code, policy, today) }
  claim if is_on_offer(old state, id, code, policy, today) { succeeds }
  claim identical(state.holds, (old state).holds) and identical(state.log, (old state).log)
  claim if succeeds { state.is_as_valid_as(old state) }
  claim state.remembers_ids_of(old state)
  claim if succeeds { state.has_gained_letter(id, old state) }

  // This request is now confirmed, and no other has changed.
  claim if succeeds {
    every other: RequestId {
      if other == id {
        state.requests.row(id) is some(request) and request.status is :retaining | :done
      } else {
        state.requests.row(other) == (old state).requests.row(other)
      }
    }
  }

  // The letter is addressed from the records as they were, and the copy that's saved isn't.
  claim if succeeds and (old state).requests.row(id) is some(asked) {
    result.recipient == addressee.look_up(old state, asked.customer)
  }

  claim if succeeds {
    any letter.write returned written { result.draft == written }
  }

  claim before State.add_letter(_, _, saved) {
    any letter.write returned written { saved.lines == written.unaddressed() }
  }

  proposal = propose(state, id, policy, today)
  if proposal.code != code { fail Rejection.stale }
  if not proposal.is_due { fail Rejection.early }

  recipient = addressee.look_up(state, state.request(id).customer)  // The plan may erase these.
  spec erasure = Erasure { before: state, customer: proposal.plan.customer, policy, today }
  state.carry_out(proposal.plan)
  prove if erasure.before.is_sound() { erasure.ends_in(state) }
  prove if erasure.before.is_valid() { state.is_as_valid_as(erasure.before) } by {
    promises.the_store_stays_valid(erasure, state)
  }

  state.update_request(id, request => request.confirm(proposal.plan.is_final()))
  draft = letter.write(id, state.request(id).opened, proposal.plan, policy, today)
  state.add_letter(id, Letter { code, lines: draft.unaddressed() })
  Confirmation { tally: proposal.plan.tally(), draft, recipient }
}

// PLAN would offer this code.
pub spec fn is_on_offer(
  state: State,
  id: RequestId,
  code: Str,
  policy: Policy,
  today: time.Date,
) -> Bool {
  propose(state, id, policy, today) returns shown and shown.code == code and shown.is_due
}

// The request was verified, the code was on offer, and every record is now as promises.stet says.
pub spec fn is_carried_out(
  before: State,
  after: State,
  id: RequestId,
  code: Str,
  policy: Policy,
  today: time.Date,
) -> Bool {
  before.requests.row(id) is some(request)
    and request.status is :verified | :retaining
    and is_on_offer(before, id, code, policy, today)
    and if before.is_sound() {
      (Erasure { before, customer: request.customer, policy, today }).ends_in(after)
    }
}
