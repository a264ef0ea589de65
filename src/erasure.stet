// Proposes a request's plan, and carries it out once an officer has confirmed it.
import codec
import sha256
import time
import ./letter
import ./plan { Plan }
import ./plan_text
import ./policy { Policy }
import ./rejection { Rejection }
import ./requests { RequestId }
import ./state { Letter, State }

// The code is a digest of the lines that the officer is shown, so it confirms no other plan.
// A first plan is always due, since the customer is owed a letter even if nothing can go. A later
// one is due when it would change a record or finish the request.
pub data Proposal { plan: Plan, lines: List<Text>, code: Text, is_due: Bool }

pub fn propose(state: State, id: RequestId, policy: Policy, today: time.Date) -> Proposal {
  claim if succeeds {
    state.requests.row(id) is some(found) and found.status is :verified | :retaining
  }

  request = state.request(id)
  request.check_verified()
  proposed = plan.for_customer(state, request.customer, policy, today)
  lines = plan_text.lines(proposed)
  digest = sha256.sha256("{id}\n{lines.join("\n")}")
  is_due = request.status is :verified or proposed.changes_records() or proposed.is_final()
  Proposal { plan: proposed, lines, code: codec.hex(digest[..6]), is_due }
}

// The plan is made again here, since a hold or the date may have changed it since it was shown.
pub fn confirm(
  edit state: State,
  id: RequestId,
  code: Str,
  policy: Policy,
  today: time.Date,
) -> Plan {
  // Records are only touched for a verified request, and by today's plan if it has this code.
  claim before State.carry_out(_, carried) {
    any propose(_, asked, _, _) returned shown {
      asked == id and shown.code == code and identical(shown.plan, carried)
    }
  }

  proposal = propose(state, id, policy, today)
  if proposal.code != code { fail Rejection.stale }
  if not proposal.is_due { fail Rejection.early }

  state.carry_out(proposal.plan)
  state.update_request(id, request => request.confirm(proposal.plan.is_final()))
  lines = letter.write(id, state.request(id).opened, proposal.plan, today)
  state.add_letter(id, Letter { code, lines })
  proposal.plan
}
