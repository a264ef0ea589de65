// The commands that write. Each one edits a draft of the State, which is discarded if the command
// is rejected.
import ./audit
import ./calendar
import ./protocol { Command, Reply }
import ./state { State }

pub fn run(edit state: State, command: Command, officer: Str, now: Moment) -> Reply {
  event = apply(edit state, command, now)
  state.add_to_log(audit.Entry { at: now, officer, event })
  Reply { summary: event.describe() }
}

fn apply(edit state: State, command: Command, now: Moment) -> audit.Event {
  match command {
    :open(customer) => :opened(state.open_request(customer, calendar.day_of(now)), customer)
    :verify(id, method, has_passed) => {
      state.update_request(id, request => request.record_check(has_passed))
      :checked(id, method, has_passed)
    }
    :cancel(id) => {
      state.update_request(id, request => request.cancel())
      :canceled(id)
    }
    :hold(hold) => :placed(state.place_hold(hold), hold)
    :release(id) => :released(id, state.release_hold(id))
  }
}
