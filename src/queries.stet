// The commands that only read.
import time
import ./dossier
import ./erasure
import ./holds { HoldId }
import ./plan
import ./plan_text
import ./policy { Policy }
import ./protocol { Query, Reply }
import ./records { Field }
import ./rejection { Rejection }
import ./requests { RequestId }
import ./state { State }
import ./visibility { Sight }

const page_size = 100

pub fn run(state: State, query: Query, policy: Policy, today: time.Date) -> Reply {
  // No value can reach the process's own log from here.
  claim never uses Log
  claim never uses Stdout

  match query {
    :find(contact) => find(state, contact)
    :inspect(id) => inspect(state, id, policy, today)
    :plan(id) => show_plan(state, id, policy, today)
    :letter(id, number) => show_letter(state, id, number)
    :requests(after) => list_requests(state, after)
    :due(after) => list_due(state, after, policy, today)
    :holds(after) => list_holds(state, after)
    :log(after) => list_log(state, after)
  }
}

fn find(state: State, contact: Str) -> Reply {
  lines = state.find_customers(contact).map(id => {
    customer = state.records.get(id) else panic("a record's owner exists")
    fields = customer.fields.map(field => describe_field(field, :unrestricted_fields))
    ([Text(id)] + fields).join(" ")
  })

  Reply { lines, summary: "{lines.size} found" }
}

fn inspect(state: State, id: RequestId, policy: Policy, today: time.Date) -> Reply {
  request = state.request(id)
  request.check_verified()
  gathered = dossier.gather(state, request.customer)
  entries = gathered.entries
  held = plan.held_records(gathered, policy, today)
  viewer = visibility.viewer_for(state, request.customer)

  var lines = List<Text>()
  for record_id, entry in entries {
    var heading = "{record_id} {entry.record.kind.name}"
    if entry.record.date is some(date) { heading.add(" of {date}") }
    if entry.is_shared { heading.add(", shared with another customer") }
    if held.get(record_id) is some(ground) { heading.add(", held for {ground.name}") }
    lines.push(heading)
    sight = viewer.sight_of(record_id, entry.record)
    if sight is :no_field {
      lines.push("  only restricted links lead here")
      continue
    }

    for field in entry.record.fields { lines.push("  {describe_field(field, sight)}") }
    for name in entry.record.blanked { lines.push("  {name} (blank)") }
  }

  Reply { lines, summary: entries.size.with_noun("record", "records") }
}

fn describe_field(field: Field, sight: Sight) -> Text {
  if field.restricted_until is some(until) and not sight.shows(field) {
    return "{field.name} (restricted until {until})"
  }

  match field.value {
    :text(text) => "{field.name}={protocol.quote(text)}"
    :link(id) => "{field.name}->{id}"
  }
}

// A restricted field that may not be shown is described in the same words whatever its value is.
pub proof fn restricted_value_is_hidden(field: Field, other: records.Value, sight: Sight) {
  require field.restricted_until is not none, sight is not :every_field

  claim describe_field(field, sight) == describe_field(Field { ..field, value: other }, sight)
}

fn show_plan(state: State, id: RequestId, policy: Policy, today: time.Date) -> Reply {
  proposal = erasure.propose(state, id, policy, today)
  summary = if proposal.is_due {
    "to carry this out, send CONFIRM {requests.label(id)} {proposal.code}"
  } else {
    "nothing more can be erased today"
  }

  Reply { lines: plan_text.lines(proposal.plan), summary }
}

fn show_letter(state: State, id: RequestId, wanted: Int?) -> Reply {
  count = state.letters.count_under(id)
  number = wanted else count
  letter = state.letters.get((id, number)) else fail Rejection.no_letter
  Reply { lines: letter.lines, summary: "letter {number} of {count}" }
}

// ## Lists

fn list_requests(state: State, after: RequestId?) -> Reply {
  rows = state.requests.all().after(after).limit(page_size + 1).to_list()
  page(rows.map(((id, request)) => {
    "{requests.label(id)} {request.customer} opened {request.opened} {request.status.name}"
  }))
}

// Each request is planned afresh, because a date, a release, a new policy or a neighbor's erasure
// can all make it due.
fn list_due(state: State, after: RequestId?, policy: Policy, today: time.Date) -> Reply {
  var lines = List<Text>()
  for row in state.requests.all().after(after) {
    if lines.size > page_size { break }
    if row.value().status is not :retaining { continue }
    heading = "{requests.label(row.key())} {row.value().customer}"
    proposal = erasure.propose(state, row.key(), policy, today) catch e {
      lines.push("{heading} {e.explain()}")
      continue
    }

    if proposal.is_due { lines.push(heading) }
  }

  page(lines)
}

fn list_holds(state: State, after: HoldId?) -> Reply {
  rows = state.holds.all().after(after).limit(page_size + 1).to_list()
  page(rows.map(((id, hold)) => "{holds.label(id)} {hold.record} {hold.ground.name}"))
}

fn list_log(state: State, after: Int?) -> Reply fails nothing {
  rows = state.log.all().after(after).limit(page_size + 1).to_list()
  page(
    rows.map(((number, entry)) => "{number} {entry.at} {entry.officer} {entry.event.describe()}")
  )
}

// LOG shows the saved entries, and looks nothing up in the records.
pub proof fn log_ignores_records(
  one: State,
  other: State,
  after: Int?,
  policy: Policy,
  today: time.Date,
) {
  require identical(one.log, other.log)

  claim if run(one, :log(after), policy, today) returns first
      and run(other, :log(after), policy, today) returns second {
    first == second
  }
}

// Each line begins with its key. One line more than a page holds means that the list goes on.
fn page(take lines: List<Text>) -> Reply {
  if lines.size <= page_size { return Reply { summary: "{lines.size} listed", lines } }
  lines.truncate(page_size)
  (last_key, _) = lines[page_size - 1].cut(' ')
  Reply { summary: "{page_size} listed, more after {last_key}", lines }
}
