// Generated shops, policies and histories, compared with a plain model that's written from the
// rules in NOTES.md. The model calls nothing of the planner's.
import server/saved_state
import ./commands
import ./dataset { Dataset, Row }
import ./holds { Hold, HoldId }
import ./policy { Rule, Treatments }
import ./protocol { Command }
import ./records { Kind, RecordId }

type Small = Int where 0 <= it <= 2
type Any = Int where 0 <= it <= 8

// There are three customers and three addresses. A purchase may link to its customer's previous
// one.
data Purchase { customer: Small, is_invoice: Bool, age: Small, address: Small, follows: Bool }
data Period { is_invoice: Bool, field: Small, years: Small }
type Happening = erase(Small) | hold(Any) | release_oldest | next_year

const first_year = 2027
const field_names: List<Text> = ["note", "place", "previous"]

fn kind_of(is_invoice: Bool) -> Kind {
  if is_invoice { :invoice } else { :order }
}

fn july(year: Int) -> time.Date { time.Date.of(year, 7, 1) else panic("that's a date") }

fn rows_for(homes: [Small; 3], purchases: [Purchase]) -> List<Row> {
  var rows = List<Row>(), latest = Map<Int, RecordId>()
  note = Map.of_pairs([(records.FieldName("note"), Text("personal"))])
  for n, purchase in purchases {
    var row = Row {
      id: "P{n}",
      kind: kind_of(purchase.is_invoice),
      owner: RecordId("C{purchase.customer}"),
      date: july(first_year - purchase.age),
      fields: note,
    }

    row.links["place"] = "A{purchase.address}"
    if purchase.follows and latest.get(purchase.customer) is some(id) { row.links["previous"] = id }
    latest[purchase.customer] = row.id
    rows.push(row)
  }

  for n, home in homes {
    var customer = Row { id: "C{n}", kind: :customer, owner: none, date: july(2020), fields: note }
    customer.links["place"] = "A{home}"
    rows.push(customer)
    rows.push(Row { id: "A{n}", kind: :address, owner: none, date: none, fields: note })
  }

  rows
}

fn policy_for(periods: [Period]) -> Policy {
  Policy {
    on_erasure: Kind.all.map(kind => match kind {
      :order => Treatments { kind, blank: ["note"], delete: ["place", "previous"] }
      else => Treatments { kind, delete: ["note", "place", "previous"] }
    }),
    retention: periods.map(period => Rule {
      kind: kind_of(period.is_invoice),
      fields: [field_names[period.field]],
      years: period.years + 1,
      from: :year_end,
      basis: "law",
      reason: "why",
    }),
  }
}

// ## The model

// One value that the shop still has.
data Fact { id: Text, kind: Kind, owner: Text?, year: Int?, field: Text, target: Text? }

data Model {
  facts: List<Fact>,
  periods: List<Period>,
  holds: List<Text> = [],
  year: Int = first_year,
}

fn facts_in(rows: [Row]) -> List<Fact> {
  rows.flat_map(row => {
    owner: Text? = if row.kind is :customer { Text(row.id) } else { row.owner.map(id => Text(id)) }
    fact = Fact {
      id: row.id,
      kind: row.kind,
      owner,
      year: row.date?.year,
      field: "note",
      target: none,
    }

    [fact] + row.links.map((field, target) => Fact { ..fact, field, target: Text(target) })
  })
}

fn Model.must_stay(self, fact: Fact) -> Bool {
  is_held = @holds.any(
    id => id == fact.id
      or some(id) == fact.owner
      or (some(id) == fact.target and id.starts_with("A"))
  )
  is_held or @periods.any(period => {
    kind_of(period.is_invoice) == fact.kind
      and field_names[period.field] == fact.field
      and fact.year is some(year)
      and @year <= year + period.years + 1
  })
}

fn Model.erase(edit self, customer: Str) {
  before = copy self
  @facts.retain(fact => {
    if before.must_stay(fact) { return true }
    if fact.kind is not :address { return fact.owner != some(Text(customer)) }
    links = before.facts.filter(link => link.target == some(fact.id))
    links.is_empty()
      or links.any(link => link.owner != some(Text(customer)) or before.must_stay(link))
  })
}

// ## The real thing

data Shop { state: State, policy: Policy, requests: Map<Text, RequestId> = Map() }

// Runs a command as the store would, with its rules.
fn Shop.run(edit self, command: Command, year: Int) {
  now = july(year).start_of_day()
  var after = copy @state, tx = saved_state.fake_tx("", now)
  _ = commands.run(edit after, command, @policy, "olga", now)
  saved_state.run_rules(@state, after, edit tx)
  expect tx.broken_rule is none
  @state = after
}

// Erases only if the console would offer to, so a plan that's wrongly not due shows up too.
fn Shop.erase(edit self, customer: RecordId, year: Int) {
  if not @requests.has(customer) {
    @run(:open(customer), year)
    @requests[customer] = RequestId(@state.requests.size())
    @run(:verify(@requests[customer], :postident, true), year)
  }

  id = @requests[customer]
  if not @state.request(id).is_active() { return }
  proposal = propose(@state, id, @policy, july(year))
  if not proposal.is_due { return }
  @run(:confirm(id, proposal.code), year)
  expect_full_account(@state, customer, @state.latest_letter(id)?.lines else [])
}

// The letter names each record that still leads to the customer, and each of its fields.
fn expect_full_account(state: State, customer: RecordId, letter_lines: [Text]) {
  for (id, record) in state.records_of(customer) {
    about = letter_lines.filter(line => line.contains(" {id}: ")).join("\n")
    expect id == customer or not about.is_empty()
    for field in record.fields {
      expect about.contains(field.name) or about.ends_with("all of it")
      if field.target() is some(target) and target.starts_with("A") {
        expect letter_lines.any(line => line.starts_with("  - address {target}"))
      }
    }
  }
}

fn expect_agreement(shop: Shop, model: Model) {
  stored = shop.state.records.all().to_list()
  names = stored.flat_map(((id, record)) => record.fields.map(field => "{id}.{field.name}"))
  expect names.sorted() == model.facts.map(fact => "{fact.id}.{fact.field}").sorted()
  expect model.facts.filter_map(fact => fact.target).all(id => stored.any(row => row.0 == id))
}

test "erasures leave just what the model does, and in the end nothing personal" (
  homes: [Small; 3],
  purchases: List<Purchase>,
  periods: List<Period>,
  history: List<Happening>,
) {
  rows = rows_for(homes, purchases)
  var shop = Shop { state: State.new(), policy: policy_for(periods) }
  shop.state.load(Dataset { records: rows }.to_records(), [])
  var model = Model { facts: facts_in(rows), periods }

  releases = List.filled(history.size, Happening.release_oldest)
  ending = List.filled(4, Happening.next_year) + [:erase(0), :erase(1), :erase(2)]
  for happening in history + releases + ending {
    match happening {
      :erase(n) => {
        shop.erase("C{n}", model.year)
        model.erase("C{n}")
        expect_agreement(shop, model)
      }
      :hold(n) => {
        id = rows[rows.size - 1 - n % rows.size].id
        if not shop.state.records.has(id) { continue }
        shop.run(:hold(Hold { record: id, ground: :litigation }), model.year)
        model.holds.push(id)
      }
      :release_oldest => {
        oldest = shop.state.holds.all().keys().first() else continue
        shop.run(:release(oldest), model.year)
        _ = model.holds.remove(0)
      }
      :next_year => model.year += 1
    }
  }

  // Only an address that nobody ever used can be left.
  used = Set.of(rows.flat_map(row => row.links.values()))
  for (id, record) in shop.state.records.all().to_list() {
    expect record.fields.is_empty() or (record.kind is :address and not used.has(id))
    expect record.date is none and (record.owner is none or record.kind is :customer)
  }

  expect shop.state.requests.all().values().all(request => request.status is :done)
}
