// Generated shops, policies and histories, compared with the plain model in model.tests.
import server/saved_state
import ./commands
import ./dataset { Dataset, Row }
import ./holds { Ground, Hold }
import ./imports
import ./model { Model, Owed, PlacedHold }
import ./protocol { Command }
import ./queries
import ./reading { Statement }
import ./records { Record, RecordId }
import ./samples { day }
import ./shops { Account, Handling, Months, Period, Purchase, Small, Terms }

type Any = Int where 0 <= it <= 11

type Happening =
  | erase(Small)
  | erase_everyone
  | hold(Any, Ground)
  | release_oldest
  | wait(Months)
  | erase_as_period_ends  // Everyone is erased on some period's last day, and again on the next.
  | new_policy(Terms)

// The real state, and the model that it has to agree with.
data Shop { state: State, model: Model, canceled: List<RequestId> = [] }

// Runs a command as the store would, with its rules.
fn Shop.answer_to(edit self, command: Command) -> commands.Answer {
  var after = copy @state, tx = saved_state.fake_tx("", @model.today.start_of_day())
  answer = commands.run(edit after, edit tx, command, @model.policy, "olga")
  saved_state.run_rules(@state, after, edit tx)
  expect tx.broken_rule is none
  @state = after
  answer
}

fn Shop.run(edit self, command: Command) { _ = @answer_to(command) }

fn Shop.verified_request(edit self, customer: RecordId) -> RequestId {
  if @state.requests.find(it => it.active_for, customer) is some((id, _)) { return id }
  @run(:open(customer))
  id = RequestId(@state.requests.size())
  @run(:verify(id, :postident, true))
  id
}

// Confirms only if the console would offer to, so a plan that's wrongly not due shows up too.
fn Shop.erase(edit self, customer: RecordId) {
  if not @model.records.has(customer) { return }  // They have yet to be imported.
  id = @verified_request(customer)
  proposal = propose(@state, id, @model.policy, @model.today)
  shown = plan_text.lines(proposal.plan)
  expect reading.decisions_in(shown).sorted() == @model.decisions(customer).sorted()

  inspected = queries.run(@state, :inspect(id), @model.policy, @model.today).lines
  expect reading.texts_in(inspected).sorted() == @model.texts_for(customer).sorted()
  expect reading.held_in(inspected) == reading.held_in(shown)

  if proposal.is_due {
    :erased(reply, _) =
      @answer_to(:confirm(id, proposal.code)) else panic("a due plan is carried out")
    written = @state.latest_letter(id) else panic("a confirmation writes a letter")
    expect reply.lines == @model.addressed(customer, written.lines)
    expect_full_account(@state, customer, written.lines)
    expect_true_account(@model, customer, written.lines)
    expect_true_promise(copy @state, @model.policy, proposal.plan, written.lines)
    expect_no_new_dates(copy @state, @model, customer, written.lines)
    expect_true_counts(@state, id, @model.decisions(customer))
  }

  expect @state.request(id).is_active() == @model.leaves_more(customer)
  @model.erase(customer)
  @expect_same_records()
}

fn Shop.expect_same_records(self) {
  expect @state.records.all().keys() == @model.records.keys().sorted()
  for record_id, record in @model.records { expect @state.records.get(record_id) == some(record) }
  for row in @model.rows {
    expect @state.traces.has(row.id)
      == (@model.removed.has(row.id) or (row.kind is :address and @model.cut_off.has(row.id)))
  }
}

// The letter counts each record that still leads to the customer, and each of its parts.
fn expect_full_account(state: State, customer: RecordId, letter_lines: [Text]) {
  said = reading.statements_in(letter_lines)
    .filter(statement => statement.heading != "We have erased:")
    .filter(statement => not statement.heading.starts_with("Even if"))  // Those are listed twice.
    .map(statement => statement.item)
  left = state.records_of(customer).map(row => row.1)
  for record in left {
    kind = record.kind.name
    alike = left.filter(other => other.kind == record.kind)
    expect record.kind is :customer or said.count(item => item.starts_with(kind)) >= alike.size
    for part in parts_of(record) {
      expect said.count(item => item == "{kind}: {part}" or item == "{kind}: all of it")
        >= alike.count(other => parts_of(other).has(part))
    }
  }

  targets = Set.of(left.flat_map(record => record.targets()))
  expect said.count(item => item.starts_with("address")) >= targets.count(id => id.starts_with("A"))
}

// This names all of a Record, so that one with a new part doesn't compile until it's accounted for.
fn parts_of(record: Record) -> List<Text> {
  Record { kind: _, owner: _, blanked: _, date, fields } = record
  var parts = fields.map(field => Text(field.name))
  if date is not none { parts.push("its date") }
  parts
}

// The letter says all that the model does, with the same dates and reasons, and nothing else.
fn expect_true_account(model: Model, customer: RecordId, letter_lines: [Text]) {
  (owed, said) = (model.account(customer), reading.statements_in(letter_lines))
  var pairs = Map<Int, Owed>(), missing = List<Owed>()
  for item in owed {
    var tried = Set<Int>()
    if not pair_off(item, said, edit pairs, edit tried) { missing.push(item) }
  }

  expect missing == []
  expect said.map(statement => statement.item).sorted() == owed.map(each => each.item).sorted()

  // Only a hold or a running period lets the letter plead a duty, or promise to erase more.
  text = letter_lines.join(" ")
  expect ["have to", "can't", "Until"].any(words => text.contains(words))
    == model.leaves_more(customer)
  expect text.contains("we will erase") == model.leaves_more(customer)
  expect not text.contains("write to you")  // There may be no name or address left to write to.
}

// Gives `owed` a statement of its own, by its position. Two records may read alike while one of
// them has a choice of reasons, so an earlier pair may have to move.
fn pair_off(
  owed: Owed,
  said: [Statement],
  edit pairs: Map<Int, Owed>,
  edit tried: Set<Int>,
) -> Bool {
  for at, statement in said {
    fits = statement.item == owed.item
      and owed.headings.any(heading => statement.heading.starts_with(heading))
    if not fits or not tried.add(at) { continue }
    if pairs.get(at) is some(earlier) and not pair_off(earlier, said, edit pairs, edit tried) {
      continue
    }

    pairs[at] = owed
    return true
  }

  false
}

// A letter promises to erase all that it doesn't call shared or impersonal. So this ends every hold
// and period, erases the neighbors too, and compares the letter with what's really left.
fn expect_true_promise(take state: State, policy: Policy, confirmed: Plan, letter_lines: [Text]) {
  for id in state.holds.all().keys() { _ = state.release_hold(id) }
  for n in 0..3 {
    state.carry_out(plan.for_customer(state, "C{n}", policy, day("9999-01-01")))
  }

  left = confirmed.steps
    .filter(step => step.fate is not :shared)
    .filter_map(step => state.records.get(step.id))
    .flat_map(record => record.fields.map(field => "{record.kind.name}: {field.name}"))
  said_to_stay = reading.statements_in(letter_lines)
    .filter(statement => statement.heading.starts_with("These details don't identify you"))
    .map(statement => statement.item)
  expect left.sorted() == said_to_stay.sorted()
}

// As the holds are released one by one, no follow-up restricts a field until a date that the letter
// didn't give for it.
fn expect_no_new_dates(take state: State, model: Model, customer: RecordId, letter_lines: [Text]) {
  said = reading.statements_in(letter_lines)
  for id in state.holds.all().keys() {
    _ = state.release_hold(id)
    var restricted = Map<(Text, Text), Int>()
    for step in plan.for_customer(state, customer, model.policy, model.today).steps {
      for decision in step.decisions {
        :barred(:retention(period)) = decision.action else continue
        restricted.increment(("{step.before.kind.name}: {decision.field.name}", "{period.until}"))
      }
    }

    for (item, date), count in restricted {
      expect said.count(each => each.item == item and each.heading.contains(date)) >= count
    }
  }
}

fn expect_true_counts(state: State, id: RequestId, decisions: [Text]) {
  tally = plan.Tally {
    deleted: decisions.count(decision => decision.contains(": delete")),
    blanked: decisions.count(decision => decision.contains(": blank")),
    restricted: decisions.count(decision => decision.contains(": restrict")),
  }

  expect state.log.get(state.log.size())?.event == some(:confirmed(id, tally))
}

fn Shop.erase_everyone(edit self) {
  for n in 0..3 { @erase("C{n}") }
}

fn Shop.undergo(edit self, happening: Happening) {
  match happening {
    :erase(n) => @erase("C{n}")
    :erase_everyone => @erase_everyone()
    :hold(n, ground) => {
      hold = Hold { record: @model.rows.reversed()[n % @model.rows.size].id, ground }
      if not @model.records.has(hold.record) { return }
      @run(:hold(hold))
      @model.holds.push(PlacedHold { record: hold.record, ground, is_from_file: false })
    }
    :release_oldest => {
      oldest = @state.holds.all().keys().first() else return
      @run(:release(oldest))
      _ = @model.holds.remove(0)
    }
    :wait(months) => @model.today = @model.today.plus_months(months) else panic("it's this century")
    :erase_as_period_ends => {
      @model.today = @model.next_last_day() else return
      @erase_everyone()
      @model.today = @model.today.plus_days(1) else panic("it's this century")
      @erase_everyone()
    }
    :new_policy(terms) => @model.policy = terms.policy()
  }
}

fn Shop.new(rows: List<Row>, terms: Terms) -> Shop {
  var state = State.new()
  state.load(Dataset { records: rows }.to_records(), [])
  Shop { state, model: Model(rows, terms.policy(), day("{shops.first_year}-07-01")) }
}

fn play(accounts: [Account; 3], purchases: [Purchase], terms: Terms, history: [Happening]) {
  rows = shops.rows_for(accounts, purchases)
  var shop = Shop(rows, terms)
  for happening in history { shop.undergo(happening) }
  wind_up(edit shop)
}

fn wind_up(edit shop: Shop) {
  releases = List.filled(shop.model.holds.size, Happening.release_oldest)
  ending = List.filled(4, Happening.wait(12)) + [:erase_everyone]
  for happening in releases + ending { shop.undergo(happening) }

  // Only details that a policy kept can be left, and an address that nobody ever used.
  used = Set.of(shop.model.rows.flat_map(row => row.links.values()))
  for (id, record) in shop.state.records.all().to_list() {
    is_unused = record.kind is :address and not used.has(id)
    expect is_unused or record.fields.all(field => field.name == shops.detail_of(record.kind))
    expect record.owner is none or record.kind is :customer
    expect record.date is none or (record.kind is :customer and not record.fields.is_empty())
  }

  for (id, request) in shop.state.requests.all().to_list() {
    expect request.status == if shop.canceled.has(id) { :canceled } else { :done }
  }
}

test "erasures leave just what the model does, and in the end nothing personal" (
  accounts: [Account; 3],
  purchases: List<Purchase>,
  terms: Terms,
  history: List<Happening>,
) {
  play(accounts, purchases, terms, history)
}

// Generated lists are mostly too short for a hold and several periods to meet at one address.
test "so do erasures in a busy shop" (
  accounts: [Account; 3],
  purchases: [Purchase; 6],
  periods: [Period; 5],
  handlings: [Handling; 4],
  history: [Happening; 10],
) {
  play(accounts, purchases, Terms { periods: copy periods[..], handlings }, history)
}

// A letter and its plan's code are kept under the customer's number for good, so whatever they
// depend on is never erased.
test "saved letters and codes don't depend on any value, or on which records were a customer's" (
  accounts: [Account; 3],
  purchases: [Purchase; 4],
  periods: [Period; 3],
  handlings: [Handling; 4],
  history: [Happening; 5],
) {
  rows = shops.rows_for(accounts, purchases)
  terms = Terms { periods: copy periods[..], handlings }
  var shop = Shop(rows, terms), twin = Shop(shops.twin_of(rows), terms)
  for happening in copy history[..] + [:erase_everyone] {
    shop.undergo(happening)
    twin.undergo(happening)
  }

  for (key, saved) in shop.state.letters.all().to_list() {
    expect twin.state.letters.get(key) == some(saved)
  }
}

// ## Imports

type Turn = usual(Happening) | export(Export) | open(Small) | cancel(Small)

// Since its last export, the shop has gained `1 + more` records. A partial export has only those,
// and perhaps the addresses. It may ask for a new hold, and for each one that's in force.
data Export {
  more: Small,
  is_full: Bool,
  has_addresses: Bool,
  hold: (Any, Ground)?,
  repeats_holds: Bool,
}

fn Shop.has_had(self, id: RecordId) -> Bool { @model.records.has(id) or @model.removed.has(id) }

fn Shop.take_in(edit self, export: Export) {
  fresh = @model.rows.filter(row => row.kind is not :address and not @has_had(row.id))
  rows = copy fresh.first_items(export.more + 1) + @model.rows.filter(row => {
    if row.kind is :address {
      export.has_addresses or not @has_had(row.id)
    } else {
      export.is_full and @has_had(row.id)
    }
  })

  nameable = @model.rows.filter(row => @has_had(row.id) or rows.has(row))
  var held: List<Hold> = if export.repeats_holds { @state.holds.all().values() } else { [] }
  if export.hold is some((n, ground)) {
    held.push(Hold { record: nameable[n % nameable.size].id, ground })
  }

  @run(:import(Frozen.of(Dataset { records: rows, holds: held }.to_offer())))
  (added, skipped, blanked, placed) = @model.take_in(rows, held)
  expect @state.log.get(@state.log.size())?.event
    == some(:imported(imports.Counts { added, skipped, blanked, placed }))
  expect @state.holds.all().values()
    == @model.holds.map(hold => Hold { record: hold.record, ground: hold.ground })
  @expect_same_records()
}

fn Shop.active_request(self, customer: RecordId) -> (RequestId, requests.Request)? {
  @state.requests.find(it => it.active_for, customer)
}

fn Shop.take_turn(edit self, turn: Turn) {
  match turn {
    :usual(happening) => @undergo(happening)
    :export(export) => @take_in(export)
    :open(n) => if @has_had("C{n}") { _ = @verified_request("C{n}") }
    :cancel(n) => if @active_request("C{n}") is some((id, request))
        and request.status is :verified {
      @run(:cancel(id))
      @canceled.push(id)
    }
  }

  for customer in @model.owed_a_letter {
    (id, _) = @active_request(customer) else panic("a late record has no request")
    expect propose(@state, id, @model.policy, @model.today).is_due
  }

  expect @state.requests.all().values().count(request => request.has_late_records)
    == @model.owed_a_letter.size
}

// The store starts with the first customer. The other two, and all the purchases, are imported.
test "imported records come in as the model says, and are then erased like any others" (
  accounts: [Account; 3],
  purchases: [Purchase; 8],
  periods: [Period; 2],
  handlings: [Handling; 4],
  history: [(Turn, Export, Turn, Small); 5],
) {
  all = shops.rows_for(accounts, purchases)
  first = all.filter(row => row.id == "C0")
  home = all.filter(row => row.id == first[0].links["home"])
  var shop = Shop(first + home, Terms { periods: copy periods[..], handlings })

  // Each customer arrives just before their first purchase.
  for row in all {
    if all.first_where(other => some(other.id) == row.owner) is some(owner) {
      shop.model.rows.push_unique(owner)
    }

    shop.model.rows.push_unique(row)
  }

  for (before, export, after, customer) in history {
    for turn in [before, :export(export), after, :usual(:erase(customer))] { shop.take_turn(turn) }
  }

  wind_up(edit shop)
}
