// A plain model of erasure, written from the rules in README.md and NOTES.md. It calls none of the
// program's code.
import time
import ./dataset { Row }
import ./holds { Ground, Hold }
import ./policy { Policy, Rule }
import ./records { Field, Kind, Record, RecordId }

pub data Model {
  rows: List<Row>,  // the whole shop, whose dates the model never forgets
  records: Map<RecordId, Record>,
  policy: Policy,
  today: time.Date,
  holds: List<PlacedHold> = [],
  removed: Set<RecordId> = Set(),
  cut_off: Set<RecordId> = Set(),
  erased: Set<RecordId> = Set(),         // the customers who have had an erasure confirmed
  owed_a_letter: Set<RecordId> = Set(),  // those of them who have late records
}

pub data PlacedHold { record: RecordId, ground: Ground, is_from_file: Bool }

pub fn Model.new(rows: List<Row>, policy: Policy, today: time.Date) -> Model {
  Model { rows, records: Map.of(rows, row => (row.id, as_stored(row))), policy, today }
}

fn as_stored(row: Row) -> Record {
  fields = row.fields.map((name, text) => Field { name, value: :text(text) })
    + row.links.map((name, id) => Field { name, value: :link(id) })
  owner: RecordId? = if row.kind is :customer { row.id } else { row.owner }
  Record { kind: row.kind, owner, date: row.date, fields }
}

// ## Links and holds

fn Model.links_to(self, target: RecordId) -> List<(RecordId, Field)> {
  var links = List<(RecordId, Field)>()
  for id, record in @records {
    for field in record.fields {
      if field.value == :link(target) { links.push((id, field)) }
    }
  }

  links
}

// Returns a record's owner, or everyone who links to an address.
fn Model.users_of(self, id: RecordId) -> Set<RecordId> {
  owned: List<RecordId> = if @records[id].kind is :address {
    @links_to(id).map(link => link.0)
  } else {
    [id]
  }

  Set.of(owned.filter_map(each => @records[each].owner))
}

fn Model.holds_over(self, id: RecordId) -> List<PlacedHold> {
  record = @records[id]
  direct = @holds.filter(hold => hold.record == id or some(hold.record) == record.owner)
  if record.kind is not :address { return direct }
  direct + @links_to(id).flat_map(link => @holds_over(link.0))
}

fn Model.holds_on_linked_address(self, field: Field) -> List<PlacedHold> {
  @holds.filter(
    hold => field.value == :link(hold.record) and @records[hold.record].kind is :address
  )
}

// ## Periods

data Period { rule: Rule, last_day: time.Date }

fn last_day(rule: Rule, date: time.Date) -> time.Date {
  var year = Int(date.year), month = Int(date.month), day = Int(date.day)
  if rule.from is :year_end { (month, day) = (12, 31) }
  year += rule.years
  for _ in 0..rule.months {
    if month == 12 { (year, month) = (year + 1, 1) } else { month += 1 }
  }

  loop {
    if time.Date.of(year, month, day) is some(last) { return last }
    day -= 1
  }
}

fn Model.running_periods(self, id: RecordId, field: Field) -> List<Period> {
  kind = @records[id].kind
  if kind is :address {
    return @links_to(id).flat_map(link => @running_periods(link.0, link.1))
  }

  date = @rows.first_where(row => row.id == id)?.date else panic("only an address has no date")
  @policy.retention
    .filter(rule => rule.kind == kind and rule.fields.has(field.name))
    .map(rule => Period { rule, last_day: last_day(rule, date) })
    .filter(period => @today <= period.last_day)
}

fn Model.retained_until(self, id: RecordId, field: Field) -> time.Date? {
  @running_periods(id, field).map(period => period.last_day).max()
}

// Returns the nearest day that's the last of some period.
pub fn Model.next_last_day(self) -> time.Date? {
  @records.keys()
    .flat_map(id => @records[id].fields.flat_map(field => @running_periods(id, field)))
    .map(period => period.last_day)
    .min()
}

// ## Erasing

type Outcome = waits_for_address | restricted(time.Date) | kept | blanked | deleted

fn Model.outcome(self, id: RecordId, field: Field) -> Outcome {
  if not @holds_on_linked_address(field).is_empty() { return :waits_for_address }
  if @retained_until(id, field) is some(until) { return :restricted(until) }

  listed = @policy.on_erasure.first_where(each => each.kind == @records[id].kind)
    else panic("the policy lists every kind")
  if listed.delete.has(field.name) { return :deleted }
  if listed.keep.has(field.name) and field.value is :text(_) { :kept } else { :blanked }
}

fn Model.is_erasable(self, id: RecordId, customer: RecordId) -> Bool {
  @users_of(id).keys() == [customer] and @holds_over(id).is_empty()
}

fn Model.is_retained(self, id: RecordId) -> Bool {
  @records[id].fields.any(field => @outcome(id, field) is :waits_for_address | :restricted(_))
}

pub fn Model.erase(edit self, customer: RecordId) {
  @erased.add(customer)
  @owed_a_letter.swap_remove(customer)
  before = copy self
  erasable = before.records.keys().filter(id => before.is_erasable(id, customer))
  for id in erasable {
    edit record = @records[id]
    record.fields.clear()
    for field in before.records[id].fields {
      match before.outcome(id, field) {
        :waits_for_address => record.fields.push(field)
        :restricted(until) => record.fields.push(Field { ..field, restricted_until: until })
        :kept => record.fields.push(Field { ..field, restricted_until: none })
        :blanked => record.blanked.push(field.name)
        :deleted => {}
      }
    }
  }

  for id in erasable {
    is_needed = id == customer or before.is_retained(id) or not @links_to(id).is_empty()
    edit record = @records[id]
    if not is_needed { record.owner = none }
    if not is_needed or record.fields.is_empty() { record.date = none }
    if not is_needed and record.fields.is_empty() and record.blanked.is_empty() {
      _ = @records.swap_remove(id)
      @removed.add(id)
    } else if not is_needed {
      @cut_off.add(id)
    }
  }
}

// ## Importing

// Returns the counts, in the reply's order.
pub fn Model.take_in(edit self, rows: [Row], holds: [Hold]) -> (Int, Int, Int, Int) {
  before = copy self
  var blanked = 0
  for row in rows {
    if row.kind is :address or before.records.has(row.id) or @removed.has(row.id) { continue }
    var record = as_stored(row)
    owner = record.owner else panic("only an address has no owner")
    for name, target in row.links {
      address = rows.first_where(other => other.id == target and other.kind is :address)
      is_theirs_now = if before.records.has(target) {
        not @erased.has(owner) or before.users_of(target).has(owner)
      } else {
        not @erased.has(owner) and address is not none
      }

      if @cut_off.has(target) or (@removed.has(target) and not is_theirs_now) {
        record.fields.retain(field => field.name != name)
        record.blanked.push(name)
        blanked += 1
      } else if address is some(found) and not @records.has(target) {
        @records[target] = as_stored(found)
      }
    }

    @records[row.id] = record
    if @erased.has(owner) { @owed_a_letter.add(owner) }
  }

  for hold in holds {
    if @records.has(hold.record) {
      @holds.push_unique(PlacedHold {
        record: hold.record,
        ground: hold.ground,
        is_from_file: true,
      })
    }
  }

  added = @records.size - before.records.size
  (added, rows.size - added, blanked, @holds.size - before.holds.size)
}

// ## What the officer and the customer are told

// Whether an erasure today would leave something to erase later.
pub fn Model.leaves_more(self, customer: RecordId) -> Bool {
  @records.any((id, record) => {
    record.owner == some(customer) and (not @holds_over(id).is_empty() or @is_retained(id))
  })
}

// What today's plan has to say of each field.
pub fn Model.decisions(self, customer: RecordId) -> List<Text> {
  erasable = @records.keys().filter(id => @is_erasable(id, customer))
  erasable.flat_map(id => @records[id].fields.map(field => {
    "{id} {field.name}: " + match @outcome(id, field) {
      :waits_for_address => "leave"
      :restricted(until) => "restrict until {until}"
      :kept => "keep"
      :blanked => "blank"
      :deleted => "delete"
    }
  }))
}

// What CONFIRM has to return, given the letter that it saves. No generated text needs tidying.
pub fn Model.addressed(self, customer: RecordId, saved: [Text]) -> List<Text> {
  var top = List<Text>(), greeting = "Dear customer,"
  if @shown(customer, "name") is some(:text(name)) {
    top.push(name)
    greeting = "Dear {name},"
  }

  if @shown(customer, "home") is some(:link(home)) {
    for field in @records[home].fields {
      if field.value is :text(line) and not @hides(customer, home, field) { top.push(line) }
    }
  }

  if @shown(customer, "email") is some(:text(email)) { top.push("E-mail: {email}") }
  if top.size > 0 { top.push("") }
  top + saved.map(line => if line == "Dear customer," { greeting } else { line })
}

fn Model.shown(self, id: RecordId, name: Str) -> records.Value? {
  for field in @records[id].fields {
    if field.name == name and field.restricted_until is none { return field.value }
  }

  none
}

fn Model.own_links_to(self, customer: RecordId, address: RecordId) -> List<Field> {
  @links_to(address).filter(link => @records[link.0].owner == some(customer)).map(link => link.1)
}

fn Model.hides(self, customer: RecordId, address: RecordId, field: Field) -> Bool {
  links = @own_links_to(customer, address)
  restricted = links.count(link => link.restricted_until is not none)
  restricted == links.size or (restricted > 0 and field.restricted_until is not none)
}

// Every text that INSPECT has to show for this customer.
pub fn Model.texts_for(self, customer: RecordId) -> List<Text> {
  var texts = List<Text>()
  for id, record in @records {
    if not @users_of(id).has(customer) { continue }
    for field in record.fields {
      is_hidden = if record.kind is :address {
        @hides(customer, id, field)
      } else {
        field.restricted_until is not none
      }

      if field.value is :text(text) and not is_hidden { texts.push(text) }
    }
  }

  texts
}

// Something that a letter has to say. If several holds apply, or several periods end on the same
// day, it may give any one of them.
pub data Owed { item: Text, headings: List<Text> }

const erased = "We have erased:"
const attached = "These details don't identify you, and stay under your customer number:"
const dated = "These dates stay because retention periods count from them:"
const referred_to = "These stay because another record that we keep refers to them:"
const anonymous = "These details don't identify you, and stay with no link to you:"
const shared = "Another customer uses these too, so they stay."
const lasting = "These details don't identify you, so they will stay even then:"

// All that today's letter has to say.
pub fn Model.account(self, customer: RecordId) -> List<Owed> {
  var after = copy self, account = List<Owed>()
  after.erase(customer)
  for id, record in @records {
    if not @users_of(id).has(customer) { continue }
    if @is_erasable(id, customer) {
      account += @account_of(id, after)
    } else if @users_of(id).size > 1 and not @holds.any(hold => hold.record == id) {
      account.push(Owed { item: "address", headings: [shared] })
    } else {
      account.push(held("{record.kind.name}: all of it", @holds_over(id)))
      account += @lasting_among(record.kind, record.fields)
      if @users_of(id).size == 1 { account += @periods_among(id, record.fields) }
    }
  }

  account
}

// The letter warns of each text that a hold or a period covers, and that the policy says to keep.
fn Model.lasting_among(self, kind: Kind, covered: [Field]) -> List<Owed> {
  kept = @policy.on_erasure.filter(listed => listed.kind == kind).flat_map(listed => listed.keep)
  covered
    .filter(field => field.value is :text(_) and kept.has(field.name))
    .map(field => Owed { item: "{kind.name}: {field.name}", headings: [lasting] })
}

// The letter gives a held field's period as well.
fn Model.periods_among(self, id: RecordId, held_fields: [Field]) -> List<Owed> {
  held_fields.filter_map(field => {
    until = try @retained_until(id, field)
    opening = "Even if that ends sooner, we must keep the following until {until}"
    retained("{@records[id].kind.name}: {field.name}", opening, until, @running_periods(id, field))
  })
}

fn Model.account_of(self, id: RecordId, after: Model) -> List<Owed> {
  kind = @records[id].kind
  is_attached = after.records.has(id) and not after.users_of(id).is_empty()
  var account = @records[id].fields.map(field => {
    item = "{kind.name}: {field.name}"
    match @outcome(id, field) {
      :waits_for_address => held(item, @holds_on_linked_address(field))
      :restricted(until) => {
        opening = "Until {until}, we keep the following for one purpose only"
        retained(item, opening, until, @running_periods(id, field))
      }
      :kept if is_attached => Owed { item, headings: [attached] }
      :kept => Owed { item, headings: [anonymous] }
      :blanked | :deleted => Owed { item, headings: [erased] }
    }
  })

  covered = @records[id].fields.filter(field => @retained_until(id, field) is not none)
  account += @lasting_among(kind, covered)
  waiting = @records[id].fields.filter(field => @outcome(id, field) is :waits_for_address)
  account += @periods_among(id, waiting)

  if is_attached {
    if after.records[id].date is not none {
      account.push(Owed { item: "{kind.name}: its date", headings: [dated] })
    } else if after.records[id].fields.is_empty() and kind is not :customer {
      account.push(Owed { item: "{kind.name}: only its number", headings: [referred_to] })
    }
  }

  account
}

fn retained(item: Str, opening: Str, until: time.Date, periods: [Period]) -> Owed {
  headings = periods.filter(period => period.last_day == until).map(period => {
    "{opening}, because {period.rule.reason} ({period.rule.basis}):"
  })

  Owed { item, headings }
}

fn held(item: Str, holds: [PlacedHold]) -> Owed {
  Owed {
    item,
    headings: holds.map(hold => "We can't erase the following while {why(hold.ground)}"),
  }
}

table why(ground: Ground) -> Str {
  :litigation     => "it's needed for a legal dispute"
  :tax_audit      => "it's needed for a tax audit"
  :official_order => "an authority requires us to preserve it"
}
