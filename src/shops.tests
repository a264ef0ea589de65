// Shops and policies for tests to generate.
import time
import ./dataset { Row }
import ./policy { Policy, Rule, Start, Treatment, Treatments }
import ./records { FieldName, Kind, RecordId }

pub type Small = Int where 0 <= it <= 2
pub type Months = Int where 1 <= it <= 13

pub const first_year = 2027

// ## Records

// There are three customers and three addresses. A purchase may link to its customer's previous
// one, or to the customer if it's their first.
pub data Account { home: Place, age: Age }
pub data Purchase { customer: Small, is_invoice: Bool, age: Age, place: Place, follows: Bool }
pub data Age { years: Small, season: Small }

// Without `own`, nearly every address would be shared.
pub type Place = own | address(Small)

fn Place.id_for(self, customer: Int) -> RecordId {
  if self is :address(n) { "A{n}" } else { "A{customer}" }
}

fn Age.date(self) -> time.Date {
  (month, day) = [(1, 31), (7, 1), (12, 31)][@season]
  time.Date.of(first_year - @years, month, day) else panic("that's a date")
}

// Each kind has a place, a note, a detail and a previous record. An account and an address call
// them by the names that a letter is addressed from.
fn field_names(kind: Kind) -> List<FieldName> {
  match kind {
    :customer => ["home", "name", "email", "previous"]
    :address => ["place", "street", "town", "previous"]
    else => ["place", "note", "detail", "previous"]
  }
}

pub fn detail_of(kind: Kind) -> FieldName { field_names(kind)[2] }

// No two values are alike, so one that ends up in the wrong place is noticed.
fn secret_row(id: RecordId, kind: Kind) -> Row {
  var row = Row { id, kind, owner: none, date: none }
  for name in field_names(kind)[1..3] { row.fields[name] = "secret {name} of {id}" }
  row
}

pub fn rows_for(accounts: [Account; 3], purchases: [Purchase]) -> List<Row> {
  var rows = List<Row>(), latest = Map<RecordId, RecordId>()
  for n, purchase in purchases {
    owner: RecordId = "C{purchase.customer}"
    var row = secret_row("P{n}", if purchase.is_invoice { :invoice } else { :order })
    row.owner = owner
    row.date = purchase.age.date()
    row.links["place"] = purchase.place.id_for(purchase.customer)
    if purchase.follows { row.links["previous"] = latest.get(owner) else owner }
    latest[owner] = row.id
    rows.push(row)
  }

  for n, account in accounts {
    var customer = secret_row("C{n}", :customer)
    customer.date = account.age.date()
    customer.links["home"] = account.home.id_for(n)
    rows += [customer, secret_row("A{n}", :address)]
  }

  rows
}

// The same shop, with another text in every field and another id for all but the customers. The ids
// still sort in the same order.
pub fn twin_of(rows: [Row]) -> List<Row> {
  rows.map(row => Row {
    ..row,
    id: twin_id(row.id),
    fields: Map.of_pairs(row.fields.map((name, text) => (name, "another {text}"))),
    links: Map.of_pairs(row.links.map((name, id) => (name, twin_id(id)))),
  })
}

fn twin_id(id: RecordId) -> RecordId {
  if id.starts_with("C") { id } else { "{id}-twin" }
}

// ## Policies

const kinds: [Kind; 4] = [:order, :invoice, :customer, :address]

pub type FieldNumber = Int where 0 <= it <= 3

// A period covers one field of a kind, or all of them.
pub data Period { kind: Small, field: FieldNumber?, years: Small, months: Months, from: Start }

// A note is always personal. A policy may say anything of the other fields.
pub data Handling { blanks_note: Bool, detail: Treatment, links: Treatment }
pub data Terms { periods: List<Period>, handlings: [Handling; 4] }

fn Handling.treatments(self, kind: Kind) -> Treatments {
  note: Treatment = if @blanks_note { :blank } else { :delete }
  var listed = Treatments { kind }
  for n, treatment in [@links, note, @detail, @links] {
    match treatment {
      :delete => listed.delete.push(field_names(kind)[n])
      :blank => listed.blank.push(field_names(kind)[n])
      :keep => listed.keep.push(field_names(kind)[n])
    }
  }

  listed
}

pub fn Terms.policy(self) -> Policy {
  Policy {
    on_erasure: List.filled_by(kinds.size, n => @handlings[n].treatments(kinds[n])),
    retention: List.filled_by(@periods.size, n => {
      Period { kind, field, years, months, from } = @periods[n]
      names = field_names(kinds[kind])
      fields: List<FieldName> = if field is some(only) { [names[only]] } else { names }
      Rule { kind: kinds[kind], fields, years, months, from, basis: "law {n}", reason: "of {n}" }
    }),
  }
}
