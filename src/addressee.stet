// Whom a letter goes to. These are values that an erasure takes away, so they mustn't be saved or
// logged.
import unicode
import ./records { Record, RecordId, Value }
import ./state { State }
import ./visibility { Sight }

pub data Addressee {
  name: Text? = none,
  street: Text? = none,
  town: Text? = none,
  email: Text? = none,
}

pub fn look_up(state: State, customer: RecordId) -> Addressee {
  claim state.records.row(customer) is some(own)
    and is_from(own, "name", result.name)
    and is_from(own, "email", result.email)
    and result.lives_at_home_of(customer, own, state)

  account = state.records.get(customer) else panic("a customer's number always stays")
  var found = Addressee {
    name: shown_text(account, "name", :unrestricted_fields),
    email: shown_text(account, "email", :unrestricted_fields),
  }

  if shown_value(account, "home", :unrestricted_fields) is some(:link(id))
      and state.records.get(id) is some(home)
      and home.kind is :address {
    sight = visibility.viewer_for(state, customer).sight_of(id, home)
    found.street = shown_text(home, "street", sight)
    found.town = shown_text(home, "town", sight)
  }

  found
}

fn shown_value(record: Record, name: Str, sight: Sight) -> Value? {
  record.fields.first_where(field => field.name == name and sight.shows(field))?.value
}

fn shown_text(record: Record, name: Str, sight: Sight) -> Text? {
  if shown_value(record, name, sight) is some(:text(text)) { text } else { none }
}

// ## As a letter shows it

pub fn Addressee.lines(self) -> List<Text> {
  var lines = [@name, @street, @town].filter_map(value => on_one_line(value))
  if on_one_line(@email) is some(email) { lines.push("E-mail: {email}") }
  lines
}

pub fn Addressee.greeting(self) -> Text { "Dear {on_one_line(@name) else "customer"}," }

// Returns none if nothing is left.
fn on_one_line(value: Text?) -> Text? {
  parts = unicode.split_where(try value, c => c.is_space() or c.is_unsafe_to_print())
  words = parts.filter(part => not part.is_empty())
  if words.is_empty() { none } else { words.join(" ") }
}

// ## For claims

spec fn shows(record: Record, name: Str, value: Value) -> Bool {
  any field in record.fields {
    field.name == name and field.value == value and field.restricted_until is none
  }
}

spec fn is_from(record: Record, name: Str, found: Text?) -> Bool {
  if found is some(text) { shows(record, name, :text(text)) }
}

spec fn is_stored_in(record: Record, name: Str, found: Text?) -> Bool {
  if found is some(text) {
    any field in record.fields { field.name == name and field.value == :text(text) }
  }
}

spec fn Addressee.lives_at_home_of(
  self,
  customer: RecordId,
  account: Record,
  state: State,
) -> Bool {
  (@street is none and @town is none) or any id: RecordId {
    shows(account, "home", :link(id))
      and state.records.row(id) is some(home)
      and home.kind is :address
      and if state.has_restricted_link(customer, id) {
        is_from(home, "street", @street) and is_from(home, "town", @town)
      } else {
        is_stored_in(home, "street", @street) and is_stored_in(home, "town", @town)
      }
  }
}

// Other customers' records make no difference, whatever they hold and whether or not they exist.
pub proof fn ignores_other_customers(one: State, other: State, customer: RecordId) {
  require one.records.row(customer) is not none
  require every id: RecordId {
    is_own = id == customer or one.is_owned_by(id, customer) or other.is_owned_by(id, customer)
    if is_own or one.is_address(id) or other.is_address(id) {
      identical(one.records.row(id), other.records.row(id))
    }
  }

  claim if look_up(one, customer) returns first and look_up(other, customer) returns second {
    first == second
  }
}
