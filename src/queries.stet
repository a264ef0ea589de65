// The commands that only read.
import ./protocol { Query, Reply }
import ./records { Field }
import ./state { State }

pub fn run(state: State, query: Query) -> Reply {
  match query {
    :find(contact) => find(state, contact)
  }
}

fn find(state: State, contact: Str) -> Reply {
  lines = state.find_customers(contact).map(id => {
    customer = state.records.get(id) else panic("a record's owner exists")
    ([Text(id)] + customer.fields.map(field => describe_field(field))).join(" ")
  })

  Reply { lines, summary: "{lines.size} found" }
}

fn describe_field(field: Field) -> Text {
  match field.value {
    :text(text) => "{field.name}={protocol.quote(text)}"
    :link(id) => "{field.name}->{id}"
  }
}
