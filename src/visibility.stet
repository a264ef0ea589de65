// What a customer may see of their records and addresses. INSPECT and a letter's address both go by
// this.
import ./records { Field, Record, RecordId }
import ./state { State }

// The fields of a record that may be shown.
pub type Sight = every_field | unrestricted_fields | no_field

pub fn Sight.shows(self, field: Field) -> Bool {
  match self {
    :every_field => true
    :unrestricted_fields => not field.is_restricted()
    :no_field => false
  }
}

// Where a customer's own links lead. Of two links to one address, just one may be restricted.
pub data Viewer { restricted: Set<RecordId>, unrestricted: Set<RecordId> }

pub fn viewer_for(state: State, customer: RecordId) -> Viewer {
  claim every id: RecordId {
    result.restricted.has(id) == state.has_restricted_link(customer, id)
      and result.unrestricted.has(id) == state.has_unrestricted_link(customer, id)
  }

  var viewer = Viewer { restricted: Set(), unrestricted: Set() }
  for row in state.records.all_with_key(it => it.owner, customer) {
    invariant every id: RecordId {
      viewer.restricted.has(id) == any from: RecordId {
        state.is_owned_by(from, customer)
          and not _rest.rows_left().has(from)
          and state.records.row(from) is some(record)
          and record.has_restricted_link_to(id)
      }
    }

    invariant every id: RecordId {
      viewer.unrestricted.has(id) == any from: RecordId {
        state.is_owned_by(from, customer)
          and not _rest.rows_left().has(from)
          and state.records.row(from) is some(record)
          and record.has_unrestricted_link_to(id)
      }
    }

    viewer.add_links(row.value())
  }

  viewer
}

fn Viewer.add_links(edit self, record: Record) {
  claim every id: RecordId {
    @restricted.has(id) == ((old @restricted).has(id) or record.has_restricted_link_to(id))
  }

  claim every id: RecordId {
    @unrestricted.has(id) == ((old @unrestricted).has(id) or record.has_unrestricted_link_to(id))
  }

  for field in record.fields {
    :link(id) = field.value else continue
    if field.is_restricted() { @restricted.add(id) } else { @unrestricted.add(id) }
  }
}

// `record` is one of the customer's own, or an address that they link to.
pub fn Viewer.sight_of(self, id: RecordId, record: Record) -> Sight {
  if record.kind is not :address { return :unrestricted_fields }

  // Any restrictions on it are then from someone else's erasure, or from links that have gone.
  if not @restricted.has(id) { return :every_field }

  // No plan restricts a shared address, since the other customer still uses it. When they have
  // gone, it stays that way until the next confirmation. So its links have to hide it.
  is_restricted = record.fields.any(field => field.is_restricted())
  if is_restricted or @unrestricted.has(id) { :unrestricted_fields } else { :no_field }
}
