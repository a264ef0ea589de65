// The retailer's records: customers, their addresses, and all that they've ordered, written or
// subscribed to.
import json { Json }
import time

// Ids and field names appear in plans, letters and the log, so they mustn't be personal data.
pub type RecordId = Text where is_word(it), "must be 1 to 64 letters, digits, - or _"
pub type FieldName = Text where is_word(it), "must be 1 to 64 letters, digits, - or _"

fn is_word(text: Str) -> Bool {
  1 <= text.size <= 64 and text.bytes.all(c => c is 'a'..='z' | 'A'..='Z' | '0'..='9' | '-' | '_')
}

pub type Kind = customer | address | order | invoice | review | subscription
pub Kind is Json

// This leaves room in the calendar for the longest retention period.
pub type RecordDate = time.Date where it.year < 9899, "must be before the year 9899"

pub type Value = text(Text) | link(RecordId)

pub data Field { name: FieldName, value: Value, restricted_until: time.Date? = none }

pub data Record {
  kind: Kind,

  // A customer's own record is owned by itself. An address has no owner, since several customers
  // may link to it. Nor has a record that an erasure left anonymous.
  owner: RecordId?,

  // Retention periods count from this. An address has none, and it's erased with a record's owner
  // or its last value.
  date: RecordDate?,

  fields: List<Field>,
  blanked: List<FieldName> = [],  // The fields that are still there, but have no value.
}

pub fn Field.is_restricted(self) -> Bool { @restricted_until is not none }

pub fn Field.target(self) -> RecordId? {
  match @value {
    :link(id) => id
    :text(_) => none
  }
}

pub fn Record.targets(self) -> List<RecordId> {
  claim every id: RecordId { result.has(id) == @links_to(id) }

  @fields.filter_map(field => field.target())
}

// ## For claims

pub spec fn Record.has_value_of(self, field: Field) -> Bool {
  any own in @fields { own.name == field.name and own.value == field.value }
}

pub spec fn Record.stays_attached_as(self, left: Record?) -> Bool {
  left is some(rest)
    and rest.owner == @owner
    and if rest.fields.is_empty() { rest.date is none } else { rest.date == @date }
}

pub spec fn is_cut_off(left: Record?) -> Bool {
  if left is some(rest) { rest.owner is none and rest.date is none }
}

pub spec fn Record.links_to(self, id: RecordId) -> Bool {
  any field in @fields { field.value == :link(id) }
}

pub spec fn Record.has_restricted_link_to(self, id: RecordId) -> Bool {
  any field in @fields {
    field.value == :link(id) and field.restricted_until is not none
  }
}

pub spec fn Record.has_unrestricted_link_to(self, id: RecordId) -> Bool {
  any field in @fields { field.value == :link(id) and field.restricted_until is none }
}

// An address is the only thing that two customers may have in common, and an anonymous record leads
// nowhere.
pub spec fn Record.may_link_to(self, target: Record) -> Bool {
  @owner is not none and (target.kind is :address or target.owner == @owner)
}

// No reference is broken, and none leads from one customer to another.
pub spec fn Record.fits_into(self, all: SpecMap<RecordId, Record>) -> Bool {
  has_right_owner = if @owner is some(owner) {
    @kind is not :address and all.get(owner) is some(customer) and customer.kind is :customer
  }

  has_right_owner and every id: RecordId {
    if @links_to(id) { all.get(id) is some(target) and @may_link_to(target) }
  }
}

pub spec fn fit_together(all: SpecMap<RecordId, Record>) -> Bool {
  every id: RecordId {
    if all.get(id) is some(record) { record.fits_into(all) }
  }
}
