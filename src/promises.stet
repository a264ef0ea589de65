// What an erasure is proved to do, in terms of the stored rows alone. It names no dossier and no
// plan, and none of it runs.
part harms

import time
import ./holds { HoldId }
import ./policy { Policy, Rule }
import ./records { Field, FieldName, Record, RecordId }
import ./state { State }

pub spec data Erasure { before: State, customer: RecordId, policy: Policy, today: time.Date }

pub spec fn Erasure.ends_in(self, after: State) -> Bool {
  every id: RecordId { @leaves(id, after.records.row(id)) }
}

// Whether `left` is what the erasure should leave under this id.
pub spec fn Erasure.leaves(self, id: RecordId, left: Record?) -> Bool {
  if @before.records.row(id) is some(record) and @may_touch(id) {
    @spares_enough(id, record, left)
      and @erases_the_rest(id, record, left)
      and blanks_no_others(record, left, @policy)
      and @cuts_off_unless_needed(id, record, left)
  } else {
    left == @before.records.row(id)
  }
}

// It's the customer's own record, or an address that only they use, and it isn't held.
pub spec fn Erasure.may_touch(self, id: RecordId) -> Bool {
  is_own_address = @before.is_address(id)
    and @before.is_used_by(id, @customer)
    and not @before.is_used_by_others(id, @customer)
  (@before.is_owned_by(id, @customer) or is_own_address) and not @before.is_frozen(id)
}

// A field stays if it has to or isn't personal. Otherwise it's blanked, unless it's to be deleted.
pub spec fn Erasure.spares_enough(self, id: RecordId, record: Record, left: Record?) -> Bool {
  every field in record.fields {
    if @must_keep(id, field) or @policy.is_impersonal(record.kind, field) {
      left is some(rest) and rest.has_value_of(field)
    } else if @policy.treatment(record.kind, field.name) != some(:delete) {
      left is some(rest) and rest.blanked.has(field.name)
    } else {
      true
    }
  }
}

// Each field that's left has its old value, and a reason to be there.
pub spec fn Erasure.erases_the_rest(self, id: RecordId, record: Record, left: Record?) -> Bool {
  if left is some(rest) {
    rest.kind == record.kind
      and every field in rest.fields { record.has_value_of(field) and @excuses(id, record, field) }
  }
}

// A field that was blank stays so, and nothing else is left blank in place of being deleted.
pub spec fn blanks_no_others(record: Record, left: Record?, policy: Policy) -> Bool {
  rest = left else return record.blanked.is_empty()
  keeps_blanks = every name in record.blanked { rest.blanked.has(name) }
  keeps_blanks and every name in rest.blanked {
    record.blanked.has(name)
      or (policy.treatment(record.kind, name) != some(:delete)
        and any field in record.fields { field.name == name })
  }
}

// A restriction ends on the very day that the last of the field's periods does.
pub spec fn Erasure.excuses(self, id: RecordId, record: Record, field: Field) -> Bool {
  @before.leads_to_held_address(field) or match field.restricted_until {
    some(until) => @longest_period_ends(id, field.name, until)
    none => @policy.is_impersonal(record.kind, field) and not @is_retained(id, field.name)
  }
}

// A record that's needed keeps its owner, and its date while it has a value. Any other loses both.
pub spec fn Erasure.cuts_off_unless_needed(
  self,
  id: RecordId,
  record: Record,
  left: Record?,
) -> Bool {
  is_needed = record.kind is :customer
    or @is_pinned(id)
    or any field in record.fields { @must_keep(id, field) }
  if is_needed { record.stays_attached_as(left) } else { records.is_cut_off(left) }
}

// ## Reasons to stay

pub spec fn Erasure.must_keep(self, id: RecordId, field: Field) -> Bool {
  @is_retained(id, field.name) or @before.leads_to_held_address(field)
}

// A link that's held or retained leads to it.
pub spec fn Erasure.is_pinned(self, id: RecordId) -> Bool {
  @before.has_held_link_to(id) or any day: time.Date { @link_period_ends(id, day) }
}

pub spec fn Erasure.is_retained(self, id: RecordId, name: FieldName) -> Bool {
  any day: time.Date { @period_ends(id, name, day) }
}

pub spec fn Erasure.longest_period_ends(
  self,
  id: RecordId,
  name: FieldName,
  last: time.Date,
) -> Bool {
  @period_ends(id, name, last) and every day: time.Date {
    if @period_ends(id, name, day) { day <= last }
  }
}

// Whether a period that covers this field today ends on `day`. An address has the periods of the
// links to it.
pub spec fn Erasure.period_ends(self, id: RecordId, name: FieldName, day: time.Date) -> Bool {
  if @before.is_address(id) { return @link_period_ends(id, day) }
  @before.records.row(id) is some(record) and @policy.has_period(record, name, @today, day)
}

pub spec fn Erasure.link_period_ends(self, id: RecordId, day: time.Date) -> Bool {
  any from: RecordId {
    @before.records.row(from) is some(record) and any link in record.fields {
      link.value == :link(id) and @policy.has_period(record, link.name, @today, day)
    }
  }
}
