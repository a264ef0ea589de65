// What `make` is proved to guarantee about each step of a plan, in terms of the record that will be
// stored.
part of plan

// Each step leaves what the erasure should, and no record that it may touch is left out.
pub spec fn Plan.fulfills(self, erasure: Erasure) -> Bool {
  are_right = every step in @steps { erasure.leaves(step.id, step.after) }
  @customer == erasure.customer
    and @starts_from(erasure.before)
    and are_right
    and every id: RecordId {
      if erasure.may_touch(id) {
        any step in @steps { step.id == id }
      }
    }
}

// Each step is about a different record, as it's stored.
pub spec fn Plan.starts_from(self, state: State) -> Bool {
  every j in 0..@steps.size {
    state.records.row(@steps[j].id) == some(@steps[j].before)
      and every i in 0..j { @steps[i].id != @steps[j].id }
  }
}

// A held record, and an address that's shared, stay exactly as they are. A customer's number always
// stays.
spec fn Step.respects(self, entry: Entry) -> Bool {
  @before == entry.record
    and (@after is not none or entry.record.kind is not :customer)
    and if entry.hold is not none or entry.is_shared { @after == some(entry.record) }
}

spec fn Step.keeps(self, field: Field) -> Bool {
  @after is some(record)
    and any kept in record.fields { kept.name == field.name and kept.value == field.value }
}

// A field that any running period covers keeps its value. An address has no periods of its own.
spec fn Step.obeys(self, policy: Policy, today: time.Date) -> Bool {
  if @before.kind is not :address and @before.date is some(date) {
    every field in @before.fields {
      every rule in policy.retention {
        if rule.is_running(@before.kind, field.name, date, today) { @keeps(field) }
      }
    }
  }
}

// Unless it's held, such a field is restricted until the last of those periods ends.
spec fn Step.restricts_long_enough(
  self,
  dossier: Dossier,
  policy: Policy,
  today: time.Date,
) -> Bool {
  if @before.kind is not :address
      and @fate is not :held(_) | :shared
      and @before.date is some(date)
      and @after is some(record) {
    every field in record.fields {
      every rule in policy.retention {
        if rule.is_running(@before.kind, field.name, date, today)
            and not leads_to_held_address(field, dossier) {
          field.restricted_until is some(until) and until >= rule.last_day(date)
        }
      }
    }
  }
}

spec fn Step.still_links_to(self, id: RecordId) -> Bool {
  @after is some(record) and any field in record.fields { field.value == :link(id) }
}

// The record stays, and if it's an address then so do all of its values.
spec fn Step.can_be_linked_to(self) -> Bool {
  @after is not none
    and if @before.kind is :address {
      every field in @before.fields { @keeps(field) }
    }
}

// A value of the customer's own stays only for one of these reasons.
spec fn Step.erases_the_rest(
  self,
  entry: Entry,
  dossier: Dossier,
  policy: Policy,
  today: time.Date,
) -> Bool {
  if @before.kind is not :address
      and entry.hold is none
      and not entry.is_shared
      and @after is some(record) {
    every field in record.fields {
      is_impersonal =
        field.value is :text(_) and policy.treatment(record.kind, field.name) == some(:keep)
      is_restricted = field.restricted_until is not none
        and @before.date is some(date)
        and any rule in policy.retention { rule.is_running(record.kind, field.name, date, today) }
      is_impersonal or is_restricted or leads_to_held_address(field, dossier)
    }
  }
}

spec fn leads_to_held_address(field: Field, dossier: Dossier) -> Bool {
  field.value is :link(id)
    and dossier.entries.get(id) is some(target)
    and target.record.kind is :address
    and target.hold is not none
}

pub spec fn knows_all_of(policy: Policy, state: State, customer: RecordId) -> Bool {
  every id: RecordId {
    if state.records.row(id) is some(record)
        and (state.is_owned_by(id, customer) or state.is_used_by(id, customer)) {
      knows_every_field(policy, record)
    }
  }
}

spec fn knows_every_field(policy: Policy, record: Record) -> Bool {
  every field in record.fields { policy.treatment(record.kind, field.name) is not none }
}

// ## Follow-ups

// Take a field that this step holds or retains, and a later erasure that nothing bars from it. If
// that one keeps the field, then this step named it as lasting. A text that it named does stay.
pub proof fn just_the_lasting_fields_stay(
  step: Step,
  field: Field,
  later: Erasure,
  record: Record,
  left: Record?,
) {
  require if step.fate is :held(_) {
    step.before.fields.has(field)
  } else {
    any decision in step.decisions { decision.field == field and decision.action is :barred(_) }
  }

  require later.before.records.row(step.id) == some(record)
  require record.kind == step.before.kind, record.has_value_of(field)
  require later.may_touch(step.id), not later.must_keep(step.id, field), later.leaves(step.id, left)

  spec stays = left is some(rest) and rest.has_value_of(field)
  claim stays == (field.value is :text(_) and step.lasting_names(later.policy).has(field.name))
}

// ## For the proofs

spec fn Decision.follows(self, bar: Bar?, record: Record, policy: Policy) -> Bool {
  match @action {
    :barred(reason) => bar == some(reason)
    :keep => bar is none
      and @field.value is :text(_)
      and policy.treatment(record.kind, @field.name) == some(:keep)
    :blank => bar is none
      and not policy.is_impersonal(record.kind, @field)
      and policy.treatment(record.kind, @field.name) != some(:delete)
    :delete => bar is none and policy.treatment(record.kind, @field.name) == some(:delete)
  }
}
