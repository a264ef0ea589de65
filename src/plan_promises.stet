// What a plan is proved to guarantee, in terms of the stored rows and promises.stet.
part of plan

// Each step leaves what the erasure should, and no record that it may touch is left out.
pub spec fn Plan.fulfills(self, erasure: Erasure) -> Bool {
  are_right = every step in @steps { erasure.leaves(step.id, step.after) }
  @customer == erasure.customer
    and @starts_from(erasure.before)
    and are_right
    and every id: RecordId {
      if erasure.may_touch(id) {
        any step in @steps { step.id == id }
      }
    }
}

// Each step is about a different record, as it's stored.
pub spec fn Plan.starts_from(self, state: State) -> Bool {
  every j in 0..@steps.size {
    state.records.row(@steps[j].id) == some(@steps[j].before)
      and every i in 0..j { @steps[i].id != @steps[j].id }
  }
}

pub spec fn knows_all_of(policy: Policy, state: State, customer: RecordId) -> Bool {
  every id: RecordId {
    if state.records.row(id) is some(record)
        and (state.is_owned_by(id, customer) or state.is_used_by(id, customer)) {
      knows_every_field(policy, record)
    }
  }
}

spec fn knows_every_field(policy: Policy, record: Record) -> Bool {
  every field in record.fields { policy.treatment(record.kind, field.name) is not none }
}

// ## Follow-ups

// Take a field that this step holds or retains, and a later erasure that nothing bars from it. If
// that one keeps the field, then this step named it as lasting. A text that it named does stay.
pub proof fn just_the_lasting_fields_stay(
  step: Step,
  field: Field,
  later: Erasure,
  record: Record,
  left: Record?,
) {
  require if step.fate is :held(_) {
    step.before.fields.has(field)
  } else {
    any decision in step.decisions { decision.field == field and decision.action is :barred(_) }
  }

  require later.before.records.row(step.id) == some(record)
  require record.kind == step.before.kind, record.has_value_of(field)
  require later.may_touch(step.id), not later.must_keep(step.id, field), later.leaves(step.id, left)

  spec stays = left is some(rest) and rest.has_value_of(field)
  claim stays == (field.value is :text(_) and step.lasting_names(later.policy).has(field.name))
}
