// The retention periods that a plan doesn't show, because a hold keeps those fields anyway. A
// letter gives them too, since the fields won't go when the hold ends.
import time
import ./dossier { Dossier, Entry }
import ./plan { Plan }
import ./policy { Policy, Retention }
import ./records { FieldName, RecordId }

pub data HeldPeriod { field: FieldName, retention: Retention }

// Returns each record's fields that the plan leaves for a hold, and that it would restrict if there
// were no holds at all. That isn't read off a second plan, which a field that the policy doesn't
// know could stop.
pub fn find(made: Plan, policy: Policy, today: time.Date) -> Map<RecordId, List<HeldPeriod>> {
  var periods = Map<RecordId, List<HeldPeriod>>()
  if not made.steps.any(step => step.fate is :held(_)) { return periods }

  unheld = without_holds(made)
  pins = plan.find_pins(unheld, policy, today)
  for step in made.steps {
    if step.is_shared { continue }
    entry = unheld.entries[step.id]
    for field in step.fields_barred_by(bar => bar is :hold(_)) {
      bar = plan.bar_on(entry, field, pins.get(step.id), unheld, policy, today)
      if bar is some(:retention(retention)) {
        periods.get_or_insert(step.id, []).push(HeldPeriod { field: field.name, retention })
      }
    }
  }

  periods
}

// The records as the plan found them, but with no hold on any.
fn without_holds(made: Plan) -> Dossier {
  entries = Map.of(made.steps, step => {
    (step.id, Entry { record: step.before, hold: none, is_shared: step.is_shared })
  })

  Dossier { customer: made.customer, entries }
}
