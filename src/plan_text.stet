// A plan as the officer reads it. It names records and fields, and shows none of their values.
import ./plan { Action, Fate, Plan, Step }

pub fn lines(plan: Plan) -> List<Text> {
  plan.steps.flat_map(step => describe_step("{step.id} {step.before.kind.name}", step))
}

pub fn lines_without_ids(plan: Plan) -> List<Text> {
  plan.steps.flat_map(step => describe_step(step.before.kind.name, step))
}

fn describe_step(title: Str, step: Step) -> List<Text> {
  var names_by_action = Map<Text, List<Text>>()
  for decision in step.decisions {
    names_by_action.get_or_insert(describe_action(decision.action), []).push(decision.field.name)
  }

  ["{title}: {describe_fate(step.fate)}"]
    + names_by_action.map((action, names) => "  {action}: {names.join(", ")}")
}

fn describe_fate(fate: Fate) -> Text {
  match fate {
    :shared => "untouched, shared with another customer"
    :held(ground) => "untouched, held for {ground.name}"
    :retained => "retained"
    :referenced => "stays so that references to it still work"
    :anonymous => "stays, cut off from the customer"
    :removed => "removed"
  }
}

fn describe_action(action: Action) -> Text {
  match action {
    :delete => "delete"
    :blank => "blank"
    :keep => "keep"
    :barred(:retention(retention)) => "restrict until {retention.until} ({retention.basis})"
    :barred(:hold(ground)) => "leave while its address is held for {ground.name}"
  }
}
