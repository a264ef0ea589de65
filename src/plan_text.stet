// A plan as the officer reads it. It names records and fields, and shows none of their values.
import ./plan { Action, Fate, Plan }

pub fn lines(plan: Plan) -> List<Text> {
  var all = List<Text>()
  for step in plan.steps {
    all.push("{step.id} {step.before.kind.name}: {describe_fate(step.fate)}")
    var names_by_action = Map<Text, List<Text>>()
    for decision in step.decisions {
      names_by_action.get_or_insert(describe_action(decision.action), []).push(decision.field.name)
    }

    for action, names in names_by_action { all.push("  {action}: {names.join(", ")}") }
  }

  all
}

fn describe_fate(fate: Fate) -> Text {
  match fate {
    :shared => "untouched, shared with another customer"
    :held(ground) => "untouched, held for {ground.name}"
    :retained => "retained"
    :referenced => "stays so that references to it still work"
    :anonymous => "stays, cut off from the customer"
    :removed => "removed"
  }
}

fn describe_action(action: Action) -> Text {
  match action {
    :delete => "delete"
    :blank => "blank"
    :keep => "keep"
    :barred(:retention(retention)) => "restrict until {retention.until} ({retention.basis})"
    :barred(:hold(ground)) => "leave while its address is held for {ground.name}"
  }
}
