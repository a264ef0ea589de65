// The letter that tells the customer what was erased, what remains and why. It's saved, so it has
// no field's value, not even a name to address it by.
import time
import unicode/wrapping
import ./holds { Ground }
import ./plan { Bar, Plan, Step }
import ./records { FieldName, Kind }
import ./requests { RequestId }

const line_width = 76.0

pub fn write(id: RequestId, opened: time.Date, plan: Plan, today: time.Date) -> List<Text> {
  var lines: List<Text> = [
    "Date: {today}",
    "Reference: {requests.label(id)}, customer number {plan.customer}",
  ]
  lines += paragraph("Dear customer,")
  lines += paragraph(
    "We have dealt with your request of {opened} to erase your personal data (Art. 17 GDPR)."
  )
  lines += erased(plan) + barred(plan) + kept(plan) + shared(plan)
  if not plan.is_final() {
    lines += paragraph(
      "When a reason for keeping your data ends, we will erase that data and write to you again."
    )
  }

  lines += paragraph(
    "We keep your customer number, this letter and a log of our steps, to show that we handled your "
      + "request. You may complain to a data protection authority (Art. 77 GDPR) or go to court "
      + "(Art. 79 GDPR)."
  )
  lines + paragraph("Yours sincerely,") + ["The privacy office"]
}

fn paragraph(text: Str) -> List<Text> {
  [Text()] + wrapping.at_spaces(text, line_width, word => F64(word.char_count()))
}

fn section(heading: Str, items: [Text]) -> List<Text> {
  if items.is_empty() { return [] }
  paragraph(heading) + items.map(item => "  - {item}")
}

// ## What's gone

fn erased(plan: Plan) -> List<Text> {
  items = count_by_kind(plan.steps, step => step.names_where(action => action is :delete | :blank))
  if items.is_empty() {
    return paragraph("There was nothing that we could erase today.")
  }

  section("We have erased:", items)
}

// Counts records and doesn't name them, or the letter would tie an anonymous one to its customer.
fn count_by_kind(steps: [Step], names_in: fn(Step) -> List<FieldName>) -> List<Text> {
  var counts = Map<(Kind, Text), Int>()
  for step in steps {
    names = names_in(step)
    if not names.is_empty() { counts.increment((step.before.kind, list_names(names))) }
  }

  counts.map(((kind, names), count) => "{count_of(count, kind)}: {names}")
}

// ## What remains

// There's a section for each reason, with the fields that stay because of it.
fn barred(plan: Plan) -> List<Text> {
  var items_by_heading = Map<Text, List<Text>>()
  for step in plan.steps {
    if step.fate is :held(ground) {
      items_by_heading.get_or_insert(explain(:hold(ground)), []).push("{name_of(step)}: all of it")
    }

    var names_by_heading = Map<Text, List<FieldName>>()
    for decision in step.decisions {
      if decision.action is :barred(bar) {
        names_by_heading.get_or_insert(explain(bar), []).push(decision.field.name)
      }
    }

    for heading, names in names_by_heading {
      items_by_heading.get_or_insert(heading, []).push("{name_of(step)}: {list_names(names)}")
    }
  }

  items_by_heading.keys().sorted().flat_map(heading => section(heading, items_by_heading[heading]))
}

fn explain(bar: Bar) -> Text {
  match bar {
    :retention(retention) =>
      "Until {retention.until}, we keep the following for one purpose only, because "
        + "{retention.reason} ({retention.basis}):"
    :hold(ground) => "We can't erase the following while {describe(ground)} (Art. 17(3) GDPR):"
  }
}

table describe(ground: Ground) -> Str {
  :litigation     => "it's needed for a legal dispute"
  :tax_audit      => "it's needed for a tax audit"
  :official_order => "an authority requires us to preserve it"
}

fn kept(plan: Plan) -> List<Text> {
  anonymous = plan.steps.filter(step => step.fate is :anonymous)
  var attached = List<Text>()
  for step in plan.steps {
    if step.fate is :anonymous { continue }
    names = step.names_where(action => action is :keep)
    if not names.is_empty() {
      keeps_date = step.fate is :referenced and step.after?.date is not none
      date = if keeps_date { ", its date" } else { "" }
      attached.push("{name_of(step)}: {list_names(names)}{date}")
    } else if step.fate is :referenced and step.id != plan.customer {
      attached.push("{name_of(step)}: only its number")
    }
  }

  section("These stay under your customer number, with the records we have to keep:", attached)
    + section(
      "These details don't identify you, and stay with no link to you:",
      count_by_kind(anonymous, step => step.names_where(action => action is :keep)),
    )
}

fn shared(plan: Plan) -> List<Text> {
  items = plan.steps.filter(step => step.fate is :shared).map(step => name_of(step))
  section(
    "Another customer uses these too, so they stay. Nothing ties them to you, apart from anything listed above:",
    items,
  )
}

// ## Words

fn name_of(step: Step) -> Text { "{step.before.kind.name} {step.id}" }

fn list_names(names: [FieldName]) -> Text { names.map(name => name.replace("_", " ")).join(", ") }

fn count_of(count: Int, kind: Kind) -> Text {
  match kind {
    :customer => "your account"
    :address => count.with_noun("address", "addresses")
    :order | :invoice | :review | :subscription => count.with_noun(kind.name, "{kind.name}s")
  }
}
