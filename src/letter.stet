// The letter that tells the customer what was erased, what remains and why. A copy is saved under
// the customer's number, so that has no field's value, not even a name to address it by. It counts
// records and names none, or it would tie the customer to a shared address or an anonymous record
// for good.
import time
import unicode/wrapping
import ./addressee { Addressee }
import ./held_periods { HeldPeriod }
import ./holds { Ground }
import ./plan { Action, Plan, Step }
import ./policy { Policy }
import ./records { FieldName, Kind }
import ./requests { RequestId }

const line_width = 76.0

// All of a letter but its address and greeting.
pub data Draft { heading: List<Text>, body: List<Text> }

pub fn Draft.addressed_to(self, recipient: Addressee) -> List<Text> {
  var lines = recipient.lines()
  if not lines.is_empty() { lines.push("") }
  lines + @heading + [Text(), recipient.greeting()] + @body
}

pub fn Draft.unaddressed(self) -> List<Text> { @addressed_to(Addressee {}) }

pub fn write(
  id: RequestId,
  opened: time.Date,
  plan: Plan,
  policy: Policy,
  today: time.Date,
) -> Draft {
  heading: List<Text> = [
    "Date: {today}",
    "Reference: {requests.label(id)}, customer number {plan.customer}",
  ]
  var lines = paragraph(
    "We have dealt with your request of {opened} to erase your personal data (Art. 17 GDPR)."
  )
  lines += erased(plan) + under_periods(plan)

  // The second part begins "Even if that ends sooner", so it has to come right after the holds.
  lines += under_holds(plan) + periods_after_holds(plan, policy, today)
  lines += attached(plan) + anonymous(plan) + shared(plan)
  if not plan.is_final() {
    lines += paragraph(
      "When the reason for keeping something ends, we will erase it, unless another customer uses "
        + "it or it doesn't identify you. You can ask us at any time what remains, by quoting the "
        + "reference above."
    )
    lines += lasting(plan, policy)
  }

  lines += paragraph(
    "We keep your customer number, a copy of this letter without your name or address, and a log "
      + "of our steps, to show that we handled your request. You may complain to a data protection "
      + "authority (Art. 77 GDPR) or go to court (Art. 79 GDPR)."
  )
  Draft { heading, body: lines + paragraph("Yours sincerely,") + ["The privacy office"] }
}

fn paragraph(text: Str) -> List<Text> {
  [Text()] + wrapping.at_spaces(text, line_width, word => F64(word.char_count()))
}

// What the letter says about one record.
data Item { kind: Kind, parts: List<Text> }

fn item_for(step: Step, take parts: List<Text>) -> Item { Item { kind: step.before.kind, parts } }

// Lists the fields whose action passes the test, if there are any.
fn fields_where(step: Step, test: fn(Action) -> Bool) -> Item? {
  named_fields(step, step.names_where(test))
}

fn named_fields(step: Step, names: [FieldName]) -> Item? {
  if names.is_empty() { none } else { item_for(step, names.map(name => in_words(name))) }
}

// Items that are alike share a line.
fn section(heading: Str, items: [Item]) -> List<Text> {
  if items.is_empty() { return [] }
  var counts = Map<Item, Int>()
  for item in items { counts.increment(item) }
  paragraph(heading) + counts.map((item, count) => {
    parts: Text = if item.parts.is_empty() { "" } else { ": " + item.parts.join(", ") }
    "  - {count_of(count, item.kind)}{parts}"
  })
}

// ## What's gone

fn erased(plan: Plan) -> List<Text> {
  items = plan.steps.filter_map(step => fields_where(step, action => action is :delete | :blank))
  if items.is_empty() {
    return paragraph("There was nothing that we could erase today.")
  }

  section("We have erased:", items)
}

// ## What remains

fn under_periods(plan: Plan) -> List<Text> {
  sections_by_date(plan, step => {
    step.decisions.filter_map(decision => {
      :barred(:retention(retention)) = decision.action else return none
      DatedField {
        until: retention.until,
        heading: "Until {retention.until}, we keep the following for one purpose only, because "
          + "{retention.reason} ({retention.basis}):",
        name: decision.field.name,
      }
    })
  })
}

fn under_holds(plan: Plan) -> List<Text> {
  Ground.all.sorted_by(ground => place_in_letter(ground)).flat_map(ground => {
    section(
      "We can't erase the following while {describe(ground)} (Art. 17(3) GDPR):",
      plan.steps.filter_map(step => held_part(step, ground)),
    )
  })
}

fn held_part(step: Step, ground: Ground) -> Item? {
  if step.fate == :held(ground) { return item_for(step, ["all of it"]) }
  fields_where(step, action => action is :barred(:hold(found)) and found == ground)
}

fn periods_after_holds(plan: Plan, policy: Policy, today: time.Date) -> List<Text> {
  by_record = held_periods.find(plan, policy, today)
  sections_by_date(plan, step => {
    periods = by_record.get(step.id) else return []
    periods.map((HeldPeriod { field, retention }) => DatedField {
      until: retention.until,
      heading: "Even if that ends sooner, we must keep the following until {retention.until}, "
        + "because {retention.reason} ({retention.basis}):",
      name: field,
    })
  })
}

// A field that has to stay until a date, and the heading that says why.
data DatedField { until: time.Date, heading: Text, name: FieldName }

// There's a section for each heading, with the earliest date first. Those with the same date are in
// the order of their words.
fn sections_by_date(plan: Plan, fields_of: fn(Step) -> List<DatedField>) -> List<Text> {
  var sections = Map<(time.Date, Text), List<Item>>()
  for step in plan.steps {
    var parts_by_section = Map<(time.Date, Text), List<Text>>()
    for field in take fields_of(step) {
      parts_by_section.get_or_insert((field.until, field.heading), []).push(in_words(field.name))
    }

    for key, parts in take parts_by_section {
      sections.get_or_insert(key, []).push(item_for(step, parts))
    }
  }

  sections.keys().sorted().flat_map(key => section(key.1, sections[key]))
}

table place_in_letter(ground: Ground) -> Int {
  :official_order => 1
  :litigation     => 2
  :tax_audit      => 3
}

table describe(ground: Ground) -> Str {
  :litigation     => "it's needed for a legal dispute"
  :tax_audit      => "it's needed for a tax audit"
  :official_order => "an authority requires us to preserve it"
}

fn kept_fields(step: Step) -> Item? { fields_where(step, action => action is :keep) }

// What stays under the customer's number, though no hold or period covers it.
fn attached(plan: Plan) -> List<Text> {
  var details = List<Item>(), dates = List<Item>(), numbers = List<Item>()
  for step in plan.steps {
    if step.fate is not :retained | :referenced { continue }
    if kept_fields(step) is some(item) { details.push(item) }
    left = step.after else panic("such a record stays")
    if left.date is not none { dates.push(item_for(step, ["its date"])) }
    if left.fields.is_empty() and left.kind is not :customer {
      numbers.push(item_for(step, ["only its number"]))
    }
  }

  section("These details don't identify you, and stay under your customer number:", details)
    + section("These dates stay because retention periods count from them:", dates)
    + section("These stay because another record that we keep refers to them:", numbers)
}

fn anonymous(plan: Plan) -> List<Text> {
  details =
    plan.steps.filter_map(step => if step.fate is :anonymous { kept_fields(step) } else { none })
  section("These details don't identify you, and stay with no link to you:", details)
}

fn shared(plan: Plan) -> List<Text> {
  items = plan.steps.filter(step => step.fate is :shared).map(step => item_for(step, []))
  section(
    "Another customer uses these too, so they stay. Nothing ties them to you, apart from anything listed above:",
    items,
  )
}

// What a hold or a period covers today, but won't be erased when that ends.
fn lasting(plan: Plan, policy: Policy) -> List<Text> {
  items = plan.steps.filter_map(step => named_fields(step, step.lasting_names(policy)))
  section("These details don't identify you, so they will stay even then:", items)
}

// ## Words

fn in_words(name: FieldName) -> Text { name.replace("_", " ") }

fn count_of(count: Int, kind: Kind) -> Text {
  match kind {
    :customer => "your account"
    :address => count.with_noun("address", "addresses")
    :order | :invoice | :review | :subscription => count.with_noun(kind.name, "{kind.name}s")
  }
}
