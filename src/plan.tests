import ./plan_text
import ./samples { day, sample_policy, sample_state }

fn plan_on(state: State, customer: RecordId, today: Str = "2027-01-08") -> Plan {
  make(dossier.gather(state, customer), sample_policy(), day(today))
}

fn Plan.fate_of(self, id: Str) -> Fate? { @steps.first_where(step => step.id == id)?.fate }

// Returns what the officer is shown about one record.
fn Plan.about(self, id: Str) -> Text {
  only = Plan { ..self, steps: @steps.filter(step => step.id == id) }
  plan_text.lines(only).map(line => Text(line.trim())).join("; ")
}

fn held(id: RecordId) -> State {
  var state = sample_state()
  _ = state.place_hold(holds.Hold { record: id, ground: :tax_audit })
  state
}

test "an address is retained as long as the longest-lived link to it" {
  plan = plan_on(sample_state(), "C-1")
  expect plan.about("O-2")
    .contains("restrict until 2031-12-31 (§ 257 HGB): items, total, recipient, ship_to")
  expect plan.about("A-2")
    == "A-2 address: retained; restrict until 2033-12-31 (§ 147 AO, § 14b UStG): street, town"
  expect plan_on(sample_state(), "C-1", "2033-12-31").fate_of("A-2") == :retained
  expect plan_on(sample_state(), "C-1", "2034-01-01").fate_of("A-2") == :removed
}

test "an order that a retained invoice refers to loses its personal data, but stays" {
  expect plan_on(sample_state(), "C-1", "2032-01-01").about("O-2")
    == "O-2 order: stays so that references to it still work; keep: items, total; blank: recipient; "
      + "delete: delivery_note, ship_to"
}

test "a new policy's period protects the fields that an earlier plan kept" {
  var state = sample_state()
  state.carry_out(plan_on(state, "C-1", "2032-01-01"))

  var longer = sample_policy()
  longer.on_erasure[2] = policy.Treatments { kind: :order, delete: ["items", "total"] }
  longer.retention[1].years = 10
  expect make(dossier.gather(state, "C-1"), longer, day("2032-01-02")).about("O-2")
    == "O-2 order: retained; restrict until 2035-12-31 (§ 257 HGB): items, total"
}

test "a held record is untouched, and so is the address that it links to" {
  plan = plan_on(sample_state(), "C-3")
  expect plan.fate_of("O-4") == :held(:litigation) and plan.fate_of("A-3") == :held(:litigation)
  expect plan.fate_of("R-2") == :anonymous
}

test "a hold on a customer covers all of their records" {
  expect plan_on(held("C-4"), "C-4").steps.map(step => step.fate)
    == List.filled(3, Fate.held(:tax_audit))
}

test "the link to a held address stays" {
  expect plan_on(held("A-4"), "C-4").about("C-4")
    == "C-4 customer: retained; delete: name, email; leave while its address is held for tax_audit: home"
}

test "a link is blanked even if the policy would keep it" {
  var lax = sample_policy()
  lax.on_erasure[0] = policy.Treatments {
    kind: :customer,
    delete: ["name", "email"],
    keep: ["home"],
  }

  plan = make(dossier.gather(sample_state(), "C-4"), lax, day("2027-01-08"))
  expect plan.about("C-4").ends_with("blank: home") and plan.fate_of("A-4") == :removed
}

test "a field that the policy doesn't know stops the plan" {
  empty = Policy { on_erasure: [], retention: [] }
  expect make(
    dossier.gather(sample_state(), "C-4"),
    empty,
    day("2027-01-08"),
  ) fails Rejection.uncovered(:customer, "name")
}
