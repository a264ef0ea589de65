import ./dossier
import ./policy { Policy }
import ./reading
import ./samples { day, sample_policy, sample_state }

fn letter_to(
  customer: records.RecordId,
  today: Str = "2027-01-08",
  terms: Policy = sample_policy(),
  held: records.RecordId? = none,
) -> Text {
  var state = sample_state()
  if held is some(record) {
    _ = state.place_hold(holds.Hold { record, ground: :tax_audit })
  }

  made = plan.make(dossier.gather(state, customer), terms, day(today))
  write(RequestId(1), day("2027-01-04"), made, terms, day(today)).unaddressed().join("\n")
}

test "the letter says what was erased, what remains and why" {
  expect letter_to("C-1") == `
    Date: 2027-01-08
    Reference: REQ-1, customer number C-1

    Dear customer,

    We have dealt with your request of 2027-01-04 to erase your personal data
    (Art. 17 GDPR).

    We have erased:
      - your account: name, email, phone, home
      - 1 invoice: billed to, amount, iban, order, bill to
      - 1 invoice: iban
      - 1 subscription: list, email
      - 1 order: recipient, delivery note, ship to
      - 1 order: delivery note
      - 1 review: author, text, order

    Until 2031-12-31, we keep the following for one purpose only, because
    commercial law requires us to keep business correspondence (§ 257 HGB):
      - 1 order: items, total, recipient, ship to

    Until 2033-12-31, we keep the following for one purpose only, because tax
    law requires us to keep invoices (§ 147 AO, § 14b UStG):
      - 1 invoice: billed to, amount, order, bill to
      - 1 address: street, town

    These dates stay because retention periods count from them:
      - 1 invoice: its date
      - 1 order: its date

    These details don't identify you, and stay with no link to you:
      - 1 order: items, total
      - 1 review: product, stars

    Another customer uses these too, so they stay. Nothing ties them to you,
    apart from anything listed above:
      - 1 address

    When the reason for keeping something ends, we will erase it, unless another
    customer uses it or it doesn't identify you. You can ask us at any time what
    remains, by quoting the reference above.

    These details don't identify you, so they will stay even then:
      - 1 order: items, total

    We keep your customer number, a copy of this letter without your name or
    address, and a log of our steps, to show that we handled your request. You
    may complain to a data protection authority (Art. 77 GDPR) or go to court
    (Art. 79 GDPR).

    Yours sincerely,
    The privacy office
    `
}

test "the letter explains a hold" {
  expect letter_to("C-3").contains(`
    We can't erase the following while it's needed for a legal dispute (Art.
    17(3) GDPR):
      - 1 order: all of it
      - 1 address: all of it
    `)
}

test "the letter mentions a record that stays only because another refers to it" {
  expect letter_to("C-1", "2032-01-01").contains(`
    These details don't identify you, and stay under your customer number:
      - 1 order: items, total

    These dates stay because retention periods count from them:
      - 1 invoice: its date
      - 1 order: its date
    `)
}

test "the letter says that a retained record keeps its date" {
  expect letter_to("C-2").contains("  - 1 invoice: its date\n  - 1 order: its date")
}

test "the letter doesn't plead a duty to keep records when there is none" {
  var lax = Policy { ..sample_policy(), retention: [] }
  lax.on_erasure[0] = policy.Treatments {
    kind: :customer,
    delete: ["name", "email", "home"],
    keep: ["phone"],
  }

  text = letter_to("C-1", terms: lax)
  expect text.contains("- your account: phone")
  expect not text.contains("have to keep")
}

// ## What stays even then

// Returns that section's items, or none if the letter leaves it out.
fn lasting_in(letter: Str) -> List<Text>? {
  reading.sections_in(letter).first_where(it => it.heading.ends_with("will stay even then:"))?.items
}

test "the section is left out if the policy keeps nothing that's retained" {
  var strict = sample_policy()
  strict.on_erasure[2].delete += ["items", "total"]
  strict.on_erasure[2].keep = []
  text = letter_to("C-1", terms: strict)
  expect text.contains("When the reason for keeping something ends") and lasting_in(text) is none
}

fn keeping_town_and_ship_to() -> Policy {
  var lax = sample_policy()
  lax.on_erasure[1] = policy.Treatments { kind: :address, delete: ["street"], keep: ["town"] }
  lax.on_erasure[2].delete = ["delivery_note"]
  lax.on_erasure[2].keep.push("ship_to")
  lax
}

test "it has a retained or held address's kept text, but no link and no address listed as shared" {
  lax = keeping_town_and_ship_to()
  expect lasting_in(letter_to(each("C-1", "C-3"), terms: lax))
    == ["1 order: items, total", "1 address: town"]
  expect lasting_in(letter_to("C-2", terms: lax, held: "C-2")) == ["1 order: items, total"]
}

test "a shared address that has a hold of its own counts as a held record" {
  expect lasting_in(letter_to("C-1", terms: keeping_town_and_ship_to(), held: "A-1"))
    == ["1 order: items, total", "2 addresses: town"]
}

test "a customer's hold brings in the kept fields of all their records" {
  expect lasting_in(letter_to("C-1", held: "C-1"))
    == ["2 orders: items, total", "1 review: product, stars"]
}

test "a held or retained field that the policy doesn't list is left out, and stops nothing" {
  var partial = sample_policy()
  partial.on_erasure[1].delete = ["street"]
  expect lasting_in(letter_to("C-1", terms: partial)) == ["1 order: items, total"]

  partial.retention = []
  partial.on_erasure[2].keep = ["total"]
  expect lasting_in(letter_to("C-3", terms: partial)) == ["1 order: total"]
}
