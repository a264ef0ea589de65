import ./dossier
import ./policy { Policy }
import ./samples { day, sample_policy, sample_state }

fn letter_to(
  customer: records.RecordId,
  today: Str = "2027-01-08",
  terms: Policy = sample_policy(),
) -> Text {
  made = plan.make(dossier.gather(sample_state(), customer), terms, day(today))
  write(RequestId(1), day("2027-01-04"), made, day(today)).join("\n")
}

test "the letter says what was erased, what remains and why" {
  expect letter_to("C-1") == `
    Date: 2027-01-08
    Reference: REQ-1, customer number C-1

    Dear customer,

    We have dealt with your request of 2027-01-04 to erase your personal data
    (Art. 17 GDPR).

    We have erased:
      - your account: name, email, phone, home
      - 1 invoice: billed to, amount, iban, order, bill to
      - 1 invoice: iban
      - 1 subscription: list, email
      - 1 order: recipient, delivery note, ship to
      - 1 order: delivery note
      - 1 review: author, text, order

    Until 2031-12-31, we keep the following for one purpose only, because
    commercial law requires us to keep business correspondence (§ 257 HGB):
      - 1 order: items, total, recipient, ship to

    Until 2033-12-31, we keep the following for one purpose only, because tax
    law requires us to keep invoices (§ 147 AO, § 14b UStG):
      - 1 invoice: billed to, amount, order, bill to
      - 1 address: street, town

    These dates stay because retention periods count from them:
      - 1 invoice: its date
      - 1 order: its date

    These details don't identify you, and stay with no link to you:
      - 1 order: items, total
      - 1 review: product, stars

    Another customer uses these too, so they stay. Nothing ties them to you,
    apart from anything listed above:
      - 1 address

    When a reason for keeping your data ends, we will erase that data and write
    to you again.

    We keep your customer number, this letter and a log of our steps, to show
    that we handled your request. You may complain to a data protection
    authority (Art. 77 GDPR) or go to court (Art. 79 GDPR).

    Yours sincerely,
    The privacy office
    `
}

test "the letter explains a hold" {
  expect letter_to("C-3").contains(`
    We can't erase the following while it's needed for a legal dispute (Art.
    17(3) GDPR):
      - 1 order: all of it
      - 1 address: all of it
    `)
}

test "the letter mentions a record that stays only because another refers to it" {
  expect letter_to("C-1", "2032-01-01").contains(`
    These details don't identify you, and stay under your customer number:
      - 1 order: items, total

    These dates stay because retention periods count from them:
      - 1 invoice: its date
      - 1 order: its date
    `)
}

test "the letter says that a retained record keeps its date" {
  expect letter_to("C-2").contains("  - 1 invoice: its date\n  - 1 order: its date")
}

test "the letter doesn't plead a duty to keep records when there is none" {
  var lax = Policy { ..sample_policy(), retention: [] }
  lax.on_erasure[0] = policy.Treatments {
    kind: :customer,
    delete: ["name", "email", "home"],
    keep: ["phone"],
  }

  text = letter_to("C-1", terms: lax)
  expect text.contains("- your account: phone")
  expect not text.contains("have to keep")
}
