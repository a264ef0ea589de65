// What a letter says, and the copy that's saved.
import server/scenarios
import ../reading
import ../samples
import ./console {
  confirm, first_letter, headings, import_rows, imported, letter_in, log, plan_code, send, set_day,
  unaddressed, verified_request, with_server,
}

with scenarios

// ## The saved copy

test "a confirmation returns the letter, and repeating it returns the saved copy" {
  with_server(() => {
    id = verified_request("C-4")
    code = plan_code(id)
    expect send("a", "LETTER {id}") == "ERR missing: there's no such letter"
    (letter, _) = unaddressed(confirm(id)).cut_text("OK confirmed")
    expect letter.contains("- your account: name, email, home") and not letter.contains("Until")

    set_day("2027-01-09")
    expect send("a", "CONFIRM {id} {code}") == "{letter}OK already confirmed REQ-1"
    expect send("a", "LETTER {id}") == "{letter}OK letter 1 of 1"
    expect send("a", "REQUESTS").contains("done") and log("a").size == 3
  })
}

// ## What remains

test "the holds come in a fixed order, and then the periods of what they cover" {
  with_server(() => {
    for hold in ["I-3 tax_audit", "I-3 litigation", "O-3 official_order", "M-2 litigation"] {
      _ = send("a", "HOLD {hold}")
    }

    id = verified_request("C-2")
    expect headings(send("a", "PLAN {id}")).has("I-3 invoice: untouched, held for tax_audit")
    expect plan_code(id) == "d5b62513c552"
    expect letter_in(confirm(id)).contains(`
      We can't erase the following while an authority requires us to preserve it
      (Art. 17(3) GDPR):
        - 1 order: all of it

      We can't erase the following while it's needed for a legal dispute (Art.
      17(3) GDPR):
        - 1 subscription: all of it

      We can't erase the following while it's needed for a tax audit (Art. 17(3)
      GDPR):
        - 1 invoice: all of it

      Even if that ends sooner, we must keep the following until 2032-12-31,
      because commercial law requires us to keep business correspondence (§ 257
      HGB):
        - 1 order: items, total, recipient, ship to

      Even if that ends sooner, we must keep the following until 2034-12-31,
      `)
  })
}

test "a record that only a retained link keeps is listed by its number" {
  with_server(() => {
    invoice = samples.row("I-9", "C-4", fields: [("amount", "9.90")], links: [("order", "M-3")])
    _ = import_rows([invoice])
    id = verified_request("C-4")
    expect headings(send("a", "PLAN {id}"))
      .has("M-3 subscription: stays so that references to it still work")
    reply = confirm(id)
    expect reading.sections_in(letter_in(reply)).has(reading.Section {
      heading: "These stay because another record that we keep refers to them:",
      items: ["1 subscription: only its number"],
    })

    expect reply.ends_with("OK confirmed REQ-1: 7 fields deleted, 0 blanked, 2 restricted")
  })
}

// ## Promises

const promise = `
    When the reason for keeping something ends, we will erase it, unless another
    customer uses it or it doesn't identify you. You can ask us at any time what
    remains, by quoting the reference above.
  `

const lasting_order = `
    These details don't identify you, so they will stay even then:
      - 1 order: items, total
  `

test "a letter doesn't promise to erase what its follow-up keeps, or to write again" {
  with_server(() => {
    id = verified_request("C-1")
    first = confirm(id)
    set_day("2032-01-01")
    _ = confirm(id)
    expect send("a", "INSPECT {id}").contains(`items="2 desk lamps"`)
    expect first.contains("{promise}\n  \n{lasting_order}\n  \n")
    expect not first.words().list().join(" ").contains("write to you")
  })
}

test "a letter says what will outlast a hold, and the last letter promises nothing" {
  with_server(() => {
    id = verified_request("C-3")
    expect confirm(id).contains("{promise}\n  \n{lasting_order}\n  \n")
    _ = send("a", "RELEASE HOLD-1")
    expect letter_in(confirm(id)) == `
      Date: 2027-01-08
      Reference: REQ-1, customer number C-3

      Dear customer,

      We have dealt with your request of 2027-01-08 to erase your personal data
      (Art. 17 GDPR).

      We have erased:
        - 1 order: recipient, ship to
        - 1 address: street, town

      These details don't identify you, and stay with no link to you:
        - 1 order: items, total

      We keep your customer number, a copy of this letter without your name or
      address, and a log of our steps, to show that we handled your request. You
      may complain to a data protection authority (Art. 77 GDPR) or go to court
      (Art. 79 GDPR).

      Yours sincerely,
      The privacy office
      `
  })
}

// ## Periods under a hold

const under_a_hold = "Even if that ends sooner, we must keep the following until "

// Returns each such section as its date and its items.
fn periods_under_holds(letter: Str) -> List<Text> {
  reading.sections_in(letter).filter_map(section => {
    (date, _) = (try section.heading.strip_prefix(under_a_hold)).cut(',')
    "{date} {section.items.join("; ")}"
  })
}

test "a letter gives a held invoice's retention period too" {
  with_server(() => {
    _ = send("a", "HOLD I-3 tax_audit")
    id = verified_request("C-2")
    expect plan_code(id) == "e2d9fbaf2c24"
    reply = confirm(id)
    expect reply.ends_with("5 fields deleted, 0 blanked, 4 restricted")
    for shown in [reply, send("a", "LETTER {id}")] {
      expect letter_in(shown).contains(`
          - 1 invoice: all of it

        Even if that ends sooner, we must keep the following until 2034-12-31,
        because tax law requires us to keep invoices (§ 147 AO, § 14b UStG):
          - 1 invoice: billed to, amount, order, bill to

        These dates stay
        `)
      expect shown.contains("a copy of this letter without your name or")
    }
  })
}

test "it gives the periods of a held address, and of the links that wait for it" {
  with_server(() => {
    _ = send("a", "HOLD A-2 litigation")
    expect periods_under_holds(first_letter("C-1"))
      == ["2031-12-31 1 order: ship to", "2033-12-31 1 invoice: bill to; 1 address: street, town"]
  })
}

test "a held order's address has its longest period, though that comes from another record" {
  with_server(() => {
    _ = send("a", "HOLD O-2 litigation")
    expect periods_under_holds(first_letter("C-1")) == [
      "2031-12-31 1 order: items, total, recipient, ship to",
      "2033-12-31 1 address: street, town",
    ]
  })
}

test "a shared address gets no period, and a held field that the policy doesn't list stops nothing" {
  with_server(() => {
    order = samples.row("O-5", "C-2", fields: [("gift_note", "Alles Gute")], date: "2015-01-01")
    expect import_rows([order]) == imported(1, 0, 0, 0)
    _ = send("a", "HOLD C-2 official_order")
    if each(true, false) { _ = send("a", "HOLD A-1 litigation") }
    expect periods_under_holds(first_letter("C-2")) == [
      "2032-12-31 1 order: items, total, recipient, ship to",
      "2034-12-31 1 invoice: billed to, amount, order, bill to",
    ]
  })
}

test "a held record whose periods have ended gets none" {
  with_server(() => { expect periods_under_holds(first_letter("C-3")) == [] })
}
