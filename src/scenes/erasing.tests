// A plan, the code that confirms it, and what a confirmation changes.
import server/scenarios { power_loss }
import ./console {
  confirm, later_start, plan_code, restart, send, set_day, verified_request, with_server,
}

with scenarios

// ## Plans

test "a plan says what becomes of every field, and changes nothing" {
  with_server(() => {
    id = verified_request("C-1")
    before = send("a", "INSPECT {id}")
    expect send("a", "PLAN {id}").replace(plan_code(id), "CODE") == `
        C-1 customer: stays so that references to it still work
          delete: name, email, phone, home
        I-1 invoice: removed
          delete: billed_to, amount, iban, order, bill_to
        I-2 invoice: retained
          restrict until 2033-12-31 (§ 147 AO, § 14b UStG): billed_to, amount, order, bill_to
          delete: iban
        M-1 subscription: removed
          delete: list, email
        O-1 order: stays, cut off from the customer
          keep: items, total
          blank: recipient
          delete: delivery_note, ship_to
        O-2 order: retained
          restrict until 2031-12-31 (§ 257 HGB): items, total, recipient, ship_to
          delete: delivery_note
        R-1 review: stays, cut off from the customer
          keep: product, stars
          blank: author, text
          delete: order
        A-1 address: untouched, shared with another customer
        A-2 address: retained
          restrict until 2033-12-31 (§ 147 AO, § 14b UStG): street, town
      OK to carry this out, send CONFIRM REQ-1 CODE
      `
    expect send("a", "INSPECT {id}") == before
  })
}

// ## Confirmations

test "a confirmed plan is carried out, and restricted values are no longer shown" {
  with_server(() => {
    id = verified_request("C-2")
    expect confirm(id).ends_with("OK confirmed REQ-1: 5 fields deleted, 0 blanked, 8 restricted")
    expect send("a", "INSPECT {id}") == `
        C-2 customer
        I-3 invoice of 2026-08-31
          billed_to (restricted until 2034-12-31)
          amount (restricted until 2034-12-31)
          order (restricted until 2034-12-31)
          bill_to (restricted until 2034-12-31)
        O-3 order of 2026-08-30
          items (restricted until 2032-12-31)
          total (restricted until 2032-12-31)
          recipient (restricted until 2032-12-31)
          ship_to (restricted until 2032-12-31)
        A-1 address, shared with another customer
          only restricted links lead here
      OK 4 records
      `
    expect send("a", "FIND ben.vogel@example.org") == "OK 0 found"
    for line in ["CANCEL {id}", "VERIFY {id} postident failed"] {
      expect send("a", line).starts_with("ERR confirmed")
    }
  })
}

test "erasing one resident of an address changes nothing for the other" {
  with_server(() => {
    ben = verified_request("C-2")
    before = send("a", "INSPECT {ben}")
    _ = confirm(verified_request("C-1"))
    expect send("a", "INSPECT {ben}") == before.replace(", shared with another customer", "")
  })
}

test "a restart doesn't bring erased records back from the dataset" {
  with_server(() => {
    _ = confirm(verified_request("C-4"))
    power_loss()
    restart(later_start)
    expect send("a", "FIND a.krueger@example.com") == "OK 0 found"
    expect send("a", "LETTER REQ-1").ends_with("OK letter 1 of 1")
  })
}

// ## Codes

test "a code confirms only the plan that was shown" {
  with_server(() => {
    id = verified_request("C-1")
    code = plan_code(id)
    expect send("a", "CONFIRM {verified_request("C-4")} {code}").starts_with("ERR stale")
    _ = send("a", "HOLD M-1 litigation")
    expect send("a", "CONFIRM {id} {code}").starts_with("ERR stale")
    _ = send("a", "RELEASE HOLD-2")
    set_day("2032-01-01")
    expect send("a", "CONFIRM {id} {code}").starts_with("ERR stale")

    later_code = plan_code(id)
    _ = send("a", "VERIFY {id} postident failed")
    expect send("a", "CONFIRM {id} {later_code}").starts_with("ERR unverified")
    expect send("a", "FIND anna.liest@example.net").ends_with("OK 1 found")
  })
}

test "a code goes stale when two records that are alike swap fates" {
  with_server(() => {
    set_day("2040-01-01")  // Both invoices have the same fields, and no period is left.
    id = verified_request("C-1")
    for record in ["O-1", "O-2", "I-1"] { _ = send("a", "HOLD {record} litigation") }
    code = plan_code(id)
    expect send("a", "RELEASE HOLD-4") == "OK released HOLD-4 on I-1"
    _ = send("a", "HOLD I-2 litigation")
    expect send("a", "CONFIRM {id} {code}").starts_with("ERR stale")
  })
}
