// What INSPECT shows of a customer's records and addresses.
import json
import server/scenarios
import ../policy { Policy }
import ../samples
import ./console {
  confirm, first_letter, headings, import_rows, imported, later_start, letter_in, restart, send,
  statuses, verified_request, with_server,
}

with scenarios

test "records are shown only while the latest identity check has passed" {
  with_server(() => {
    refusal = "ERR unverified: the customer's identity check has to pass first"
    _ = send("a", "OPEN C-4")
    expect send("a", "INSPECT REQ-1") == refusal
    _ = send("a", "VERIFY REQ-1 postident passed")
    expect send("a", "INSPECT REQ-1") == `
        C-4 customer of 2023-01-15
          name="Anna Krüger"
          email="a.krueger@example.com"
          home->A-4
        M-3 subscription of 2023-01-15
          list="garden tips"
          email="a.krueger@example.com"
        A-4 address
          street="Rebgasse 21"
          town="79098 Freiburg"
      OK 3 records
      `

    _ = send("a", "VERIFY REQ-1 postident failed")
    expect send("a", "INSPECT REQ-1") == refusal
  })
}

test "a shared address doesn't bring in the other customer's records" {
  with_server(() => {
    _ = send("a", "HOLD I-3 tax_audit")
    expect headings(send("a", "INSPECT {verified_request("C-2")}")) == [
      "C-2 customer of 2020-06-01",
      "I-3 invoice of 2026-08-31, held for tax_audit",
      "M-2 subscription of 2020-06-01",
      "O-3 order of 2026-08-30",
      "A-1 address, shared with another customer",
    ]
  })
}

test "an address is called held if a held record links to it" {
  with_server(() => {
    expect headings(send("a", "INSPECT {verified_request("C-3")}"))
      .has("A-3 address, held for litigation")
  })
}

test "held records are still called held when the policy stops the plan" {
  with_server(() => {
    _ = import_rows([samples.row("M-9", "C-3", fields: [("topic", "heaters")])])
    id = verified_request("C-3")
    expect send("a", "PLAN {id}") == "ERR policy: it doesn't say what to do with subscription.topic"
    reply = send("a", "INSPECT {id}")
    expect headings(reply).has("O-4 order of 2016-09-12, held for litigation")
    expect headings(reply).has("A-3 address, held for litigation")
    expect reply.ends_with("\nOK 5 records")
  })
}

test "an address that another customer's erasure restricted is shown to a newcomer alone" {
  with_server(() => {
    _ = first_letter("C-1")
    nina = samples.customer("C-9", "A-2", "Nina Neu")
    expect import_rows([nina, samples.owned("O-5", "C-1", "A-2")]).ends_with(imported(2, 0, 0, 0))
    id = verified_request("C-9")
    expect send("a", "INSPECT REQ-1")
      .contains("street (restricted until 2033-12-31)\n    town (restricted until 2033-12-31)")

    if each(false, true) {
      scenarios.write_file("policy.json", json.encode(Policy {
        ..samples.sample_policy(),
        retention: [],
      }))

      restart(later_start)
      _ = confirm("REQ-1")
      expect statuses() == "done verified"
    }

    rows = scenarios.stored_rows("records")
    expect send("a", "INSPECT {id}")
      .contains("street=\"Am Färberhof 3\"\n    town=\"99084 Erfurt\"")
    expect scenarios.stored_rows("records") == rows
    expect letter_in(confirm(id)).starts_with("Nina Neu\nAm Färberhof 3\n99084 Erfurt\n\nDate: ")
  })
}

test "a newcomer's own erasure restricts that address for her too, once her letter has it" {
  with_server(() => {
    _ = first_letter("C-1")
    _ = import_rows([
      samples.customer("C-9", "A-2", "Nina Neu"),
      samples.row("O-9", "C-9", fields: [("total", "9.90")], links: [("ship_to", "A-2")]),
    ])
    expect first_letter("C-9").starts_with("Nina Neu\nAm Färberhof 3\n99084 Erfurt\n")
    expect send("a", "INSPECT REQ-2").contains(`
      A-2 address, shared with another customer
          street (restricted until 2033-12-31)
          town (restricted until 2033-12-31)
      `)
  })
}
