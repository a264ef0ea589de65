// A request that has more to erase later, and how DUE lists it.
import tasks
import server/scenarios
import ../samples
import ./console {
  confirm, first_letter, headings, import_rows, imported, is_on_disk, later_start, paul, plan_code,
  restart, send, set_day, sign_in, statuses, unaddressed, verified_request, with_server,
}

with scenarios

// ## As reasons end

test "restricted data is erased by follow-up plans as each period ends" {
  with_server(() => {
    id = verified_request("C-1")
    _ = confirm(id)
    expect send("a", "OPEN C-1") == "ERR exists: this customer already has REQ-1"
    set_day("2031-12-31")
    expect send("a", "DUE") == "OK 0 listed"
    expect send("a", "PLAN {id}").ends_with("OK nothing more can be erased today")

    for day in ["2032-01-01", "2034-01-01"] {
      set_day(day)
      expect send("a", "DUE") == "  REQ-1 C-1\nOK 1 listed"
      _ = confirm(id)
      expect send("a", "DUE") == "OK 0 listed"
    }

    expect send("a", "REQUESTS").contains("done")
    expect send("a", "LETTER {id}").contains("- 1 address: street, town")
    expect send("a", "LETTER {id} 1").ends_with("OK letter 1 of 3")
    expect send("a", "INSPECT {verified_request("C-1")}") == "  C-1 customer\nOK 1 record"
  })
}

test "a shared address goes with the last customer who used it" {
  with_server(() => {
    scenarios.remove_file("dataset.json")
    ben = verified_request("C-2")
    _ = confirm(ben)
    _ = confirm(verified_request("C-1"))
    expect send("a", "DUE") == "  REQ-1 C-2\nOK 1 listed"
    expect confirm(ben).contains("order, bill to\n    - 1 address: street, town")
    expect is_on_disk("Lindenweg 12")
    set_day("2035-01-01")
    _ = confirm(ben)
    expect not is_on_disk("Lindenweg 12")
  })
}

test "DUE says why a request has no plan, and goes on from any request" {
  with_server(() => {
    for customer in ["C-3", "C-2"] { _ = first_letter(customer) }
    _ = import_rows([samples.row("M-9", "C-2", fields: [("topic", "bicycles")])])
    _ = send("a", "RELEASE HOLD-1")
    stopped = "  REQ-2 C-2 policy: it doesn't say what to do with subscription.topic"
    expect send("a", "DUE") == "  REQ-1 C-3\n{stopped}\nOK 2 listed"
    expect send("a", "DUE REQ-1") == "{stopped}\nOK 1 listed"
    for line in ["LETTER REQ-1 0", "LETTER REQ-1 2", "LETTER REQ-9"] {
      expect send("a", line) == "ERR missing: there's no such letter"
    }
  })
}

// ## Late records

test "a late invoice reopens a done request, and gets a letter of its own" {
  with_server(() => {
    (first, _) = unaddressed(confirm(verified_request("C-4"))).cut_text("OK confirmed")
    rows = [samples.owned("I-5", "C-4", "A-4"), samples.address("A-4", "Rebgasse 21")]
    expect import_rows(rows, ["M-3 litigation"]) == `
        no hold on M-3 for litigation: it isn't stored
        REQ-1 for C-4 got 1 late record
      OK imported: 1 records added, 1 skipped, 1 links blanked, 0 holds placed
      `
    expect statuses() == "retaining" and send("a", "DUE") == "  REQ-1 C-4\nOK 1 listed"
    expect send("a", "INSPECT REQ-1").contains("bill_to (blank)")
    second = confirm("REQ-1")
    expect second.contains("Until 2034-12-31")
      and second.contains("- 1 invoice: billed to, amount\n")
    expect send("a", "LETTER REQ-1 1") == "{first}OK letter 1 of 2"
  })
}

test "the code for one late record doesn't erase another that's just like it" {
  with_server(() => {
    _ = confirm(verified_request("C-4"))
    _ = import_rows([samples.owned("M-5", "C-4")])
    code = plan_code("REQ-1")
    _ = confirm("REQ-1")
    _ = import_rows([samples.owned("M-6", "C-4")])
    expect send("a", "CONFIRM REQ-1 {code}").ends_with("OK already confirmed REQ-1")
    expect send("a", "INSPECT REQ-1").contains("M-6") and plan_code("REQ-1") != code

    expect confirm("REQ-1").contains("We have erased:\n    - 1 subscription: list, email")
    expect send("a", "LETTER REQ-1").ends_with("OK letter 3 of 3")
    expect statuses() == "done" and not is_on_disk("secret email")
  })
}

test "a late record is due for a letter even if it's held" {
  with_server(() => {
    _ = confirm(verified_request("C-1"))
    expect import_rows([samples.owned("R-5", "C-1", "O-1")], ["R-5 litigation"])
      .ends_with(imported(1, 0, 1, 1))
    expect send("a", "DUE") == "  REQ-1 C-1\nOK 1 listed"
    expect confirm("REQ-1").contains("- 1 review: all of it")
    expect send("a", "DUE") == "OK 0 listed"
  })
}

test "a canceled request passes its late records on, and an address returns for a new customer" {
  with_server(() => {
    _ = confirm(verified_request("C-4"))
    _ = send("a", "OPEN C-4")
    rows = [
      samples.owned("M-5", "C-4"),
      samples.customer("C-5", "A-4"),
      samples.address("A-4", "Rebgasse 21"),
    ]
    expect import_rows(rows) == "  REQ-2 for C-4 got 1 late record\n{imported(3, 0, 0, 0)}"
    expect statuses() == "done unverified"

    restart(later_start)
    expect send("a", "CANCEL REQ-2") == "OK canceled REQ-2"
    expect statuses() == "retaining canceled" and send("a", "DUE") == "  REQ-1 C-4\nOK 1 listed"
    expect headings(send("a", "PLAN REQ-1")).map(line => Text(line.cut(' ').0)) == ["C-4", "M-5"]
    expect send("a", "INSPECT {verified_request("C-5")}").contains(`street="Rebgasse 21"`)
  })
}

test "an import that races with a confirmation either stops it or is late" {
  with_server(() => {
    sign_in("b", paul)
    code = plan_code(verified_request("C-4"))
    scenarios.write_file("exports/new.json", samples.export([samples.owned("M-5", "C-4")]))
    (confirmed, added) = simulate(
      only: [],
      () => tasks.all(() => send("a", "CONFIRM REQ-1 {code}"), () => send("b", "IMPORT new")),
    )
    was_stopped = confirmed.starts_with("ERR stale") and added == imported(1, 0, 0, 0)
    was_late = confirmed.contains("OK confirmed") and added.contains("1 late record")
    expect was_stopped or was_late
    expect send("a", "PLAN REQ-1").contains("M-5 subscription: removed")
  })
}
