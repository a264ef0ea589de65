// Crashes and disk faults during a confirmation or an import.
import server/scenarios { checkpoint }
import ../samples
import ./console {
  confirm, erased_values, first_letter, imported, importing_start, is_on_disk, later_start, log,
  olga, plan_code, restart, send, sign_in, unaddressed, verified_request, with_server,
}

with scenarios

// ## Whole or not at all

// This runs many times, each with a different fault inside `simulate`: a crash, a power loss, a
// full disk or a failed sync, at each write and sync in turn.
test "whatever fails, an erasure happens whole or not at all, and a repeat finishes it" {
  with_server(() => {
    restart(later_start)  // After a crash, the server comes back with its latest arguments.
    scenarios.remove_file("dataset.json")
    id = verified_request("C-4")
    code = plan_code(id)
    before = send("a", "INSPECT {id}")
    reply = simulate(() => send("a", "CONFIRM {id} {code}"))
    was_confirmed = reply.contains("OK confirmed")
    if was_confirmed { expect not erased_values.any(value => is_on_disk(value)) }

    // A confirmation whose connection broke may still be on its way to the disk. So look at the
    // records first, since a missing letter only shows that it hadn't been saved until then.
    sign_in("b")
    seen = send("b", "INSPECT {id}")
    if send("b", "LETTER {id}").starts_with("ERR missing") {
      expect not was_confirmed and seen == before
    } else {
      expect send("b", "FIND a.krueger@example.com") == "OK 0 found"
      expect not erased_values.any(value => is_on_disk(value))
    }

    expect send("b", "CONFIRM {id} {code}").contains("Yours sincerely")
    expect log("b").count(line => line.contains("confirmed")) == 1
    expect not erased_values.any(value => is_on_disk(value))
  })
}

test "no letter is shown while the values that it calls erased are still on the disk" {
  with_server(() => {
    scenarios.remove_file("dataset.json")
    id = verified_request("C-4")
    code = plan_code(id)
    _ = simulate(
      replay: "task_panic(Disk.sync_yielding, 1)",
      () => send("a", "CONFIRM {id} {code}"),
    )
    sign_in("b")
    expect send("b", "LETTER {id}").contains("Yours sincerely")
    expect not erased_values.any(value => is_on_disk(value))
  })
}

test "whatever fails, an import is saved whole or not at all" {
  with_server(() => {
    restart(importing_start)  // After a crash, the server comes back with its latest arguments.
    _ = confirm(verified_request("C-4"))
    rows = [samples.customer("C-5", "A-1"), samples.owned("M-5", "C-4")]
    scenarios.write_file("exports/new.json", samples.export(rows, ["M-5 tax_audit"]))
    first = simulate(() => send("a", "IMPORT new"))

    sign_in("b")
    second = send("b", "IMPORT new")
    if first.contains("OK imported") { expect second == imported(0, 2, 0, 0) }
    saved = log("b")[3..].map(entry => entry.replace("olga", "OK"))
    expect saved == [imported(2, 0, 0, 1)] or saved == [imported(2, 0, 0, 1), imported(0, 2, 0, 0)]
    expect send("b", "FIND Dana Roth").ends_with("OK 1 found")
    expect send("b", "HOLDS").ends_with("HOLD-2 M-5 tax_audit\nOK 2 listed")
    expect send("b", "DUE") == "  REQ-1 C-4\nOK 1 listed"
  })
}

// ## The address, on a failing disk

const address_lines = `
    Anna Krüger
    Rebgasse 21
    79098 Freiburg
    E-mail: a.krueger@example.com
  `

const unfinished: Text = "ERR unfinished: confirmed, but erased values may still be on disk; "
  + "keep this address, and repeat the command for the letter"

const down = "ERR down: that may not have been saved; check, and send it again"

test "if the disk takes an erasure but not the rewrite, the reply has the address and no letter" {
  with_server(() => {
    scenarios.remove_file("dataset.json")
    line = "CONFIRM REQ-1 {plan_code(verified_request("C-4"))}"
    since = checkpoint()
    scenarios.set_disk_fault(:error_after(1))
    expect send("a", line) == "{address_lines}\n{unfinished}"
    expect send("a", line) == down and send("a", "LETTER REQ-1") == down

    scenarios.set_disk_fault(:ok)
    repeat = send("a", line)
    expect repeat == unaddressed(repeat) and repeat.ends_with("OK already confirmed REQ-1")
    expect not is_on_disk("Rebgasse") and not since.was_logged("Rebgasse")
    expect not send("a", "LOG").contains("Rebgasse")
  })
}

test "a follow-up that has no address says that it's unfinished too" {
  with_server(() => {
    _ = first_letter("C-3")
    _ = send("a", "RELEASE HOLD-1")
    line = "CONFIRM REQ-1 {plan_code("REQ-1")}"
    scenarios.set_disk_fault(:error_after(1))
    expect send("a", line) == unfinished
    scenarios.set_disk_fault(:ok)
  })
}

// Confirms C-4's plan by `send_badly`, and looks at what a restart finds.
fn expect_address_if_erased(send_badly: fn(Str) -> Text) {
  restart(later_start)  // After a fault, the server comes back with its latest arguments.
  reply = send_badly("CONFIRM REQ-1 {plan_code(verified_request("C-4"))}")
  restart(later_start)
  if send("a", "FIND a.krueger@example.com").ends_with("OK 1 found") {
    expect reply == down
  } else if reply.contains("OK confirmed") {
    expect reply.starts_with("{address_lines}\n  \n  Date: ")
  } else {
    expect reply == "{address_lines}\n{unfinished}"
  }
}

test "whichever disk call fails, a customer is erased only if the officer gets her address" {
  with_server(
    () => expect_address_if_erased(line => simulate(only: [:error], () => send("a", line)))
  )
}

test "the same goes for a disk that keeps failing, from any sync on" {
  good_syncs = each(0..12)
  with_server(() => expect_address_if_erased(line => {
    scenarios.set_disk_fault(:error_after(good_syncs), optional: true)
    reply = send("a", line)
    scenarios.set_disk_fault(:ok)
    reply
  }))
}
