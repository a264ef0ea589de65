// Placing and releasing holds, whether an officer or a file asks for them.
import tasks
import server/scenarios
import ../samples
import ./console {
  confirm, import_file, import_rows, imported, importing_start, paul, plan_code, restart, send,
  sign_in, verified_request, with_server,
}

with scenarios

test "each hold is released by itself, and its number isn't used again" {
  with_server(() => {
    expect send("a", "HOLD O-4 tax_audit") == "OK placed HOLD-2 on O-4 for tax_audit"
    expect send("a", "RELEASE HOLD-2") == "OK released HOLD-2 on O-4"
    expect send("a", "RELEASE HOLD-2") == "ERR missing: there's no such hold"
    expect send("a", "HOLD A-1 official_order") == "OK placed HOLD-3 on A-1 for official_order"
    expect send("a", "HOLD O-9 litigation") == "ERR missing: there's no such record"
    expect send("a", "HOLD O-1 whim").starts_with("ERR usage: HOLD")
    expect send("a", "HOLDS") == "  HOLD-1 O-4 litigation\n  HOLD-3 A-1 official_order\nOK 2 listed"
  })
}

test "many holds are listed in pages" {
  with_server(() => {
    for _ in 0..100 { _ = send("a", "HOLD M-3 litigation") }
    expect send("a", "HOLDS").ends_with("\nOK 100 listed, more after HOLD-100")
    expect send("a", "HOLDS HOLD-100") == "  HOLD-101 M-3 litigation\nOK 1 listed"
    expect send("a", "HOLDS HOLD-101") == "OK 0 listed"
  })
}

test "a held record is erased only when its last hold has been released" {
  with_server(() => {
    id = verified_request("C-3")
    _ = send("a", "HOLD O-4 tax_audit")
    _ = confirm(id)
    _ = send("a", "RELEASE HOLD-1")
    expect send("a", "DUE") == "OK 0 listed"
    expect send("a", "INSPECT {id}").contains(`street="Möwenstieg 8"`)
    _ = send("a", "RELEASE HOLD-2")
    expect send("a", "DUE") == "  REQ-1 C-3\nOK 1 listed"
    expect confirm(id).contains("- 1 address: street, town")
  })
}

test "releasing an officer's hold leaves the same hold from a file in force" {
  with_server(() => {
    _ = send("a", "HOLD M-3 litigation")
    expect import_rows([], ["M-3 litigation"])
      == "  placed HOLD-3 on M-3 for litigation\n{imported(0, 0, 0, 1)}"

    restart(importing_start)
    expect import_rows([], ["M-3 litigation"]) == imported(0, 0, 0, 0)
    expect import_file(samples.dataset_file) == imported(0, 20, 0, 0)
    expect send("a", "RELEASE HOLD-2") == "OK released HOLD-2 on M-3"
    expect send("a", "PLAN {verified_request("C-4")}")
      .contains("M-3 subscription: untouched, held for litigation")
  })
}

test "a hold that races with a confirmation either stops it or finds the record gone" {
  with_server(() => {
    sign_in("b", paul)
    id = verified_request("C-4")
    code = plan_code(id)
    (confirmed, placed) = simulate(
      only: [],
      () => tasks.all(
        () => send("a", "CONFIRM {id} {code}"),
        () => send("b", "HOLD M-3 litigation"),
      ),
    )
    was_held = placed.starts_with("OK") and confirmed.starts_with("ERR stale")
    was_erased = placed.starts_with("ERR missing") and confirmed.contains("OK confirmed")
    expect was_held or was_erased
  })
}
