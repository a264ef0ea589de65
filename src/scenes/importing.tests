// What IMPORT brings in, and what it refuses.
import server/scenarios { power_loss }
import ../samples
import ./console {
  confirm, import_file, import_rows, imported, importing_start, is_on_disk, later_start, log, olga,
  plan_code, restart, sample_export, send, verified_request, with_server,
}

with scenarios

test "new records and holds come in once, and outlive a restart" {
  with_server(() => {
    ben = verified_request("C-2")
    code = plan_code(ben)
    rows = [
      samples.customer("C-5", "A-1"),
      samples.owned("O-5", "C-2", "A-5"),
      samples.address("A-5"),
      samples.address("A-6"),
    ]
    expect import_rows(rows, ["C-4 tax_audit"]) == `
        placed HOLD-2 on C-4 for tax_audit
      OK imported: 3 records added, 1 skipped, 0 links blanked, 1 holds placed
      `
    expect log("a")[2..] == [imported(3, 1, 0, 1).replace("OK", "olga")]
    found = "  C-5 name=\"Dana Roth\" home->A-1\nOK 1 found"
    expect send("a", "FIND Dana Roth") == found

    power_loss()
    restart(importing_start)
    expect send("a", "FIND Dana Roth") == found
    expect send("a", "CONFIRM {ben} {code}").starts_with("ERR stale")
    expect import_rows(rows, ["C-4 tax_audit"]) == imported(0, 4, 0, 0)
  })
}

test "a full export undoes no erasure, but places a released hold again" {
  with_server(() => {
    scenarios.remove_file("dataset.json")
    for customer in ["C-4", "C-1"] { _ = confirm(verified_request(customer)) }
    _ = send("a", "RELEASE HOLD-1")
    restart(importing_start)
    rows = scenarios.stored_rows("records")
    expect import_file(samples.dataset_file)
      == "  placed HOLD-2 on O-4 for litigation\n{imported(0, 20, 0, 1)}"
    expect scenarios.stored_rows("records") == rows
    expect send("a", "DUE") == "OK 0 listed"
    expect send("a", "FIND Anna Krüger") == "OK 0 found"
    expect not is_on_disk("Rebgasse")
  })
}

test "the sample export gives the reply that README.md shows" {
  with_server(() => {
    _ = confirm(verified_request("C-1"))
    expect import_file(sample_export) == `
        placed HOLD-2 on I-3 for tax_audit
        no hold on I-1 for tax_audit: it isn't stored
        REQ-1 for C-1 got 1 late record
      OK imported: 3 records added, 1 skipped, 1 links blanked, 1 holds placed
      `
  })
}

test "a bad name or file is refused with its reason, and changes nothing" {
  with_server(() => {
    scenarios.write_file("full.json", samples.dataset_file)
    before = scenarios.stored_rows()
    dana = samples.customer("C-5", "A-1")
    expect import_rows([dana, samples.owned("O-3", "C-5"), samples.owned("I-5", "C-5", "O-3")])
      == "ERR file: record I-5 links to O-3, which is another customer's"
    expect import_rows([dana, samples.owned("I-5", "C-5", "O-9")])
      == "ERR file: record I-5 links to O-9, which doesn't exist"
    expect import_rows([dana, dana]) == "ERR file: record C-5 appears twice"
    expect import_rows([dana], ["C-5 litigation", "O-9 litigation"])
      == "ERR file: record O-9 has a hold, but doesn't exist"
    expect import_file(samples.export([dana]).replace("holds", "hlods"))
      .starts_with("ERR file: line 1: hlods isn't allowed here")
    expect send("a", "IMPORT full") == "ERR file: it can't be read: no such file or folder"
    expect send("a", "IMPORT {"n".repeat(4000)}").starts_with("ERR file: it can't be read")
    for name in ["../full", "empty.json", "", "empty empty", "büro"] {
      expect send("a", "IMPORT {name}")
        == "ERR usage: IMPORT name, where a name has only ASCII letters, digits, - and _"
    }

    restart(later_start)
    expect send("a", "IMPORT empty") == "ERR disabled: the server was started without --imports"
    expect scenarios.stored_rows() == before
    expect send("a", "FIND Dana Roth") == "OK 0 found" and log("a").is_empty()
  })
}
