// Stores that earlier versions wrote.
import json
import server/scenarios
import ../samples
import ./console {
  confirm, import_file, import_rows, imported, importing_start, restart, send, statuses,
  verified_request, with_server,
}
import ./finding { expect_tricky_names_found }

with scenarios

// The last version without IMPORT wrote this on the sample. It erased C-4 by REQ-1, which is done,
// and C-3 by REQ-2, which is retaining. REQ-3 for C-2 is verified, and was shown this code.
const earlier_store = embed "../../test/earlier-store/"
const earlier_code = "4eabf12293f9"

// A later version wrote this on the sample. An officer placed HOLD-2 on M-3 for litigation. Then an
// import placed HOLD-3 on I-3 for tax_audit, and added the customers with `tricky_names`.
const imported_store = embed "../../test/imported-store/"

fn start_on(files: [(Str, [u8])]) {
  for (name, contents) in files { scenarios.write_file("earlier/{name}", contents) }
  restart("{importing_start} --data earlier")
}

test "every record of a customer whom an earlier version erased is skipped" {
  with_server(() => {
    start_on(earlier_store)
    more = "\"records\": [{json.encode(samples.owned("M-5", "C-4"))},"
    expect import_file(samples.dataset_file.replace(`"records": [`, more)) == imported(0, 21, 0, 0)
    expect statuses() == "done retaining verified"

    // Later erasures can't tell what the earlier ones removed.
    _ = send("a", "RELEASE HOLD-1")
    for id in [Text("REQ-2"), verified_request("C-4")] { _ = confirm(id) }
    rows = [samples.owned("I-5", "C-4", "A-4"), samples.owned("M-6", "C-3")]
    expect import_rows(rows, ["I-5 tax_audit"])
      == "  no hold on I-5 for tax_audit: it isn't stored\n{imported(0, 2, 0, 0)}"
  })
}

test "a request that an earlier version only opened takes late records" {
  with_server(() => {
    start_on(earlier_store)
    expect send("a", "CONFIRM REQ-3 {earlier_code}").contains("OK confirmed")
    expect import_rows([samples.owned("M-2", "C-2"), samples.owned("M-5", "C-2")])
      == "  REQ-3 for C-2 got 1 late record\n{imported(1, 1, 0, 0)}"
  })
}

test "of an earlier version's holds, only the dataset's and an import's stand in for a file's" {
  with_server(() => {
    start_on(imported_store)
    expect import_rows([], ["O-4 litigation", "M-3 litigation", "I-3 tax_audit"])
      == "  placed HOLD-4 on M-3 for litigation\n{imported(0, 0, 0, 1)}"
  })
}

test "a letter that an earlier version saved keeps its words" {
  with_server(() => {
    start_on(earlier_store)
    expect send("a", "LETTER REQ-1").contains("We keep your customer number, this letter and a log")
  })
}

test "a name that an earlier version imported is found with any I and any white space" {
  with_server(() => {
    start_on(imported_store)
    expect_tricky_names_found()
  })
}
