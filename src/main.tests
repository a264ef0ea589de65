// These tests run the real main on a simulated network, disk and clock, with the sample files.
import json
import server/scenarios { checkpoint, power_loss, send_sigterm }
import ./samples
import ./scenes/console {
  confirm, first_start, headings, import_file, import_rows, imported, importing_start, later_start,
  restart, send, start_shop, statuses, verified_request, with_server,
}

with scenarios

test "a customer is found by a whole name or e-mail address, in any case" {
  with_server(() => {
    anna =
      `  C-1 name="Anna Krüger" email="anna.krueger@example.org" phone="+49 341 5550101" home->A-1`
    namesake = `  C-4 name="Anna Krüger" email="a.krueger@example.com" home->A-4`
    expect send("a", "find ANNA KRÜGER") == "{anna}\n{namesake}\nOK 2 found"
    expect send("a", "FIND anna.liest@example.net") == "{anna}\nOK 1 found"
    expect send("a", "FIND a.krueger@example.com") == "{namesake}\nOK 1 found"
    expect send("a", "FIND Anna") == "OK 0 found"
  })
}

// These are the names of C-6 to C-9.
const tricky_names: List<Text> = ["Cem Yıldız", "İpek Işık", "Anna  Meier", "Eva\u{a0}Roth"]

fn expect_tricky_names_found() {
  for (typed, ids) in [
    ("CEM YILDIZ", "C-3 C-6"),
    ("cem yıldız", "C-3 C-6"),
    ("İPEK IŞIK", "C-7"),
    ("ipek ışık", "C-7"),
    ("ipek isik", ""),
    ("Anna Meier", "C-8"),
    ("Eva Roth", "C-9"),
    ("\u{2003}Eva \tRoth\u{a0}", "C-9"),
  ] {
    expect headings(send("a", "FIND {typed}")).map(line => Text(line.cut(' ').0)).join(" ") == ids
  }
}

test "a name is found with any I and any white space" {
  with_server(() => {
    for n, name in tricky_names {
      _ = import_rows([samples.customer("C-{6 + n}", "A-1", name)])
    }

    expect_tricky_names_found()
  })
}

test "the dataset is only read once" {
  with_server(() => {
    power_loss()
    scenarios.remove_file("dataset.json")
    restart(later_start)
    expect send("a", "FIND Ben Vogel").ends_with("OK 1 found")
  })
}

// ## The dataset

const already_loaded =
  "the store is already loaded, so the dataset file wasn't read; start without --dataset"

// Starts a server, and kills it if it's still running a second later.
fn run_briefly(arguments: Str) -> scenarios.HostProcess {
  process = scenarios.start_command(arguments)
  if process.wait_for_exit(1s) is none { process.signal(:kill) }
  process
}

fn expect_refusal(arguments: Str, reason: Str) {
  process = run_briefly(arguments)
  expect process.stdout() == "" and process.exit_code() == 2
  expect process.stderr().contains(reason) and not process.stderr().contains("later starts")
}

test "a hold that's added to the dataset after the first start isn't silently ignored" {
  with_server(() => {
    send_sigterm()
    hold = `{"record": "C-4", "ground": "litigation"}`
    scenarios.write_file(
      "dataset.json",
      samples.dataset_file.replace(`"holds": [`, "\"holds\": [{hold},"),
    )
    expect_refusal(first_start, already_loaded)
  })
}

test "a loaded store refuses any dataset, and is left as it was" {
  with_server(() => {
    _ = confirm(verified_request("C-4"))
    _ = send("a", "HOLD C-2 tax_audit")
    letter = send("a", "LETTER REQ-1")
    if each(true, false) { send_sigterm() } else { power_loss() }

    rows = scenarios.stored_rows()
    scenarios.write_file("damaged.json", "[")
    for file in ["dataset.json", "damaged.json", "missing.json"] {
      expect_refusal("{later_start} --dataset {file}", already_loaded)
      expect scenarios.stored_rows() == rows
    }

    since = checkpoint()
    restart(later_start)
    expect not since.was_logged("dataset")
    expect send("a", "FIND a.krueger@example.com") == "OK 0 found"
    expect send("a", "HOLDS") == "  HOLD-1 O-4 litigation\n  HOLD-2 C-2 tax_audit\nOK 2 listed"
    expect send("a", "LETTER REQ-1") == letter
    expect scenarios.read_file_bytes("dataset.json") == some(samples.dataset_file)
  })
}

test "a store whose first load was refused accepts a dataset, and warns about the file" {
  with_server(() => {
    send_sigterm()
    scenarios.write_file("typo.json", samples.dataset_file.replace("holds", "hlods"))
    expect_refusal("{later_start} --dataset typo.json --data new", "hlods")
    expect_refusal("{later_start} --data new", "a new store needs --dataset")

    since = checkpoint()
    restart("{first_start} --data new")
    said = since.log_lines().join("\n")
    expect said.contains("later starts must leave --dataset out")
    expect said.contains("dataset.json keeps every erased value until you delete it")
    expect send("a", "HOLDS") == "  HOLD-1 O-4 litigation\nOK 1 listed"
  })
}

test "whatever cuts a first load short, it's either whole or can be done again" {
  with_server(() => {
    send_sigterm()
    first = simulate(() => run_briefly("{first_start} --data new"))
    second = run_briefly("{first_start} --data new")
    if second.exit_code() == 2 {
      expect second.stderr().contains(already_loaded)
    } else {
      expect first.stdout() == "" and not first.stderr().contains("the dataset is loaded")
      expect second.stderr().contains("the dataset is loaded")
    }

    restart("{later_start} --data new")
    expect send("a", "FIND Anna Krüger").ends_with("OK 2 found")
    expect send("a", "HOLDS") == "  HOLD-1 O-4 litigation\nOK 1 listed"
  })
}

// ## Planning

test "the server doesn't start on a policy that can't be used" {
  with_server(() => {
    send_sigterm()
    scenarios.write_file(
      "policy.json",
      samples.policy_file.replace(`["amount", "iban"]`, `["ibna"]`),
    )
    result = scenarios.run_command("--port 8090 --policy policy.json")
    expect result.exit_code == 2 and result.stderr.contains("invoice.ibna")
  })
}

test "a misspelled key never drops a hold or shortens a period, whatever the environment says" {
  (name, contents, key, typo) = each(
    ("dataset.json", samples.dataset_file, `"holds"`, "hlods"),
    (
      "policy.json",
      samples.policy_file.replace(`"months": 13`, `"months": 1, "years": 1`)[..],
      `"months"`,
      "mnoths",
    ),
  )
  with_server(() => {
    send_sigterm()
    scenarios.write_file(name, contents.replace(key, "\"{typo}\""))
    result = scenarios.run_command(
      "STET_UNKNOWN_KEYS=warn --port 8090 --policy policy.json --dataset dataset.json --data new"
    )
    expect result.exit_code == 2 and result.stderr.contains(typo)
  })
}

// ## What mustn't be told

test "FIND neither matches nor shows a restricted value" {
  with_server(() => {
    retains_email = samples.policy_file.replace(
      `"order", "fields": ["items", "recipient"], "years": 2`,
      `"customer", "fields": ["email", "home"], "years": 10`,
    )
    start_shop(
      first_start,
      "other",
      retains_email.replace(`"delete": ["name", `, `"keep": ["name"], "delete": [`),
    )
    _ = confirm(verified_request("C-2"))
    expect send("a", "FIND ben.vogel@example.org") == "OK 0 found"
    expect send("a", "FIND Ben Vogel") == `
        C-2 name="Ben Vogel" email (restricted until 2030-06-01) home (restricted until 2030-06-01)
      OK 1 found
      `
  })
}

// ## Stores of earlier versions

// The last version without IMPORT wrote this on the sample. It erased C-4 by REQ-1, which is done,
// and C-3 by REQ-2, which is retaining. REQ-3 for C-2 is verified, and was shown this code.
const earlier_store = embed "../test/earlier-store/"
const earlier_code = "4eabf12293f9"

// A later version wrote this on the sample. An officer placed HOLD-2 on M-3 for litigation. Then an
// import placed HOLD-3 on I-3 for tax_audit, and added the customers with `tricky_names`.
const imported_store = embed "../test/imported-store/"

fn start_on(files: [(Str, [u8])]) {
  for (name, contents) in files { scenarios.write_file("earlier/{name}", contents) }
  restart("{importing_start} --data earlier")
}

test "every record of a customer whom an earlier version erased is skipped" {
  with_server(() => {
    start_on(earlier_store)
    more = "\"records\": [{json.encode(samples.owned("M-5", "C-4"))},"
    expect import_file(samples.dataset_file.replace(`"records": [`, more)) == imported(0, 21, 0, 0)
    expect statuses() == "done retaining verified"

    // Later erasures can't tell what the earlier ones removed.
    _ = send("a", "RELEASE HOLD-1")
    for id in [Text("REQ-2"), verified_request("C-4")] { _ = confirm(id) }
    rows = [samples.owned("I-5", "C-4", "A-4"), samples.owned("M-6", "C-3")]
    expect import_rows(rows, ["I-5 tax_audit"])
      == "  no hold on I-5 for tax_audit: it isn't stored\n{imported(0, 2, 0, 0)}"
  })
}

test "a request that an earlier version only opened takes late records" {
  with_server(() => {
    start_on(earlier_store)
    expect send("a", "CONFIRM REQ-3 {earlier_code}").contains("OK confirmed")
    expect import_rows([samples.owned("M-2", "C-2"), samples.owned("M-5", "C-2")])
      == "  REQ-3 for C-2 got 1 late record\n{imported(1, 1, 0, 0)}"
  })
}

test "of an earlier version's holds, only the dataset's and an import's stand in for a file's" {
  with_server(() => {
    start_on(imported_store)
    expect import_rows([], ["O-4 litigation", "M-3 litigation", "I-3 tax_audit"])
      == "  placed HOLD-4 on M-3 for litigation\n{imported(0, 0, 0, 1)}"
  })
}

test "a letter that an earlier version saved keeps its words" {
  with_server(() => {
    start_on(earlier_store)
    expect send("a", "LETTER REQ-1").contains("We keep your customer number, this letter and a log")
  })
}

test "a name that an earlier version imported is found with any I and any white space" {
  with_server(() => {
    start_on(imported_store)
    expect_tricky_names_found()
  })
}
