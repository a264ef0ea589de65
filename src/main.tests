// These tests run the real main on a simulated network, disk and clock, with the sample files.
import codec
import json
import sha256
import server/scenarios { checkpoint, power_loss, send_sigterm }
import ./dataset { Dataset }
import ./samples
import ./scenes/console {
  confirm, first_letter, first_start, headings, import_file, import_rows, imported, importing_start,
  is_on_disk, later_start, log, olga, plan_code, restart, send, set_day, sign_in, start_shop,
  statuses, unaddressed, verified_request, with_server,
}

with scenarios

test "a customer is found by a whole name or e-mail address, in any case" {
  with_server(() => {
    anna =
      `  C-1 name="Anna Krüger" email="anna.krueger@example.org" phone="+49 341 5550101" home->A-1`
    namesake = `  C-4 name="Anna Krüger" email="a.krueger@example.com" home->A-4`
    expect send("a", "find ANNA KRÜGER") == "{anna}\n{namesake}\nOK 2 found"
    expect send("a", "FIND anna.liest@example.net") == "{anna}\nOK 1 found"
    expect send("a", "FIND a.krueger@example.com") == "{namesake}\nOK 1 found"
    expect send("a", "FIND Anna") == "OK 0 found"
  })
}

// These are the names of C-6 to C-9.
const tricky_names: List<Text> = ["Cem Yıldız", "İpek Işık", "Anna  Meier", "Eva\u{a0}Roth"]

fn expect_tricky_names_found() {
  for (typed, ids) in [
    ("CEM YILDIZ", "C-3 C-6"),
    ("cem yıldız", "C-3 C-6"),
    ("İPEK IŞIK", "C-7"),
    ("ipek ışık", "C-7"),
    ("ipek isik", ""),
    ("Anna Meier", "C-8"),
    ("Eva Roth", "C-9"),
    ("\u{2003}Eva \tRoth\u{a0}", "C-9"),
  ] {
    expect headings(send("a", "FIND {typed}")).map(line => Text(line.cut(' ').0)).join(" ") == ids
  }
}

test "a name is found with any I and any white space" {
  with_server(() => {
    for n, name in tricky_names {
      _ = import_rows([samples.customer("C-{6 + n}", "A-1", name)])
    }

    expect_tricky_names_found()
  })
}

test "the dataset is only read once" {
  with_server(() => {
    power_loss()
    scenarios.remove_file("dataset.json")
    restart(later_start)
    expect send("a", "FIND Ben Vogel").ends_with("OK 1 found")
  })
}

// ## The dataset

const already_loaded =
  "the store is already loaded, so the dataset file wasn't read; start without --dataset"

// Starts a server, and kills it if it's still running a second later.
fn run_briefly(arguments: Str) -> scenarios.HostProcess {
  process = scenarios.start_command(arguments)
  if process.wait_for_exit(1s) is none { process.signal(:kill) }
  process
}

fn expect_refusal(arguments: Str, reason: Str) {
  process = run_briefly(arguments)
  expect process.stdout() == "" and process.exit_code() == 2
  expect process.stderr().contains(reason) and not process.stderr().contains("later starts")
}

test "a hold that's added to the dataset after the first start isn't silently ignored" {
  with_server(() => {
    send_sigterm()
    hold = `{"record": "C-4", "ground": "litigation"}`
    scenarios.write_file(
      "dataset.json",
      samples.dataset_file.replace(`"holds": [`, "\"holds\": [{hold},"),
    )
    expect_refusal(first_start, already_loaded)
  })
}

test "a loaded store refuses any dataset, and is left as it was" {
  with_server(() => {
    _ = confirm(verified_request("C-4"))
    _ = send("a", "HOLD C-2 tax_audit")
    letter = send("a", "LETTER REQ-1")
    if each(true, false) { send_sigterm() } else { power_loss() }

    rows = scenarios.stored_rows()
    scenarios.write_file("damaged.json", "[")
    for file in ["dataset.json", "damaged.json", "missing.json"] {
      expect_refusal("{later_start} --dataset {file}", already_loaded)
      expect scenarios.stored_rows() == rows
    }

    since = checkpoint()
    restart(later_start)
    expect not since.was_logged("dataset")
    expect send("a", "FIND a.krueger@example.com") == "OK 0 found"
    expect send("a", "HOLDS") == "  HOLD-1 O-4 litigation\n  HOLD-2 C-2 tax_audit\nOK 2 listed"
    expect send("a", "LETTER REQ-1") == letter
    expect scenarios.read_file_bytes("dataset.json") == some(samples.dataset_file)
  })
}

test "a store whose first load was refused accepts a dataset, and warns about the file" {
  with_server(() => {
    send_sigterm()
    scenarios.write_file("typo.json", samples.dataset_file.replace("holds", "hlods"))
    expect_refusal("{later_start} --dataset typo.json --data new", "hlods")
    expect_refusal("{later_start} --data new", "a new store needs --dataset")

    since = checkpoint()
    restart("{first_start} --data new")
    said = since.log_lines().join("\n")
    expect said.contains("later starts must leave --dataset out")
    expect said.contains("dataset.json keeps every erased value until you delete it")
    expect send("a", "HOLDS") == "  HOLD-1 O-4 litigation\nOK 1 listed"
  })
}

test "whatever cuts a first load short, it's either whole or can be done again" {
  with_server(() => {
    send_sigterm()
    first = simulate(() => run_briefly("{first_start} --data new"))
    second = run_briefly("{first_start} --data new")
    if second.exit_code() == 2 {
      expect second.stderr().contains(already_loaded)
    } else {
      expect first.stdout() == "" and not first.stderr().contains("the dataset is loaded")
      expect second.stderr().contains("the dataset is loaded")
    }

    restart("{later_start} --data new")
    expect send("a", "FIND Anna Krüger").ends_with("OK 2 found")
    expect send("a", "HOLDS") == "  HOLD-1 O-4 litigation\nOK 1 listed"
  })
}

// ## Planning

test "the server doesn't start on a policy that can't be used" {
  with_server(() => {
    send_sigterm()
    scenarios.write_file(
      "policy.json",
      samples.policy_file.replace(`["amount", "iban"]`, `["ibna"]`),
    )
    result = scenarios.run_command("--port 8090 --policy policy.json")
    expect result.exit_code == 2 and result.stderr.contains("invoice.ibna")
  })
}

test "a misspelled key never drops a hold or shortens a period, whatever the environment says" {
  (name, contents, key, typo) = each(
    ("dataset.json", samples.dataset_file, `"holds"`, "hlods"),
    (
      "policy.json",
      samples.policy_file.replace(`"months": 13`, `"months": 1, "years": 1`)[..],
      `"months"`,
      "mnoths",
    ),
  )
  with_server(() => {
    send_sigterm()
    scenarios.write_file(name, contents.replace(key, "\"{typo}\""))
    result = scenarios.run_command(
      "STET_UNKNOWN_KEYS=warn --port 8090 --policy policy.json --dataset dataset.json --data new"
    )
    expect result.exit_code == 2 and result.stderr.contains(typo)
  })
}

// ## Gone for good

const erased_values: List<Text> = [
  "a.krueger@example.com", "garden tips", "Rebgasse 21", "79098 Freiburg",
]

test "erased values are in no file, no log and no saved letter" {
  with_server(() => {
    scenarios.remove_file("dataset.json")
    since = checkpoint()
    expect erased_values.all(value => is_on_disk(value))
    for value in erased_values {
      for verb in ["", "FIND ", "OPEN ", "HOLD M-3 "] { _ = send("a", "{verb}{value}") }
    }

    id = verified_request("C-4")
    code = plan_code(id)
    var told = send("a", "PLAN {id}") + unaddressed(confirm(id))
    for line in ["CONFIRM {id} {code}", "LETTER {id}", "LOG"] { told += send("a", line) }
    for value in erased_values {
      expect not is_on_disk(value) and not since.was_logged(value) and not told.contains(value)
    }
  })
}

test "a saved letter doesn't say which address was an erased customer's home" {
  with_server(() => {
    id = verified_request("C-1")
    expect confirm(id).contains("- your account: name, email, phone, home")
    expect not send("a", "LETTER {id}").contains("A-1")
  })
}

test "an earlier letter doesn't tie an anonymous record to its customer" {
  with_server(() => {
    id = verified_request("C-3")
    _ = confirm(id)
    _ = send("a", "RELEASE HOLD-1")
    expect confirm(id).contains("stay with no link to you:\n    - 1 order: items, total")
    expect not send("a", "LETTER {id} 1").contains("O-4")
  })
}

// This runs many times, each with a different fault inside `simulate`: a crash, a power loss, a
// full disk or a failed sync, at each write and sync in turn.
test "whatever fails, an erasure happens whole or not at all, and a repeat finishes it" {
  with_server(() => {
    restart(later_start)  // After a crash, the server comes back with its latest arguments.
    scenarios.remove_file("dataset.json")
    id = verified_request("C-4")
    code = plan_code(id)
    before = send("a", "INSPECT {id}")
    reply = simulate(() => send("a", "CONFIRM {id} {code}"))
    was_confirmed = reply.contains("OK confirmed")
    if was_confirmed { expect not erased_values.any(value => is_on_disk(value)) }

    // A confirmation whose connection broke may still be on its way to the disk. So look at the
    // records first, since a missing letter only shows that it hadn't been saved until then.
    sign_in("b")
    seen = send("b", "INSPECT {id}")
    if send("b", "LETTER {id}").starts_with("ERR missing") {
      expect not was_confirmed and seen == before
    } else {
      expect send("b", "FIND a.krueger@example.com") == "OK 0 found"
      expect not erased_values.any(value => is_on_disk(value))
    }

    expect send("b", "CONFIRM {id} {code}").contains("Yours sincerely")
    expect log("b").count(line => line.contains("confirmed")) == 1
    expect not erased_values.any(value => is_on_disk(value))
  })
}

test "no letter is shown while the values that it calls erased are still on the disk" {
  with_server(() => {
    scenarios.remove_file("dataset.json")
    id = verified_request("C-4")
    code = plan_code(id)
    _ = simulate(
      replay: "task_panic(Disk.sync_yielding, 1)",
      () => send("a", "CONFIRM {id} {code}"),
    )
    sign_in("b")
    expect send("b", "LETTER {id}").contains("Yours sincerely")
    expect not erased_values.any(value => is_on_disk(value))
  })
}

// ## What mustn't be told

const mark = "marked-value"

// The sample with every value replaced, and no two alike.
fn marked_dataset() -> Text {
  var marked = json.decode<Dataset>(samples.dataset_file)
  for edit row in marked.records {
    for name in row.fields.keys() { row.fields[name] = "{mark} {row.id} {name}" }
  }

  json.encode(marked)
}

// A plan that isn't due is shown without its code, but anyone can work that out from its lines.
fn guessed_code(id: Str) -> Text {
  reply = send("a", "PLAN {id}")
  shown = reply.lines().filter_map(line => line.strip_prefix("  "))
  lines = shown.map(line => if line.starts_with(" ") { line } else { line.cut(' ').1 else "" })
  codec.hex(sha256.sha256("{id.trim_prefix("REQ-")}\n{lines.join("\n")}")[..6])
}

// Erases all four customers in a new store, through holds, refusals and follow-ups. Returns the
// replies that mustn't depend on any value, and then the log.
fn erase_whole_shop(name: Str, dataset_file: [u8]) -> List<Text> {
  scenarios.write_file("dataset.json", dataset_file)
  start_shop(first_start, name, samples.policy_file.replace(`"phone", `, ""))
  set_day("2027-01-08")
  ids = ["C-2", "C-1", "C-3", "C-4"].map(customer => verified_request(customer))
  var told = ["PLAN REQ-2", "CONFIRM REQ-2 0"].map(line => send("a", line))

  start_shop(later_start, name, samples.policy_file)
  told += ["HOLD A-4 tax_audit", "OPEN C-1", "OPEN O-1"].map(line => send("a", line))
  for id in ids {
    told += [send("a", "PLAN {id}"), send("a", "CONFIRM {id} 0"), unaddressed(confirm(id))]
    told += [send("a", "CONFIRM {id} {guessed_code(id)}"), send("a", "CANCEL {id}")]
  }

  // All that's left of these two is restricted.
  told += ["INSPECT REQ-1", "INSPECT REQ-2"].map(line => send("a", line))

  told += ["HOLDS", "RELEASE HOLD-1", "RELEASE HOLD-2"].map(line => send("a", line))
  for day in ["2027-01-09", "2032-01-01", "2035-01-01"] {
    set_day(day)
    for due in headings(send("a", "DUE")) {
      (id, _) = due.cut(' ')
      told += [due, send("a", "PLAN {id}"), unaddressed(confirm(id)), send("a", "LETTER {id}")]
    }
  }

  expect headings(send("a", "REQUESTS")).count(line => line.ends_with("done")) == 4
  told + log("a")
}

test "the log, plans, unaddressed letters and refusals are the same whatever the erased values were" {
  with_server(() => {
    since = checkpoint()
    plain = erase_whole_shop("plain", samples.dataset_file)
    marked = erase_whole_shop("marked", marked_dataset())
    expect plain.size == marked.size
    for n, reply in plain { expect reply == marked[n] }
    for refusal in ["policy", "stale", "early", "exists", "missing", "confirmed"] {
      expect marked.any(reply => reply.starts_with("ERR {refusal}"))
    }

    expect since.places_reached(mark) == []
    scenarios.remove_file("dataset.json")  // The server never changes this file.
    for row in json.decode<Dataset>(marked_dataset()).records {
      for name, value in row.fields {
        expect is_on_disk(value) == (name is "items" | "total" | "product" | "stars")
      }
    }
  })
}

test "FIND neither matches nor shows a restricted value" {
  with_server(() => {
    retains_email = samples.policy_file.replace(
      `"order", "fields": ["items", "recipient"], "years": 2`,
      `"customer", "fields": ["email", "home"], "years": 10`,
    )
    start_shop(
      first_start,
      "other",
      retains_email.replace(`"delete": ["name", `, `"keep": ["name"], "delete": [`),
    )
    _ = confirm(verified_request("C-2"))
    expect send("a", "FIND ben.vogel@example.org") == "OK 0 found"
    expect send("a", "FIND Ben Vogel") == `
        C-2 name="Ben Vogel" email (restricted until 2030-06-01) home (restricted until 2030-06-01)
      OK 1 found
      `
  })
}

// ## Importing

test "no reply or log has a file's name or one of its values, wherever that stands" {
  with_server(() => {
    since = checkpoint()
    good = samples.export([samples.customer("C-5", "A-1", mark)], ["C-5 tax_audit"])
    var files =
      [good.replace("\"{mark}\"", mark), good.cut_text(mark).0 + mark][..].map(file => Text(file))
    for word in [
      "records",
      "C-5",
      "kind",
      "customer",
      samples.row_date,
      "name",
      "A-1",
      "tax_audit",
    ] {
      files.push(good.replace(word, "{mark} astray"))
    }

    for file in files {
      reply = import_file(file)
      expect reply.starts_with("ERR file") and reply.lines().size == 1 and not reply.contains(mark)
    }

    expect import_file(good) == "  placed HOLD-2 on C-5 for tax_audit\n{imported(1, 0, 0, 1)}"
    expect not send("a", "IMPORT Shop_export-8").contains("Shop_export")
    expect log("a") == [imported(1, 0, 0, 1).replace("OK", "olga")]
    expect since.places_reached(mark) == [] and since.places_reached("Shop_export") == []
    expect not is_on_disk("Shop_export")
  })
}

test "whatever fails, an import is saved whole or not at all" {
  with_server(() => {
    restart(importing_start)  // After a crash, the server comes back with its latest arguments.
    _ = confirm(verified_request("C-4"))
    rows = [samples.customer("C-5", "A-1"), samples.owned("M-5", "C-4")]
    scenarios.write_file("exports/new.json", samples.export(rows, ["M-5 tax_audit"]))
    first = simulate(() => send("a", "IMPORT new"))

    sign_in("b")
    second = send("b", "IMPORT new")
    if first.contains("OK imported") { expect second == imported(0, 2, 0, 0) }
    saved = log("b")[3..].map(entry => entry.replace("olga", "OK"))
    expect saved == [imported(2, 0, 0, 1)] or saved == [imported(2, 0, 0, 1), imported(0, 2, 0, 0)]
    expect send("b", "FIND Dana Roth").ends_with("OK 1 found")
    expect send("b", "HOLDS").ends_with("HOLD-2 M-5 tax_audit\nOK 2 listed")
    expect send("b", "DUE") == "  REQ-1 C-4\nOK 1 listed"
  })
}

// ## Addressing a letter on a failing disk

const address_lines = `
    Anna Krüger
    Rebgasse 21
    79098 Freiburg
    E-mail: a.krueger@example.com
  `

const unfinished: Text = "ERR unfinished: confirmed, but erased values may still be on disk; "
  + "keep this address, and repeat the command for the letter"

const down = "ERR down: that may not have been saved; check, and send it again"

test "if the disk takes an erasure but not the rewrite, the reply has the address and no letter" {
  with_server(() => {
    scenarios.remove_file("dataset.json")
    line = "CONFIRM REQ-1 {plan_code(verified_request("C-4"))}"
    since = checkpoint()
    scenarios.set_disk_fault(:error_after(1))
    expect send("a", line) == "{address_lines}\n{unfinished}"
    expect send("a", line) == down and send("a", "LETTER REQ-1") == down

    scenarios.set_disk_fault(:ok)
    repeat = send("a", line)
    expect repeat == unaddressed(repeat) and repeat.ends_with("OK already confirmed REQ-1")
    expect not is_on_disk("Rebgasse") and not since.was_logged("Rebgasse")
    expect not send("a", "LOG").contains("Rebgasse")
  })
}

test "a follow-up that has no address says that it's unfinished too" {
  with_server(() => {
    _ = first_letter("C-3")
    _ = send("a", "RELEASE HOLD-1")
    line = "CONFIRM REQ-1 {plan_code("REQ-1")}"
    scenarios.set_disk_fault(:error_after(1))
    expect send("a", line) == unfinished
    scenarios.set_disk_fault(:ok)
  })
}

// Confirms C-4's plan by `send_badly`, and looks at what a restart finds.
fn expect_address_if_erased(send_badly: fn(Str) -> Text) {
  restart(later_start)  // After a fault, the server comes back with its latest arguments.
  reply = send_badly("CONFIRM REQ-1 {plan_code(verified_request("C-4"))}")
  restart(later_start)
  if send("a", "FIND a.krueger@example.com").ends_with("OK 1 found") {
    expect reply == down
  } else if reply.contains("OK confirmed") {
    expect reply.starts_with("{address_lines}\n  \n  Date: ")
  } else {
    expect reply == "{address_lines}\n{unfinished}"
  }
}

test "whichever disk call fails, a customer is erased only if the officer gets her address" {
  with_server(
    () => expect_address_if_erased(line => simulate(only: [:error], () => send("a", line)))
  )
}

test "the same goes for a disk that keeps failing, from any sync on" {
  good_syncs = each(0..12)
  with_server(() => expect_address_if_erased(line => {
    scenarios.set_disk_fault(:error_after(good_syncs), optional: true)
    reply = send("a", line)
    scenarios.set_disk_fault(:ok)
    reply
  }))
}

// ## Stores of earlier versions

// The last version without IMPORT wrote this on the sample. It erased C-4 by REQ-1, which is done,
// and C-3 by REQ-2, which is retaining. REQ-3 for C-2 is verified, and was shown this code.
const earlier_store = embed "../test/earlier-store/"
const earlier_code = "4eabf12293f9"

// A later version wrote this on the sample. An officer placed HOLD-2 on M-3 for litigation. Then an
// import placed HOLD-3 on I-3 for tax_audit, and added the customers with `tricky_names`.
const imported_store = embed "../test/imported-store/"

fn start_on(files: [(Str, [u8])]) {
  for (name, contents) in files { scenarios.write_file("earlier/{name}", contents) }
  restart("{importing_start} --data earlier")
}

test "every record of a customer whom an earlier version erased is skipped" {
  with_server(() => {
    start_on(earlier_store)
    more = "\"records\": [{json.encode(samples.owned("M-5", "C-4"))},"
    expect import_file(samples.dataset_file.replace(`"records": [`, more)) == imported(0, 21, 0, 0)
    expect statuses() == "done retaining verified"

    // Later erasures can't tell what the earlier ones removed.
    _ = send("a", "RELEASE HOLD-1")
    for id in [Text("REQ-2"), verified_request("C-4")] { _ = confirm(id) }
    rows = [samples.owned("I-5", "C-4", "A-4"), samples.owned("M-6", "C-3")]
    expect import_rows(rows, ["I-5 tax_audit"])
      == "  no hold on I-5 for tax_audit: it isn't stored\n{imported(0, 2, 0, 0)}"
  })
}

test "a request that an earlier version only opened takes late records" {
  with_server(() => {
    start_on(earlier_store)
    expect send("a", "CONFIRM REQ-3 {earlier_code}").contains("OK confirmed")
    expect import_rows([samples.owned("M-2", "C-2"), samples.owned("M-5", "C-2")])
      == "  REQ-3 for C-2 got 1 late record\n{imported(1, 1, 0, 0)}"
  })
}

test "of an earlier version's holds, only the dataset's and an import's stand in for a file's" {
  with_server(() => {
    start_on(imported_store)
    expect import_rows([], ["O-4 litigation", "M-3 litigation", "I-3 tax_audit"])
      == "  placed HOLD-4 on M-3 for litigation\n{imported(0, 0, 0, 1)}"
  })
}

test "a letter that an earlier version saved keeps its words" {
  with_server(() => {
    start_on(earlier_store)
    expect send("a", "LETTER REQ-1").contains("We keep your customer number, this letter and a log")
  })
}

test "a name that an earlier version imported is found with any I and any white space" {
  with_server(() => {
    start_on(imported_store)
    expect_tricky_names_found()
  })
}
