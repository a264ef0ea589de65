// How the server starts, and when it refuses to. scenes/ tests what it does once it's running.
import server/scenarios { checkpoint, power_loss, send_sigterm }
import ./samples
import ./scenes/console {
  confirm, first_start, later_start, restart, send, verified_request, with_server,
}

with scenarios

const already_loaded =
  "the store is already loaded, so the dataset file wasn't read; start without --dataset"

// Starts a server, and kills it if it's still running a second later.
fn run_briefly(arguments: Str) -> scenarios.HostProcess {
  process = scenarios.start_command(arguments)
  if process.wait_for_exit(1s) is none { process.signal(:kill) }
  process
}

fn expect_refusal(arguments: Str, reason: Str) {
  process = run_briefly(arguments)
  expect process.stdout() == "" and process.exit_code() == 2
  expect process.stderr().contains(reason) and not process.stderr().contains("later starts")
}

test "a second server on the same store exits with 3, and the first goes on" {
  with_server(() => {
    for dataset_flag in ["", " --dataset dataset.json"] {
      second = run_briefly("--port 8091 --policy policy.json{dataset_flag}")
      expect second.exit_code() == 3 and second.stdout() == ""
    }

    expect send("a", "HOLDS") == "  HOLD-1 O-4 litigation\nOK 1 listed"
  })
}

// ## The dataset

test "the dataset is only read once" {
  with_server(() => {
    power_loss()
    scenarios.remove_file("dataset.json")
    restart(later_start)
    expect send("a", "FIND Ben Vogel").ends_with("OK 1 found")
  })
}

test "a hold that's added to the dataset after the first start isn't silently ignored" {
  with_server(() => {
    send_sigterm()
    hold = `{"record": "C-4", "ground": "litigation"}`
    scenarios.write_file(
      "dataset.json",
      samples.dataset_file.replace(`"holds": [`, "\"holds\": [{hold},"),
    )
    expect_refusal(first_start, already_loaded)
  })
}

test "a loaded store refuses any dataset, and is left as it was" {
  with_server(() => {
    _ = confirm(verified_request("C-4"))
    _ = send("a", "HOLD C-2 tax_audit")
    letter = send("a", "LETTER REQ-1")
    if each(true, false) { send_sigterm() } else { power_loss() }

    rows = scenarios.stored_rows()
    scenarios.write_file("damaged.json", "[")
    for file in ["dataset.json", "damaged.json", "missing.json"] {
      expect_refusal("{later_start} --dataset {file}", already_loaded)
      expect scenarios.stored_rows() == rows
    }

    since = checkpoint()
    restart(later_start)
    expect not since.was_logged("dataset")
    expect send("a", "FIND a.krueger@example.com") == "OK 0 found"
    expect send("a", "HOLDS") == "  HOLD-1 O-4 litigation\n  HOLD-2 C-2 tax_audit\nOK 2 listed"
    expect send("a", "LETTER REQ-1") == letter
    expect scenarios.read_file_bytes("dataset.json") == some(samples.dataset_file)
  })
}

test "a store whose first load was refused accepts a dataset, and warns about the file" {
  with_server(() => {
    send_sigterm()
    scenarios.write_file("typo.json", samples.dataset_file.replace("holds", "hlods"))
    expect_refusal("{later_start} --dataset typo.json --data new", "hlods")
    expect_refusal("{later_start} --data new", "a new store needs --dataset")

    since = checkpoint()
    restart("{first_start} --data new")
    said = since.log_lines().join("\n")
    expect said.contains("later starts must leave --dataset out")
    expect said.contains("dataset.json keeps every erased value until you delete it")
    expect send("a", "HOLDS") == "  HOLD-1 O-4 litigation\nOK 1 listed"
  })
}

test "whatever cuts a first load short, it's either whole or can be done again" {
  with_server(() => {
    send_sigterm()
    first = simulate(() => run_briefly("{first_start} --data new"))
    second = run_briefly("{first_start} --data new")
    if second.exit_code() == 2 {
      expect second.stderr().contains(already_loaded)
    } else {
      expect first.stdout() == "" and not first.stderr().contains("the dataset is loaded")
      expect second.stderr().contains("the dataset is loaded")
    }

    restart("{later_start} --data new")
    expect send("a", "FIND Anna Krüger").ends_with("OK 2 found")
    expect send("a", "HOLDS") == "  HOLD-1 O-4 litigation\nOK 1 listed"
  })
}

// ## The policy

test "the server doesn't start on a policy that can't be used" {
  with_server(() => {
    send_sigterm()
    scenarios.write_file(
      "policy.json",
      samples.policy_file.replace(`["amount", "iban"]`, `["ibna"]`),
    )
    result = scenarios.run_command("--port 8090 --policy policy.json")
    expect result.exit_code == 2 and result.stderr.contains("invoice.ibna")
  })
}

test "a misspelled key never drops a hold or shortens a period, whatever the environment says" {
  (name, contents, key, typo) = each(
    ("dataset.json", samples.dataset_file, `"holds"`, "hlods"),
    (
      "policy.json",
      samples.policy_file.replace(`"months": 13`, `"months": 1, "years": 1`)[..],
      `"months"`,
      "mnoths",
    ),
  )
  with_server(() => {
    send_sigterm()
    scenarios.write_file(name, contents.replace(key, "\"{typo}\""))
    result = scenarios.run_command(
      "STET_UNKNOWN_KEYS=warn --port 8090 --policy policy.json --dataset dataset.json --data new"
    )
    expect result.exit_code == 2 and result.stderr.contains(typo)
  })
}
