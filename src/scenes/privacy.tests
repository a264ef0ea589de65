// No erased value, and no tie to an anonymous record, is left in a file, a log or a reply.
import codec
import json
import sha256
import server/scenarios { checkpoint }
import ../dataset { Dataset }
import ../samples
import ./console {
  confirm, erased_values, first_start, headings, import_file, imported, is_on_disk, later_start,
  log, olga, plan_code, send, set_day, start_shop, unaddressed, verified_request, with_server,
}

with scenarios

test "erased values are in no file, no log and no saved letter" {
  with_server(() => {
    scenarios.remove_file("dataset.json")
    since = checkpoint()
    expect erased_values.all(value => is_on_disk(value))
    for value in erased_values {
      for verb in ["", "FIND ", "OPEN ", "HOLD M-3 "] { _ = send("a", "{verb}{value}") }
    }

    id = verified_request("C-4")
    code = plan_code(id)
    var told = send("a", "PLAN {id}") + unaddressed(confirm(id))
    for line in ["CONFIRM {id} {code}", "LETTER {id}", "LOG"] { told += send("a", line) }
    for value in erased_values {
      expect not is_on_disk(value) and not since.was_logged(value) and not told.contains(value)
    }
  })
}

test "a saved letter doesn't say which address was an erased customer's home" {
  with_server(() => {
    id = verified_request("C-1")
    expect confirm(id).contains("- your account: name, email, phone, home")
    expect not send("a", "LETTER {id}").contains("A-1")
  })
}

test "an earlier letter doesn't tie an anonymous record to its customer" {
  with_server(() => {
    id = verified_request("C-3")
    _ = confirm(id)
    _ = send("a", "RELEASE HOLD-1")
    expect confirm(id).contains("stay with no link to you:\n    - 1 order: items, total")
    expect not send("a", "LETTER {id} 1").contains("O-4")
  })
}

// ## With every value marked

const mark = "marked-value"

// The sample with every value replaced, and no two alike.
fn marked_dataset() -> Text {
  var marked = json.decode<Dataset>(samples.dataset_file)
  for edit row in marked.records {
    for name in row.fields.keys() { row.fields[name] = "{mark} {row.id} {name}" }
  }

  json.encode(marked)
}

// A plan that isn't due is shown without its code, but anyone can work that out from its lines.
fn guessed_code(id: Str) -> Text {
  reply = send("a", "PLAN {id}")
  shown = reply.lines().filter_map(line => line.strip_prefix("  "))
  lines = shown.map(line => if line.starts_with(" ") { line } else { line.cut(' ').1 else "" })
  codec.hex(sha256.sha256("{id.trim_prefix("REQ-")}\n{lines.join("\n")}")[..6])
}

// Erases all four customers in a new store, through holds, refusals and follow-ups. Returns the
// replies that mustn't depend on any value, and then the log.
fn erase_whole_shop(name: Str, dataset_file: [u8]) -> List<Text> {
  scenarios.write_file("dataset.json", dataset_file)
  start_shop(first_start, name, samples.policy_file.replace(`"phone", `, ""))
  set_day("2027-01-08")
  ids = ["C-2", "C-1", "C-3", "C-4"].map(customer => verified_request(customer))
  var told = ["PLAN REQ-2", "CONFIRM REQ-2 0"].map(line => send("a", line))

  start_shop(later_start, name, samples.policy_file)
  told += ["HOLD A-4 tax_audit", "OPEN C-1", "OPEN O-1"].map(line => send("a", line))
  for id in ids {
    told += [send("a", "PLAN {id}"), send("a", "CONFIRM {id} 0"), unaddressed(confirm(id))]
    told += [send("a", "CONFIRM {id} {guessed_code(id)}"), send("a", "CANCEL {id}")]
  }

  // All that's left of these two is restricted.
  told += ["INSPECT REQ-1", "INSPECT REQ-2"].map(line => send("a", line))

  told += ["HOLDS", "RELEASE HOLD-1", "RELEASE HOLD-2"].map(line => send("a", line))
  for day in ["2027-01-09", "2032-01-01", "2035-01-01"] {
    set_day(day)
    for due in headings(send("a", "DUE")) {
      (id, _) = due.cut(' ')
      told += [due, send("a", "PLAN {id}"), unaddressed(confirm(id)), send("a", "LETTER {id}")]
    }
  }

  expect headings(send("a", "REQUESTS")).count(line => line.ends_with("done")) == 4
  told + log("a")
}

test "the log, plans, unaddressed letters and refusals are the same whatever the erased values were" {
  with_server(() => {
    since = checkpoint()
    plain = erase_whole_shop("plain", samples.dataset_file)
    marked = erase_whole_shop("marked", marked_dataset())
    expect plain.size == marked.size
    for n, reply in plain { expect reply == marked[n] }
    for refusal in ["policy", "stale", "early", "exists", "missing", "confirmed"] {
      expect marked.any(reply => reply.starts_with("ERR {refusal}"))
    }

    expect since.places_reached(mark) == []
    scenarios.remove_file("dataset.json")  // The server never changes this file.
    for row in json.decode<Dataset>(marked_dataset()).records {
      for name, value in row.fields {
        expect is_on_disk(value) == (name is "items" | "total" | "product" | "stars")
      }
    }
  })
}

test "no reply or log has a file's name or one of its values, wherever that stands" {
  with_server(() => {
    since = checkpoint()
    good = samples.export([samples.customer("C-5", "A-1", mark)], ["C-5 tax_audit"])
    var files =
      [good.replace("\"{mark}\"", mark), good.cut_text(mark).0 + mark][..].map(file => Text(file))
    for word in [
      "records",
      "C-5",
      "kind",
      "customer",
      samples.row_date,
      "name",
      "A-1",
      "tax_audit",
    ] {
      files.push(good.replace(word, "{mark} astray"))
    }

    for file in files {
      reply = import_file(file)
      expect reply.starts_with("ERR file") and reply.lines().size == 1 and not reply.contains(mark)
    }

    expect import_file(good) == "  placed HOLD-2 on C-5 for tax_audit\n{imported(1, 0, 0, 1)}"
    expect not send("a", "IMPORT Shop_export-8").contains("Shop_export")
    expect log("a") == [imported(1, 0, 0, 1).replace("OK", "olga")]
    expect since.places_reached(mark) == [] and since.places_reached("Shop_export") == []
    expect not is_on_disk("Shop_export")
  })
}
