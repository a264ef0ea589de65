import ./samples { day, sample_policy }

fn rule(months: Count, from: Start, basis: Str = "law") -> Rule {
  Rule { kind: :order, fields: ["items"], months, from, basis, reason: "why" }
}

fn retained(rules: List<Rule>, date: Str, today: Str) -> Text {
  policy = Policy { on_erasure: [], retention: rules }
  retention = policy.retention_for(:order, "items", day(date), day(today)) else return "no"
  "{retention.until} {retention.basis}"
}

test "a period counts from the record's date, or from the end of its year" {
  expect rule(24, :record_date).last_day(day("2025-03-14")) == day("2027-03-14")
  expect rule(12, :record_date).last_day(day("2024-02-29")) == day("2025-02-28")
  expect rule(96, :year_end).last_day(day(each("2025-01-01", "2025-12-31"))) == day("2033-12-31")
  expect rule(1_200, :year_end).last_day(day("9898-06-01")) == day("9998-12-31")
}

test "a field is retained through its period's last day" {
  expect retained([rule(12, :year_end)], "2025-05-05", "2026-12-31") == "2026-12-31 law"
  expect retained([rule(12, :year_end)], "2025-05-05", "2027-01-01") == "no"
  expect retained([], "2025-05-05", "2025-05-05") == "no"
}

test "the period that ends last wins, whatever its length and its place in the policy" {
  long = rule(18, :record_date, "long")
  short = rule(12, :year_end, "short")
  rules: List<Rule> = if each(true, false) { [long, short] } else { [short, long] }
  expect retained(rules, "2025-01-10", "2025-06-01") == "2026-12-31 short"
  expect retained(rules, "2025-11-10", "2026-06-01") == "2027-05-10 long"
  expect retained([rule(12, :year_end, "first"), short], "2025-01-10", "2025-06-01")
    == "2026-12-31 first"
}

test "a rule covers only its own kind and fields" {
  date = day("2026-01-01")
  expect sample_policy().retention_for(:order, "delivery_note", date, date) is none
  expect sample_policy().retention_for(:review, "order", date, date) is none
}

fn problem_after(from: Str, to: Str) -> Text {
  text = samples.policy_file.utf8_lossy().replace(from, to)
  policy = json.decode_strict<Policy>(text) catch e { return "{e}" }
  policy.problem() else "nothing"
}

test "a policy that could be misread is refused" {
  expect sample_policy().problem() is none
  expect problem_after(`"kind": "review"`, `"kind": "order"`) == "on_erasure lists order twice"
  expect problem_after(`"stars"`, `"text"`) == "on_erasure lists review.text twice"
  expect problem_after(`["amount", "iban"]`, `["ibna"]`)
    == "retention names invoice.ibna, which on_erasure doesn't list"
  expect problem_after(`"invoice", "fields"`, `"address", "fields"`)
    .starts_with("an address has no")
  expect problem_after(`["amount", "iban"]`, "[]") == "a retention rule for invoice names no fields"
  expect problem_after(`"years": 8, `, "").contains("needs a period")
  expect problem_after(`"years"`, `"yaers"`).contains("yaers")
  expect problem_after("tax law", `tax\nOK`).contains("must be one line")
}
