const customers = `
  {"id": "C-1", "kind": "customer", "date": "2020-01-01"},
  {"id": "C-2", "kind": "customer", "date": "2020-01-01"}
  `

// Returns what's wrong with a dataset of two customers and this row.
fn problem_with(row: Str) -> Text {
  dataset = json.decode_strict<Dataset>("\{\"records\": [{customers}, {row}]}")
  _ = dataset.to_records() catch e { return "{e}" }
  "nothing"
}

fn order(rest: Str) -> Text {
  `{"id": "O-1", "kind": "order", "date": "2020-01-01", ` + rest + "}"
}

test "records that don't fit together are refused" {
  expect problem_with(order(`"owner": "C-1", "links": {"buyer": "C-1"}`)) == "nothing"
  expect problem_with(order(`"owner": "C-1", "links": {"buyer": "C-2"}`))
    == "record O-1 links to C-2, which is another customer's"
  expect problem_with(order(`"owner": "C-1", "links": {"ship_to": "A-1"}`))
    == "record O-1 links to A-1, which doesn't exist"
  expect problem_with(order(`"owner": "C-1", "fields": {"a": ""}, "links": {"a": "C-1"}`))
    == "record O-1 has a field and a link of one name"
  expect problem_with(order(each(`"owner": "C-3"`, `"owner": "O-1"`)))
    == "record O-1 has an owner that isn't a customer"
  expect problem_with(`{"id": "C-1", "kind": "address"}`) == "record C-1 appears twice"
}

test "each kind of record needs its own parts" {
  expect problem_with(`{"id": "O-1", "kind": "order", "owner": "C-1"}`)
    == "record O-1 needs an owner and a date"
  expect problem_with(order(`"fields": {}`)) == "record O-1 needs an owner and a date"
  expect problem_with(`{"id": "C-3", "kind": "customer"}`) == "record C-3 needs a date and no owner"
  expect problem_with(`{"id": "A-1", "kind": "address", "links": {"resident": "C-1"}}`)
    == "record A-1 is an address, which has no owner, date or links"
}

test "a hold on a misspelled id is refused" {
  dataset = Dataset { records: [], holds: [Hold { record: "O-1", ground: :litigation }] }
  expect dataset.to_records() fails BadRecord { id: "O-1", .. }
}
