import json
import ./dataset { Dataset }
import ./samples { sample_state }

test "namesakes and neighbors each get their own account's values" {
  state = sample_state()
  expect look_up(state, "C-1").lines()
    == ["Anna Krüger", "Lindenweg 12", "04109 Leipzig", "E-mail: anna.krueger@example.org"]
  expect look_up(state, "C-2").lines()
    == ["Ben Vogel", "Lindenweg 12", "04109 Leipzig", "E-mail: ben.vogel@example.org"]
  expect look_up(state, "C-4").lines()
    == ["Anna Krüger", "Rebgasse 21", "79098 Freiburg", "E-mail: a.krueger@example.com"]
}

test "nothing is taken from any record but the account and its home address" {
  account = each(
    `"links": {"home": "O-1"}`,
    `"links": {"name": "O-1", "email": "A-1", "office": "A-1"}`,
    `"fields": {"home": "A-1", "street": "Neuer Weg 1", "town": "Kiel"}`,
  )
  file = `
    {"records": [
      {"id": "C-1", "kind": "customer", "date": "2026-12-20", ACCOUNT},
      {"id": "O-1", "kind": "order", "owner": "C-1", "date": "2026-12-20", DECOYS,
       "links": {"home": "A-1"}},
      {"id": "A-1", "kind": "address", DECOYS}
    ]}
    `
  decoys = `"fields": {"name": "a", "street": "b", "town": "c", "email": "d"}`
  given = json.decode<Dataset>(file.replace("ACCOUNT", account).replace("DECOYS", decoys))
  var state = State.new()
  state.load(given.to_records(), [])
  expect look_up(state, "C-1") == Addressee {}
}

test "a line is left out if its value is missing or comes out empty" {
  blank = Addressee { name: "   ", street: "", town: " 24103\nKiel", email: "\t\u{0}" }
  expect blank.lines() == ["24103 Kiel"] and blank.greeting() == "Dear customer,"
  expect Addressee {}.lines() == [] and Addressee {}.greeting() == "Dear customer,"
}

test "a run of white space or control characters becomes one space, and none at an end" {
  gap = each(" ", " \r\n\t ", "\u{0}", "\u{1b}\u{7f}", "\u{9b}", "\u{a0}", "\u{2028}", "\u{202e}")
  value = "{gap}a{gap}ü{gap}"
  messy = Addressee { name: value, street: value, town: value, email: value }
  expect messy.lines() == ["a ü", "a ü", "a ü", "E-mail: a ü"] and messy.greeting() == "Dear a ü,"
}

test "a value keeps every other character, even a joiner that a name is spelled with" {
  name = "Ali\u{200c}reza \"O'Neil\" \\ Kru\u{308}ger"
  expect Addressee { name }.lines() == [name]
}
