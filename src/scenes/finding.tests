// Which customers FIND matches, and what it shows of them.
import server/scenarios
import ../samples
import ./console {
  confirm, first_start, headings, import_rows, send, start_shop, verified_request, with_server,
}

with scenarios

test "a customer is found by a whole name or e-mail address, in any case" {
  with_server(() => {
    anna =
      `  C-1 name="Anna Krüger" email="anna.krueger@example.org" phone="+49 341 5550101" home->A-1`
    namesake = `  C-4 name="Anna Krüger" email="a.krueger@example.com" home->A-4`
    expect send("a", "find ANNA KRÜGER") == "{anna}\n{namesake}\nOK 2 found"
    expect send("a", "FIND anna.liest@example.net") == "{anna}\nOK 1 found"
    expect send("a", "FIND a.krueger@example.com") == "{namesake}\nOK 1 found"
    expect send("a", "FIND Anna") == "OK 0 found"
  })
}

test "FIND neither matches nor shows a restricted value" {
  with_server(() => {
    retains_email = samples.policy_file.replace(
      `"order", "fields": ["items", "recipient"], "years": 2`,
      `"customer", "fields": ["email", "home"], "years": 10`,
    )
    start_shop(
      first_start,
      "other",
      retains_email.replace(`"delete": ["name", `, `"keep": ["name"], "delete": [`),
    )
    _ = confirm(verified_request("C-2"))
    expect send("a", "FIND ben.vogel@example.org") == "OK 0 found"
    expect send("a", "FIND Ben Vogel") == `
        C-2 name="Ben Vogel" email (restricted until 2030-06-01) home (restricted until 2030-06-01)
      OK 1 found
      `
  })
}

// These are the names of C-6 to C-9.
const tricky_names: List<Text> = ["Cem Yıldız", "İpek Işık", "Anna  Meier", "Eva\u{a0}Roth"]

pub fn expect_tricky_names_found() {
  for (typed, ids) in [
    ("CEM YILDIZ", "C-3 C-6"),
    ("cem yıldız", "C-3 C-6"),
    ("İPEK IŞIK", "C-7"),
    ("ipek ışık", "C-7"),
    ("ipek isik", ""),
    ("Anna Meier", "C-8"),
    ("Eva Roth", "C-9"),
    ("\u{2003}Eva \tRoth\u{a0}", "C-9"),
  ] {
    expect headings(send("a", "FIND {typed}")).map(line => Text(line.cut(' ').0)).join(" ") == ids
  }
}

test "a name is found with any I and any white space" {
  with_server(() => {
    for n, name in tricky_names {
      _ = import_rows([samples.customer("C-{6 + n}", "A-1", name)])
    }

    expect_tricky_names_found()
  })
}
