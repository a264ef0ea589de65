// Whom a letter is addressed to.
import tasks
import server/scenarios
import ../samples
import ./console {
  confirm, first_letter, first_start, import_file, import_rows, imported, letter_in, paul,
  plan_code, sample_export, send, sign_in, start_shop, unaddressed, verified_request, with_server,
}

with scenarios

test "each resident of a shared address gets a letter in their own name" {
  with_server(() => {
    id = verified_request("C-1")
    expect plan_code(id) == "523ed2b89299"
    expect letter_in(confirm(id)).starts_with(`
      Anna Krüger
      Lindenweg 12
      04109 Leipzig
      E-mail: anna.krueger@example.org

      Date: 2027-01-08
      Reference: REQ-1, customer number C-1

      Dear Anna Krüger,

      We have dealt with your request
      `)

    ben = first_letter("C-2")
    expect ben.starts_with(
      "Ben Vogel\nLindenweg 12\n04109 Leipzig\nE-mail: ben.vogel@example.org\n"
    )
    expect ben.contains("\nDear Ben Vogel,\n") and not ben.contains("Krüger")
  })
}

test "an imported customer's letter is addressed too" {
  with_server(() => {
    _ = import_file(sample_export)
    expect first_letter("C-5")
      .starts_with("Dana Roth\nSalzgasse 4\n01067 Dresden\nE-mail: dana.roth@example.org\n")
  })
}

test "an order's recipient and address don't stand in for a blank name and a missing home" {
  with_server(() => {
    account = samples.row("C-6", fields: [("name", "   "), ("email", "c6@example.org")])
    expect import_rows([account, samples.owned("O-6", "C-6", "A-1")]) == imported(2, 0, 0, 0)
    letter = first_letter("C-6")
    expect letter.starts_with("E-mail: c6@example.org\n\nDate: 2027-01-08\n")
    expect letter.contains("\nDear customer,\n")
  })
}

test "a name stays on one line, whatever is in it and however long it is" {
  long = "Eva ".repeat(50) + "Roth"
  (name, shown): (Text, Text) = each((" Eva\nOK \t Roth ", "Eva OK Roth"), (long, long))
  with_server(() => {
    _ = import_rows([samples.row("C-7", fields: [("name", name)])])
    letter = first_letter("C-7")
    expect letter.starts_with("{shown}\n\nDate: 2027-01-08\n")
    expect letter.contains("\nDear {shown},\n")
  })
}

test "with nothing in the account to address it by, a letter begins with its date" {
  with_server(() => {
    _ = import_rows([
      samples.row("C-8", fields: [("phone", "+49 341 5550108")]),
      samples.row("M-8", "C-8", fields: [("email", "c8@example.org")]),
    ])
    expect first_letter("C-8") == `
      Date: 2027-01-08
      Reference: REQ-1, customer number C-8

      Dear customer,

      We have dealt with your request of 2027-01-08 to erase your personal data
      (Art. 17 GDPR).

      We have erased:
        - your account: phone
        - 1 subscription: email

      We keep your customer number, a copy of this letter without your name or
      address, and a log of our steps, to show that we handled your request. You
      may complain to a data protection authority (Art. 77 GDPR) or go to court
      (Art. 79 GDPR).

      Yours sincerely,
      The privacy office
      `
  })
}

test "when officers confirm for namesakes at once, each plan gives one letter with its own address" {
  with_server(() => {
    for name in ["b", "c"] { sign_in(name, paul) }
    anna = "CONFIRM REQ-1 {plan_code(verified_request("C-1"))}"
    namesake = "CONFIRM REQ-2 {plan_code(verified_request("C-4"))}"
    sent = [("a", anna), ("b", namesake), ("c", anna)]
    replies = simulate(only: [], () => tasks.map(sent, ((name, line)) => send(name, line)))
    tops = replies.map(reply => Text(letter_in(reply).cut_text("Date: ").0))
    expect tops[1] == "Anna Krüger\nRebgasse 21\n79098 Freiburg\nE-mail: a.krueger@example.com\n\n"
    expect [tops[0], tops[2]].sorted()
      == ["", "Anna Krüger\nLindenweg 12\n04109 Leipzig\nE-mail: anna.krueger@example.org\n\n"]
  })
}

// ## Follow-ups

test "a follow-up is addressed while the account is held, and not once it's erased" {
  with_server(() => {
    top = "Anna Krüger\nRebgasse 21\n79098 Freiburg\nE-mail: a.krueger@example.com\n\nDate: "
    _ = send("a", "HOLD C-4 tax_audit")
    expect first_letter("C-4").starts_with(top)
    _ = send("a", "RELEASE HOLD-2")
    expect letter_in(confirm("REQ-1")).starts_with(top)

    // Someone else lives at her address by now, and her namesake is still a customer.
    _ = import_rows([
      samples.owned("M-5", "C-4"),
      samples.customer("C-5", "A-4"),
      samples.address("A-4"),
    ])
    last = confirm("REQ-1")
    expect last == unaddressed(last)
  })
}

test "a restricted name or home addresses no follow-up, though a late order goes to that home" {
  with_server(() => {
    retains_account = samples.policy_file.replace(
      `"order", "fields": ["items", "recipient"], "years": 2`,
      `"customer", "fields": ["name", "home"], "years": 10`,
    )
    start_shop("{first_start} --imports exports", "other", retains_account)
    expect first_letter("C-2").starts_with("Ben Vogel\nLindenweg 12\n")
    _ = import_rows([samples.owned("O-5", "C-2", "A-1")])
    expect send("a", "INSPECT REQ-1").contains(`street="Lindenweg 12"`)
    second = confirm("REQ-1")
    expect second == unaddressed(second)
  })
}
