// Opening, checking and canceling a request, and the lists of what was done.
import tasks
import server/scenarios
import ./console { log, olga, paul, send, sign_in, with_server }

with scenarios

test "a request records its checks, and the log says who did what" {
  with_server(() => {
    sign_in("b", paul)
    expect send("a", "OPEN C-1") == "OK opened REQ-1 for C-1"
    expect send("a", "VERIFY REQ-1 email_reply passed").starts_with("OK")
    expect send("b", "VERIFY REQ-1 postident failed").starts_with("OK")
    expect send("a", "REQUESTS") == "  REQ-1 C-1 opened 2027-01-08 failed\nOK 1 listed"
    expect send("b", "CANCEL REQ-1") == "OK canceled REQ-1"
    expect send("a", "VERIFY REQ-1 postident passed") == "ERR closed: the request has ended"
    expect send("a", "OPEN C-1") == "OK opened REQ-2 for C-1"
    expect log("a") == [
      "olga opened REQ-1 for C-1",
      "olga checked the identity for REQ-1 by email_reply: passed",
      "paul checked the identity for REQ-1 by postident: failed",
      "paul canceled REQ-1",
      "olga opened REQ-2 for C-1",
    ]
  })
}

test "a request has to name a customer, and a check has to name a method" {
  with_server(() => {
    for id in ["O-1", "C-9"] {
      expect send("a", "OPEN {id}") == "ERR missing: there's no such customer"
    }

    expect send("a", "CANCEL REQ-1") == "ERR missing: there's no such request"
    expect send("a", "VERIFY REQ-1 L01X00T47 passed").starts_with("ERR usage: VERIFY")
    expect send("a", "VERIFY REQ-1 postident maybe").starts_with("ERR usage: VERIFY")
    expect log("a").is_empty()
  })
}

test "when two officers open a request for one customer, only one succeeds" {
  with_server(() => {
    sign_in("b", paul)
    replies = simulate(only: [], () => tasks.map(["a", "b"], name => send(name, "OPEN C-2")))
    expect replies.sorted()
      == ["ERR exists: this customer already has REQ-1", "OK opened REQ-1 for C-2"]
  })
}

test "a long list comes in pages" {
  with_server(() => {
    _ = send("a", "OPEN C-1" + "\nVERIFY REQ-1 postident failed".repeat(100))
    expect send("a", "LOG").ends_with("OK 100 listed, more after 100")
    expect send("a", "LOG 1").ends_with("OK 100 listed")
    expect send("a", "LOG 100").starts_with("  101 2027-01-08T")
    expect send("a", "REQUESTS REQ-1") == "OK 0 listed"
  })
}
