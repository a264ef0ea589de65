// These tests run the real main on a simulated network, disk and clock, with the sample files.
import server/scenarios { checkpoint, power_loss, send_sigterm, start, write_bytes }

with scenarios

const sample_dataset: [u8] = embed "../sample/dataset.json"

const olga = "token-for-olga-0123456789"
const paul = "token-for-paul-0123456789"

// Starts the server, with Olga signed in on the connection "a".
fn with_server(scenario: fn()) {
  scenarios.run(
    main,
    settings: ["--port", "8090", "--dataset", "dataset.json", "OFFICERS=olga:{olga},paul:{paul}"],
    files: [("dataset.json", sample_dataset)],
    () => {
      sign_in("a")
      scenario()
    },
  )
}

// Sends a line on the named connection, which stays open. Returns the reply, which is empty if
// there wasn't one.
fn send(connection: Str, line: Str) -> Text {
  write_bytes(connection, "{line}\n", 10s).bytes().utf8_lossy().trim_end()
}

fn sign_in(connection: Str, token: Str = olga) {
  expect send(connection, "LOGIN {token}").starts_with("OK signed in")
}

test "nothing runs until an officer has signed in" {
  with_server(() => {
    for i, first in ["FIND Ben Vogel", "LOGIN wrong", "LOGIN", "", "LOGIN {olga}x"] {
      reply = write_bytes("stranger-{i}", "{first}\nLOGIN {olga}\nFIND Ben Vogel\n", 1s)
      expect reply.bytes() == "ERR denied: begin with LOGIN and an officer's token\n"
      expect reply.is_closed()
    }

    expect send("b", "login {paul}\r") == "OK signed in as paul; HELP lists the commands"
  })
}

test "an officer's typing mistake is explained, and the session goes on" {
  with_server(() => {
    expect send("a", "FNID Ben Vogel") == "ERR unknown: there's no such command; HELP lists them"
    expect send("a", "FIND") == "ERR usage: FIND name-or-email"
    expect send("a", "HELP").contains("FIND name-or-email")
    expect write_bytes("a", "QUIT\n", 1s).is_closed()
  })
}

test "a customer is found by a whole name or e-mail address, in any case" {
  with_server(() => {
    anna =
      `  C-1 name="Anna Krüger" email="anna.krueger@example.org" phone="+49 341 5550101" home->A-1`
    namesake = `  C-4 name="Anna Krüger" email="a.krueger@example.com" home->A-4`
    expect send("a", "find ANNA KRÜGER") == "{anna}\n{namesake}\nOK 2 found"
    expect send("a", "FIND anna.liest@example.net") == "{anna}\nOK 1 found"
    expect send("a", "FIND a.krueger@example.com") == "{namesake}\nOK 1 found"
    expect send("a", "FIND Anna") == "OK 0 found"
  })
}

test "the dataset is only read once" {
  with_server(() => {
    power_loss()
    scenarios.remove_file("dataset.json")
    start([])
    sign_in("b")
    expect send("b", "FIND Ben Vogel").ends_with("OK 1 found")
  })
}

test "a shutdown doesn't wait for an idle client" {
  with_server(() => {
    expect send("a", "FIND nobody") == "OK 0 found"
    since = checkpoint()
    send_sigterm()
    expect since.exit_codes() == [0]
    expect checkpoint().at - since.at < 1000
  })
}
