// Signing in, typing mistakes, and the end of a connection.
import server/scenarios { checkpoint, send_sigterm, write_bytes }
import ./console { olga, paul, send, with_server }

with scenarios

test "nothing runs until an officer has signed in" {
  with_server(() => {
    for i, first in ["FIND Ben Vogel", "LOGIN wrong", "LOGIN", "", "LOGIN {olga}x"] {
      reply = write_bytes("stranger-{i}", "{first}\nLOGIN {olga}\nFIND Ben Vogel\n", 1s)
      expect reply.bytes() == "ERR denied: begin with LOGIN and an officer's token\n"
      expect reply.is_closed()
    }

    expect send("b", "login {paul}\r") == "OK signed in as paul; HELP lists the commands"
  })
}

test "an officer's typing mistake is explained, and the session goes on" {
  with_server(() => {
    expect send("a", "FNID Ben Vogel") == "ERR unknown: there's no such command; HELP lists them"
    expect send("a", "FIND") == "ERR usage: FIND name-or-email"
    expect send("a", "HELP").contains("FIND name-or-email")
    expect write_bytes("a", "QUIT\n", 1s).is_closed()
  })
}

test "a shutdown doesn't wait for an idle client" {
  with_server(() => {
    expect send("a", "FIND nobody") == "OK 0 found"
    since = checkpoint()
    send_sigterm()
    expect since.exit_codes() == [0]
    expect checkpoint().at - since.at < 1000
  })
}

test "a line may have 4,096 bytes, and a longer one closes the connection" {
  with_server(() => {
    longest = "FIND " + "a".repeat(4_091)
    expect send("a", longest) == "OK 0 found"
    reply = write_bytes("a", "{longest}a\n", 1s)
    expect reply.bytes() == "ERR long: the line is too long\n" and reply.is_closed()
  })
}
