// Handles one connection: it signs the officer in, and then runs each line and sends the reply.
import cores
import error
import io
import json
import net
import server/auth_throttle
import server/config
import server/listener
import server/rules
import ./calendar
import ./commands
import ./dataset { Dataset, Offer }
import ./policy { Policy }
import ./protocol { Command, ImportName, Query, Reply, Unfinished }
import ./purge
import ./queries
import ./rejection { Rejection }
import ./state { database }

const max_line_size = 4_096

pub const options: listener.Options = listener.Options { idle_timeout: 15m, shutdown_timeout: 10s }

pub fn handle_connection(
  edit connection: listener.Connection,
  officers: config.Tokens,
  policy: Policy,
  import_folder: Path?,
) {
  officer = sign_in(edit connection, officers) else return
  loop {
    line = next_line(edit connection)
    reply = respond(line, officer, policy, import_folder) catch e {
      match e {
        Rejection(reason) => connection.send(reason.reply())
        Unfinished(erasure) => connection.send(erasure.reply())
        listener.EndReason(reason) => fail reason
        error.Error(failure) => {
          Log.line("can't save a change: {failure}")
          connection.send("ERR down: that may not have been saved; check, and send it again\n")
        }
      }

      continue
    }

    some(answer) = reply else return connection.send("OK goodbye\n")
    connection.send(answer.text())
  }
}

// Returns none if the officer has quit.
fn respond(line: [u8], officer: Str, policy: Policy, import_folder: Path?) -> Reply? {
  match protocol.parse(line) {
    :help => protocol.help()
    :quit => none
    :query(query) => run_query(query, policy)
    :command(command) => run_command(command, officer, policy)
    :import(name) => run_command(:import(read_offer(import_folder, name)), officer, policy)
  }
}

// The file is read before the change begins, so that other officers can work meanwhile.
fn read_offer(import_folder: Path?, name: ImportName) -> Frozen<Offer> {
  folder = import_folder else fail Rejection.no_imports
  contents = io.read("{folder}/{name}.json") catch e {
    fail Rejection.bad_file("it can't be read: {e.reason}")
  }

  cores.compute(() => Frozen.of(parse_offer(contents))) else fail listener.EndReason.aborted
}

// A JSON error's text leaves out a value that stands where a key should. Its `path` wouldn't.
fn parse_offer(contents: [u8]) -> Offer {
  // allow(mass-assignment): the file is the operator's, and gives the whole of each hold
  given = json.decode_strict<Dataset>(contents) catch e { fail Rejection.bad_file("{e}") }
  given.to_offer() catch bad { fail Rejection.bad_record(bad) }
}

fn run_query(query: Query, policy: Policy) -> Reply {
  state = database.state()
  if query is :letter(_, _) { purge.catch_up_with(state) }
  today = calendar.day_of(Clock.now())

  // This lets other officers work during a long query, such as DUE.
  cores.compute(() => queries.run(state, query, policy, today)) else fail listener.EndReason.aborted
}

// Returns once the change is on disk.
fn run_command(command: Command, officer: Str, policy: Policy) -> Reply {
  answer = database.change(
    rules.no_caller(),
    (state, tx) => commands.run(edit state, edit tx, command, policy, officer),
  )

  match take answer {
    :plain(reply) => reply
    :erased(reply, recipient) => {
      // If the letter can't be shown yet, the officer still gets its address, which a repeat lacks.
      purge.catch_up_with(database.state()) catch e {
        Log.line("can't yet remove erased data from the disk: {e}")
        fail Unfinished { address: recipient.lines() }
      }

      reply
    }
    :repeated(reply) => {
      purge.catch_up_with(database.state())
      reply
    }
  }
}

fn next_line(edit connection: listener.Connection) -> List<u8> {
  connection.mark_idle()  // A shutdown doesn't wait for a connection that is between commands.
  connection.read_line(max_line_size)
}

// Returns the officer's name. A client gets one try, and it has to be the first line, so that
// nothing that speaks another protocol can reach a command.
fn sign_in(edit connection: listener.Connection, officers: config.Tokens) -> Text? {
  outcome: auth_throttle.Outcome<Text> = match protocol.parse_login(next_line(edit connection)) {
    some(token) => auth_throttle.verify_token_text(connection.socket, token, officers)
    none => :invalid
  }

  match outcome {
    :valid(officer) => {
      connection.send("OK signed in as {officer}; HELP lists the commands\n")
      return officer
    }
    :invalid => connection.send("ERR denied: begin with LOGIN and an officer's token\n")
    :try_later => connection.send("ERR busy: try again later\n")
  }

  none
}

pub fn send_goodbye(socket: net.Conn, reason: listener.EndReason) {
  match reason {
    :full => _ = Net.write(socket, "ERR busy: the server is full\n")
    :idle => _ = Net.write(socket, "ERR idle: the session has timed out\n")
    :too_long => _ = Net.write(socket, "ERR long: the line is too long\n")
    :draining | :stopped(_) | :closed | :aborted => {}
  }
}
