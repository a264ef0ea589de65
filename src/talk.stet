// Handles one connection: it reads each line, runs it, and sends the reply.
import net
import server/listener
import ./protocol
import ./queries
import ./state { database }

const max_line_size = 4_096

pub const options: listener.Options = listener.Options { idle_timeout: 15m, shutdown_timeout: 10s }

pub fn handle_connection(edit connection: listener.Connection) {
  loop {
    connection.mark_idle()  // A shutdown doesn't wait for a connection that is between commands.
    line = connection.read_line(max_line_size)
    query = protocol.parse(line) catch e { return connection.send(e.reply()) }
    connection.send(queries.run(database.state(), query).text())
  }
}

pub fn send_goodbye(socket: net.Conn, reason: listener.EndReason) {
  match reason {
    :full => _ = Net.write(socket, "ERR busy: the server is full\n")
    :idle => _ = Net.write(socket, "ERR idle: the session has timed out\n")
    :too_long => _ = Net.write(socket, "ERR long: the line is too long\n")
    :draining | :stopped(_) | :closed | :aborted => {}
  }
}
