// Handles one connection: it reads each line, and sends the reply.
import net
import tasks
import server/listener
import ./layout { Layout }
import ./polls

const max_line_size = 256

pub const options: listener.Options = listener.Options {
  shutdown_timeout: 4s,
  files_per_connection: 0,
  limits: tasks.Limits { cpu: :per_slice(10s), memory: 32 << 20 },
}

pub fn handle_connection(edit connection: listener.Connection, site: Layout) {
  loop {
    connection.mark_idle()  // A shutdown doesn't wait for a connection that is between requests.
    line = connection.read_line(max_line_size)

    // A line that isn't a command closes the connection, since the client may be speaking some
    // other protocol.
    if line != "STRETCHES" { return connection.send("ERR unknown_command\n") }
    connection.send("{polls.stretches(site)}\n")
  }
}

pub fn send_goodbye(socket: net.Conn, reason: listener.EndReason) {
  match reason {
    :full => _ = Net.write(socket, "ERR server_full\n")
    :too_long => _ = Net.write(socket, "ERR line_too_long\n")
    :draining | :idle | :stopped(_) | :closed | :aborted => {}
  }
}
