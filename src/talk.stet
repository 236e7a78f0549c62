// Handles one connection: it reads each line, and sends the reply.
import net
import shared_state
import tasks
import server/listener
import ./commands
import ./layout { Layout }
import ./network { Shared }
import ./polls
import ./protocol

const max_line_size = 256

pub const options: listener.Options = listener.Options {
  shutdown_timeout: 4s,
  files_per_connection: 0,
  memory_per_connection: 1 << 20,  // The longest listing fits in this.
  limits: tasks.Limits { cpu: :per_slice(10s), memory: 32 << 20 },
}

pub fn handle_connection(edit connection: listener.Connection, site: Layout) {
  loop {
    connection.mark_idle()  // A shutdown doesn't wait for a connection that is between requests.
    line = connection.read_line(max_line_size)
    reply = respond(site, line) catch refusal {
      connection.send("ERR {refusal.name}\n")

      // The client may be speaking some other protocol, so don't run its later lines.
      if refusal is :unknown_command { return }
      continue
    }

    connection.send("{reply}\n")
  }
}

fn respond(site: Layout, line: [u8]) -> Text {
  match protocol.parse(site, line) {
    :command(command) =>
      shared_state.change(Shared, (state, _) => commands.run(edit state, command))
    :poll(poll) => shared_state.read(Shared, state => polls.answer(state, poll))
  }
}

pub fn send_goodbye(socket: net.Conn, reason: listener.EndReason) {
  match reason {
    :full => _ = Net.write(socket, "ERR server_full\n")
    :too_long => _ = Net.write(socket, "ERR line_too_long\n")
    :draining | :idle | :stopped(_) | :closed | :aborted => {}
  }
}
