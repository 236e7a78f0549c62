// A simulated pneumatic tube network, which dispatch software drives over TCP. README.md has the
// protocol.
import cli
import io
import net
import tasks
import server/config
import server/listener
import ./blowers
import ./layout { Layout }
import ./layout_file
import ./network { Shared }
import ./plant
import ./talk
import ./ticker

// The only way that a carrier moves along a tube is by the step that waits until it's due.
claim never uses plant.Plant.step except [blowers.Blowers.move_on]

const max_layout_size = 1 << 20

// Simulates a hospital's pneumatic tube network.
data Options is cli.Cli {
  listen: net.Address,      // where clients connect
  layout: cli.File?,        // the network to simulate, in place of the built-in hospital
  speed: ticker.Speed = 1,  // simulated seconds for each real one
}

fn load_layout(file: cli.File?) -> Layout {
  claim if succeeds { result.is_sound() and result.has_a_station() }

  text: Text = match file {
    some(given) => io.read_text(given.path(), max_layout_size)
    none => layout_file.hospital
  }

  layout_file.parse(text) catch e { fail config.exit_error(2, "{e}") }
}

// The exit code is 2 for a bad option or a mistake in the layout, and 1 for any other failure.
fn main() {
  options = cli.read<Options>("tubes")
  site = load_layout(options.layout)
  with Shared = network.share(site) {
    has_listened = listener.serve(
      options.listen.host,
      options.listen.port,
      talk.options,
      port => Console.line("listening on {options.listen.line_with_port(port)}"),
      connection => talk.handle_connection(edit connection, site),
      talk.send_goodbye,
      background: () => ticker.run(options.speed),
    )
    if not has_listened { tasks.quit(1) }
  }
}
