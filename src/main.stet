// A simulated pneumatic tube network, which dispatch software drives over TCP. README.md has the
// protocol.
import cli
import net
import tasks
import server/listener
import ./layout_file
import ./network { Shared }
import ./talk
import ./ticker

// Simulates a hospital's pneumatic tube network.
data Options is cli.Cli {
  listen: net.Address,      // where clients connect
  speed: ticker.Speed = 1,  // simulated seconds for each real one, from 1 to 100
}

// The exit code is 2 for a bad option, and 1 for any other failure.
fn main() {
  options = cli.read<Options>("tubes")
  site = layout_file.parse(layout_file.hospital)
  with Shared = network.share(site) {
    has_listened = listener.serve(
      options.listen.host,
      options.listen.port,
      talk.options,
      port => Console.line("listening on {options.listen.line_with_port(port)}"),
      connection => talk.handle_connection(edit connection, site),
      talk.send_goodbye,
      background: () => ticker.run(options.speed),
    )
    if not has_listened { tasks.quit(1) }
  }
}
