// Carries out the requests that change the network, and words their replies.
import ./network { Network }
import ./protocol { Command }

pub fn run(edit network: Network, command: Command) -> Text {
  match command {
    :add(station) => "OK carrier={network.add_carrier(station)}"
  }
}
