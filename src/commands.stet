// Carries out the requests that change the network, and words their replies.
import ./journeys { Order }
import ./network { Network }
import ./polls
import ./protocol { Command, Send }
import ./refusal { Refusal }

pub fn run(edit network: Network, command: Command) -> Text {
  match command {
    :send(request) => run_send(edit network, request)
    :unload(station) => polls.listing(network.unload(station).map(id => "carrier={id}"))
    :add(station) => "OK carrier={network.add_carrier(station)}"
    :jam(stretch) => {
      network.jam(stretch)
      "OK"
    }
    :clear(stretch) => {
      network.clear(stretch)
      "OK"
    }
  }
}

fn run_send(edit network: Network, request: Send) -> Text {
  Send { from, to, urgency, load, .. } = request
  carrier = request.carrier else network.empties_at(from).first() else fail Refusal.no_empties
  journey = network.send(Order { carrier, from, to, urgency, load })
  "OK journey={journey} carrier={carrier}"
}
