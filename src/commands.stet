// Carries out the requests that change the network, and words their replies.
import ./journeys { JourneyId, Order }
import ./layout { DockId }
import ./network { Network }
import ./polls
import ./protocol { Command, Send }
import ./refusal { Refusal }

pub fn run(edit network: Network, command: Command) -> Text {
  // Only ADD and REMOVE change the number of carriers, by one, and only if they're answered with
  // OK.
  claim network.parts.plant.carriers.size - old network.parts.plant.carriers.size == match command {
    :add(_) if succeeds => 1
    :remove(_) if succeeds => -1
    else => 0
  }

  // A SEND to another open station isn't refused if the rack has an empty that fits it.
  claim if command is :send(request)
      and request.from != request.to
      and not (old network.parts.closures).is_closed(request.to) {
    succeeds == any id, carrier in old network.parts.plant.carriers {
      carrier.place == :rack(request.from)
        and not (old network.parts.journeys.active).has(id)
        and (request.carrier else id) == id
    }
  }

  // A SEND that's answered with OK begins the journey that was asked for. It goes to a stand-in
  // only if the station that was named is closed.
  claim if succeeds and command is :send(request) {
    any id, journey in network.parts.journeys.active {
      Order { from, to, urgency, load, .. } = journey.order
      not (old network.parts.journeys.active).has(id)
        and (request.carrier else id) == id
        and request == Send { from, carrier: request.carrier, to: journey.asked, urgency, load }
        and (to == request.to or network.parts.closures.is_closed(request.to))
        and not network.parts.closures.is_closed(to)
    }
  }

  match command {
    :send(request) => return run_send(edit network, request)
    :unload(station) => return polls.listing(network.unload(station).map(id => "carrier={id}"))
    :add(station) => return "OK carrier={network.add_carrier(station)}"
    :redirect(journey, to) => return run_redirect(edit network, journey, to)
    :close(station, stand_in) =>
      return polls.listing(network.close(station, stand_in).map(id => "journey={id}"))
    :open(station) => network.open(station)
    :reserve(station, is_on) => network.set_reserve(station, is_on)
    :cancel(journey) => network.cancel(journey)
    :remove(carrier) => network.remove_carrier(carrier)
    :jam(stretch) => network.jam(stretch)
    :clear(stretch) => network.clear(stretch)
  }

  "OK"
}

fn run_send(edit network: Network, request: Send) -> Text {
  Send { from, urgency, load, .. } = request
  to = network.parts.closures.destination_for(request.to)
  carrier = request.carrier else network.empties_at(from).first() else fail Refusal.no_empties
  journey = network.send(Order { carrier, from, to, urgency, load }, request.to)
  forwarded = if to == request.to { "" } else { " to={network.parts.plant.site.docks[to].name}" }
  "OK journey={journey} carrier={carrier}{forwarded}"
}

fn run_redirect(edit network: Network, journey: JourneyId, asked: DockId) -> Text {
  to = network.redirect(journey, asked)
  "OK to={network.parts.plant.site.docks[to].name}"
}
