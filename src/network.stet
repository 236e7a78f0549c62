// The whole simulation, which all connections share, and the changes that a client can make to it.
// A change runs on a draft, so one that's refused leaves no trace.
import shared_state { SharedState }
import ./layout { DockId, Layout, max_carriers }
import ./plant { CarrierId, Plant }
import ./refusal { Refusal }

pub shared port Shared = SharedState<Network>

pub type Network { pub readonly plant: Plant }

// Starts with each station's stock of empties on its rack.
pub fn Network.new(site: Layout) -> Network {
  var plant = Plant(site)
  for station: DockId, dock in site.docks {
    :station(_, stock) = dock.kind else continue
    for _ in 0..stock { _ = plant.add(station) }
  }

  Network { plant }
}

pub fn share(site: Layout) -> SharedState<Network> { shared_state.new(Network(site)) }

pub fn Network.add_carrier(edit self, station: DockId) -> CarrierId {
  if @plant.carriers.size >= max_carriers { fail Refusal.too_many_carriers }
  @plant.add(station)
}
