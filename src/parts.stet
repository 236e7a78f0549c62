// The parts that make up a network.
//
// A change takes several steps, and Network's claims only hold again after the last. So the steps
// take these parts, which have no claims of their own, and each says what it needs of them.
import ./blowers { Blowers }
import ./closures { Closures }
import ./dispatch { Hold }
import ./empties { Outages }
import ./journeys { Journeys }
import ./launching { Snapshot }
import ./layout { DockId }
import ./plant { CarrierId, Plant }

pub data Parts {
  plant: Plant,
  blowers: Blowers = Blowers(),
  journeys: Journeys = Journeys(),
  outages: Outages = Map(),
  closures: Closures = Closures(),
  reserved: Set<DockId> = Set(),        // The stations whose reserve is on.
  holds: Map<CarrierId, Hold> = Map(),  // Why each waiting carrier is waiting.
}

pub spec fn Parts.snapshot(self) -> Snapshot { launching.snapshot(@plant, @blowers, @journeys) }
