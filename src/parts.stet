// The parts that make up a network.
//
// A change takes several steps, and Network's claims only hold again after the last. So the steps
// take these parts, which have no claims of their own, and each says what it needs of them.
import ./blowers { Blowers }
import ./closures { Closures }
import ./dispatch { is_in_hand }
import ./journeys { Hold, Journeys, Order }
import ./layout { DockId, ZoneId }
import ./outages { Outages }
import ./plant { CarrierId, Plant }
import ./vacancies { are_stations, is_full_for }

part proofs/parts

pub data Parts {
  plant: Plant,
  blowers: Blowers = Blowers(),
  journeys: Journeys = Journeys(),
  outages: Outages = Outages(),
  closures: Closures = Closures(),
  reserved: Set<DockId> = Set(),        // The stations whose reserve is on.
  holds: Map<CarrierId, Hold> = Map(),  // Why each waiting carrier is waiting.
}

// Whether all the parts tell the same story. Each step of a change needs this, and keeps it.
pub spec fn Parts.is_in_step(self) -> Bool {
  @fits_its_layout()
    and @tracks_all_carriers()
    and every _, journey in @journeys.active { is_in_hand(@plant, journey.order) }
}

// Whether the reserves and the outages name only the layout's own stations and zones.
pub spec fn Parts.fits_its_layout(self) -> Bool {
  are_stations(@plant.site.value, @reserved) and @outages.rely_only_on_zones_of(@plant.site.value)
}

// Whether each carrier that's under way has a journey, and in a tube, a run with that load.
pub spec fn Parts.tracks_all_carriers(self) -> Bool {
  @blowers.follows(@plant)
    and every id, journey in @journeys.active { journey.order.carrier == id }
    and every id, carrier in @plant.carriers { carrier.legs.is_empty() or @journeys.active.has(id) }
    and every _, run in @blowers.runs {
      @journeys.active.get(run.carrier) is some(journey) and journey.order.load == run.load
    }
}

// Whether each waiting carrier has a reason, and any zone that it names is as the reason says.
pub spec fn Parts.is_explained_by(self, holds: Map<CarrierId, Hold>) -> Bool {
  every id, carrier in @plant.carriers {
    carrier.place is :tube(_) or not @journeys.active.has(id) or holds.has(id)
  }
    and every _, hold in holds {
      match hold {
        :zone_busy(zone) => @blowers.runs.get(zone) is some(run) and not run.is_missing
        :zone_blocked(zone) => @blowers.runs.get(zone) is some(run) and run.is_missing
        :no_room(dock) | :closed(dock) => Int(dock) < @plant.site.docks.size
      }
    }
}

// A carrier in a bay waits only while its next zone has a carrier in it. If no zone has one, then
// each journey is waiting for its own bin to have room for it, or for its destination to open.
pub spec fn Parts.has_no_deadlock(self) -> Bool {
  every _, carrier in @plant.carriers {
    if carrier.legs.first() is some(next) { @blowers.runs.has(next.zone) }
  }
    and (not @blowers.runs.is_empty() or every _, journey in @journeys.active {
      is_full_for(@plant, journey.order, @reserved) or @closures.is_closed(journey.order.to)
    })
}

// Whether each journey that has left for a closed station had already left for it before.
pub spec fn Parts.sent_none_to_closed_since(self, before: Parts) -> Bool {
  every id, journey in @journeys.active {
    if @closures.is_closed(journey.order.to) and @has_left(id) {
      before.has_left(id) and before.journeys.active.get(id) == journey
    }
  }
}

// Whether each load that's waiting for a closed station has no stand-in that it could go to.
pub spec fn Parts.misses_no_detour(self) -> Bool {
  every id, journey in @journeys.active {
    @has_left(id) or @closures.has_no_detour(journey.order.from, journey.order.to)
  }
}

// This is kept apart from `Carrier.has_left`, so that a slip in the code can't also be in a claim.
pub spec fn Parts.has_left(self, id: CarrierId) -> Bool {
  @plant.carriers.get(id) is some(carrier) and not carrier.legs.is_empty()
}
