// Decides which waiting carriers to launch. It only proposes, and the plant checks each launch.
import ./journeys { Journey }
import ./layout { DockId, ZoneId }
import ./plant { CarrierId, Plant }
import ./routes { Leg }

// Why a carrier is waiting.
pub type Hold = zone_busy(ZoneId) | no_room(DockId)

pub data Launch { carrier: CarrierId, route: List<Leg> }

pub type Plan {
  pub readonly launches: List<Launch> = [],
  pub readonly holds: Map<CarrierId, Hold> = Map(),
  busy_zones: Set<ZoneId> = Set(),
  free_places: SideTable<DockId, Int>,
}

// Serves the journeys by urgency, and then in the order that they were sent.
pub fn plan(plant: Plant, journeys: [Journey]) -> Plan {
  var plan = Plan(plant)
  for journey in journeys.sorted_by(each => (Int(each.order.urgency), each.id)) {
    id = journey.order.carrier
    carrier = plant.carriers[id]
    match carrier.place {
      :rack(from) =>
        plan.leave_station(id, routes.between(plant.site.value, from, journey.order.to))
      :dock(_) => plan.leave_bay(id, carrier.legs)
      :tube(_) => {}
    }
  }

  plan
}

fn Plan.new(plant: Plant) -> Plan {
  var plan = Plan { free_places: SideTable.filled_by(plant.site.docks, dock => Int(dock.places)) }
  for _, carrier in plant.carriers {
    for leg in carrier.legs { plan.free_places[leg.to] -= 1 }
    match carrier.place {
      :dock(dock) => plan.free_places[dock] -= 1
      :tube(position) => _ = plan.busy_zones.add(position.zone)
      :rack(_) => {}
    }
  }

  plan
}

// Returns what keeps a carrier from setting out on this route. A full bin is named before a bay.
fn Plan.hold(self, route: [Leg]) -> Hold? {
  if route.last_where(leg => @free_places[leg.to] == 0) is some(full) { return :no_room(full.to) }
  if @busy_zones.has(route[0].zone) { :zone_busy(route[0].zone) } else { none }
}

fn Plan.leave_station(edit self, carrier: CarrierId, route: [Leg]) {
  if @hold(route) is some(hold) {
    @holds[carrier] = hold
    return
  }

  for leg in route { @free_places[leg.to] -= 1 }
  @launch(carrier, route)
}

// A carrier in a bay has booked its places already, so all that it needs is the blower.
fn Plan.leave_bay(edit self, carrier: CarrierId, route: [Leg]) {
  zone = route[0].zone
  if @busy_zones.has(zone) { @holds[carrier] = :zone_busy(zone) } else { @launch(carrier, route) }
}

fn Plan.launch(edit self, carrier: CarrierId, route: [Leg]) {
  @busy_zones.add(route[0].zone)
  @launches.push(Launch { carrier, route })
}
