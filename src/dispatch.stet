// Decides which waiting carriers to launch. It only proposes, and the plant checks each launch.
import ./journeys { Order }
import ./layout { DockId, ZoneId }
import ./plant { Carrier, CarrierId, Plant }
import ./routes { Leg }

// Why a carrier is waiting.
pub type Hold = zone_busy(ZoneId) | zone_blocked(ZoneId) | no_room(DockId)

pub data Launch { order: Order, route: List<Leg> }

pub type Plan {
  pub readonly launches: List<Launch> = [],
  pub readonly holds: Map<CarrierId, Hold> = Map(),
  busy_zones: Set<ZoneId> = Set(),
  blocked_zones: Set<ZoneId>,
  // The places that aren't held by a carrier that a jam has stranded.
  usable_places: SideTable<DockId, Int>,
  // The places that aren't held by any carrier, or set aside earlier in this plan.
  free_places: SideTable<DockId, Int>,
  // For each dock, the carriers that hold a place in it and are waiting in some bay, in turn.
  holders: Map<DockId, List<Order>> = Map(),
  // The carriers in bays that have had their turn.
  served: Set<CarrierId> = Set(),
}

pub fn Plan.new(plant: Plant, blocked_zones: Set<ZoneId>) -> Plan {
  places = SideTable<DockId, Int>.filled_by(plant.site.docks, dock => Int(dock.places))
  var plan = Plan { blocked_zones, usable_places: places, free_places: places }
  for _, carrier in plant.carriers {
    subtract_bookings(edit plan.free_places, carrier.legs)
    if plan.is_stranded(carrier) { subtract_bookings(edit plan.usable_places, carrier.legs) }
    match carrier.place {
      :tube(position) => plan.busy_zones.add(position.zone)
      :dock(dock) => {
        plan.free_places[dock] -= 1
        if carrier.legs.first() is some(next) and blocked_zones.has(next.zone) {
          plan.usable_places[dock] -= 1
        }
      }
      :rack(_) => {}
    }
  }

  plan
}

// Serves the orders by urgency, and otherwise as they're listed.
pub fn Plan.serve(edit self, plant: Plant, orders: [Order]) {
  line = orders.sorted_by(order => Int(order.urgency))
  for order in line {
    carrier = plant.carriers[order.carrier]
    :dock(bay) = carrier.place else continue
    @holders.get_or_insert(bay, []).push(order)
    for leg in carrier.legs { @holders.get_or_insert(leg.to, []).push(order) }
  }

  for order in line {
    match plant.carriers[order.carrier].place {
      :rack(_) => @leave_station(plant, order)
      :dock(_) => @leave_bay(plant, order)
      :tube(_) => {}
    }
  }
}

// Whether a carrier that's under way can't finish until a jam is cleared.
pub fn Plan.is_stranded(self, carrier: Carrier) -> Bool {
  carrier.legs.any(leg => @blocked_zones.has(leg.zone))
}

pub fn Plan.has_room(self, dock: DockId) -> Bool { @free_places[dock] > 0 }

fn subtract_bookings(edit places: SideTable<DockId, Int>, legs: [Leg]) {
  for leg in legs { places[leg.to] -= 1 }
}

// Returns what keeps a carrier off a route that no jam affects. A full bin is named before a bay.
fn Plan.hold(self, route: [Leg]) -> Hold? {
  if route.last_where(leg => not @has_room(leg.to)) is some(full) { return :no_room(full.to) }
  @hold_by_zone(route[0].zone)
}

pub fn Plan.hold_by_jam(self, route: [Leg]) -> Hold? {
  if route.first_where(leg => @blocked_zones.has(leg.zone)) is some(blocked) {
    return :zone_blocked(blocked.zone)
  }

  full = try route.first_where(leg => @usable_places[leg.to] == 0)
  :no_room(full.to)
}

fn Plan.hold_by_zone(self, zone: ZoneId) -> Hold? {
  if @blocked_zones.has(zone) { return :zone_blocked(zone) }
  if @busy_zones.has(zone) { :zone_busy(zone) } else { none }
}

fn Plan.leave_station(edit self, plant: Plant, order: Order) {
  route = routes.between(plant.site.value, order.from, order.to)

  // A jam or a full bin may last for hours, so a carrier that's held by one keeps no bay for
  // itself.
  if @hold_by_jam(route) is some(jam) {
    @holds[order.carrier] = jam
    return
  }

  needed = if @has_room(order.to) { route[..] } else { route.last_items(1) }
  for leg in needed { @make_way(plant, leg.to) }
  hold = @hold(route) else return @book_and_launch(order, route)
  @holds[order.carrier] = hold

  // Those who are later in line mustn't take a place that this carrier needs. Otherwise a long
  // route's places and its blower might never all be free at once.
  for leg in needed {
    if @has_room(leg.to) { @free_places[leg.to] -= 1 }
  }
}

// If a dock has no room, whoever holds a place in it takes the current turn, to get out of the way.
fn Plan.make_way(edit self, plant: Plant, dock: DockId) {
  if @has_room(dock) { return }
  holders = @holders.swap_remove(dock) else return
  for order in holders { @leave_bay(plant, order) }
}

// A carrier in a bay has booked its places already, so all that it needs is the blower.
fn Plan.leave_bay(edit self, plant: Plant, order: Order) {
  if not @served.add(order.carrier) { return }
  route = plant.carriers[order.carrier].legs
  match @hold_by_zone(route[0].zone) {
    some(hold) => @holds[order.carrier] = hold
    none => {
      @free_places[route[0].from] += 1
      @launch(Launch { order, route })
    }
  }
}

fn Plan.book_and_launch(edit self, order: Order, route: [Leg]) {
  for leg in route { @free_places[leg.to] -= 1 }
  @launch(Launch { order, route })
}

fn Plan.launch(edit self, take launch: Launch) {
  @busy_zones.add(launch.route[0].zone)
  @launches.push(launch)
}
