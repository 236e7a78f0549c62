// The whole simulation, which all connections share, and the changes that a client can make to it.
// A change runs on a draft, so one that's refused leaves no trace.
import shared_state { SharedState, Visitor }
import ./blowers { Blowers }
import ./dispatch { Hold, Launch, Plan }
import ./empties
import ./journeys { JourneyId, Journeys, Order }
import ./layout { DockId, Layout, Stretch, max_carriers }
import ./plant { CarrierId, Plant }
import ./refusal { Refusal }

pub shared port Shared = SharedState<Network>

// Each change copies the carriers and the journeys under way, which max_carriers keeps small.
pub type Network {
  pub readonly plant: Plant,
  pub readonly blowers: Blowers = Blowers(),
  pub readonly journeys: Journeys = Journeys(),
  pub readonly holds: Map<CarrierId, Hold> = Map(),  // Why each waiting carrier is waiting.
}
  // Neither time nor any other command changes the number of carriers.
  claim every method except [add_carrier, remove_carrier] {
    @plant.carriers.size == old @plant.carriers.size
  }

// Starts with each station's stock of empties on its rack.
pub fn Network.new(site: Layout) -> Network {
  var plant = Plant(site)
  for station: DockId, dock in site.docks {
    :station(_, stock) = dock.kind else continue
    for _ in 0..stock { _ = plant.add(station) }
  }

  Network { plant }
}

pub fn share(site: Layout) -> SharedState<Network> {
  shared_state.new(Network(site), Network.visit_tables)
}

fn Network.visit_tables(edit self, edit visitor: Visitor) { @journeys.visit(edit visitor) }

// Returns the carriers on a station's rack that aren't loaded and waiting to leave.
pub fn Network.empties_at(self, station: DockId) -> List<CarrierId> {
  @plant.carriers_at(:rack(station)).filter(id => not @journeys.active.has(id))
}

pub fn Network.send(edit self, order: Order) -> JourneyId {
  if order.from == order.to { fail Refusal.same_station }
  if not @plant.carriers.has(order.carrier) { fail Refusal.unknown_carrier }
  if not @empties_at(order.from).has(order.carrier) { fail Refusal.carrier_unavailable }
  id = @journeys.begin(order, @blowers.now)
  @dispatch()
  id
}

// Calls off a journey that hasn't left its station. The carrier stays there as an empty.
pub fn Network.cancel(edit self, id: JourneyId) {
  journey = @journeys.find(id) else fail Refusal.unknown_journey
  if journey.ending is not none { fail Refusal.already_ended }
  carrier = journey.order.carrier
  if @plant.carriers[carrier].place is not :rack(_) { fail Refusal.already_launched }
  @journeys.end(carrier, :canceled, @blowers.now)
  @dispatch()
}

pub fn Network.add_carrier(edit self, station: DockId) -> CarrierId {
  if @plant.carriers.size >= max_carriers { fail Refusal.too_many_carriers }
  id = @plant.add(station)
  @dispatch()
  id
}

// Takes out a carrier that's at rest or missing.
pub fn Network.remove_carrier(edit self, id: CarrierId) {
  carrier = @plant.carriers.get(id) else fail Refusal.unknown_carrier
  if carrier.place is :tube(position) {
    if not @blowers.runs[position.zone].is_missing { fail Refusal.carrier_moving }
    @blowers.abandon(position.zone)
  }

  if @journeys.active.has(id) { @journeys.end(id, :removed, @blowers.now) }
  @plant.remove(id)
  @dispatch()
}

// Empties a station's bin. Its carriers go on the rack as empties, and are returned.
pub fn Network.unload(edit self, station: DockId) -> List<CarrierId> {
  arrivals = @plant.carriers_at(:dock(station))
  for carrier in arrivals { @plant.shelve(carrier) }
  @dispatch()
  arrivals
}

pub fn Network.jam(edit self, stretch: Stretch) { @blowers.jam(stretch) }

pub fn Network.clear(edit self, stretch: Stretch) {
  @blowers.clear(@plant, stretch)
  @dispatch()
}

// Lets simulated time pass.
pub fn Network.advance(edit self, time: Duration) {
  limit = @blowers.now + time
  while @blowers.run_until(edit @plant, limit) is some(event) {
    match event {
      :landed(carrier) => @receive(carrier)
      :went_missing => {}
    }

    @dispatch()
  }
}

fn Network.receive(edit self, carrier: CarrierId) {
  order = @journeys.active[carrier].order
  if @plant.carriers[carrier].place != :dock(order.to) { return }
  @journeys.end(carrier, :delivered, @blowers.now)
  if order.load is :empty { @plant.shelve(carrier) }
}

// Launches all that can go. Call this after any change to the carriers, journeys or blocked zones.
fn Network.dispatch(edit self) {
  var plan = Plan(@plant, @blowers.blocked_zones())
  orders = @journeys.oldest_first().map(journey => journey.order)
  restocking = empties.propose(@plant, @journeys.active, plan)
  plan.serve(@plant, orders + restocking)
  for launch in plan.launches {
    Launch { order, route } = launch
    if not @journeys.active.has(order.carrier) { _ = @journeys.begin(order, @blowers.now) }
    @blowers.launch(edit @plant, order.carrier, route, order.load)
  }

  @holds = plan.holds
}
