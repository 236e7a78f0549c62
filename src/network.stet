// The whole simulation, which all connections share, and the changes that a client can make to it.
// A change runs on a draft, so one that's refused leaves no trace.
import shared_state { SharedState, Table, Visitor }
import ./blowers { length_of }
import ./journeys { Journey, JourneyId, Order, out_of_numbers }
import ./launching { launch_all }
import ./layout { DockId, Layout, Stretch, max_carriers }
import ./parts { Parts }
import ./plant { CarrierId, Plant }
import ./redirecting
import ./refusal { Refusal }

pub shared port Shared = SharedState<Network>

// Each change copies the carriers and the journeys under way, which max_carriers keeps small.
pub type Network { pub readonly parts: Parts }
  // Neither time nor any other command changes the number of carriers.
  claim every method except [add_carrier, remove_carrier] {
    @parts.plant.carriers.size == old @parts.plant.carriers.size
  }
  // The blowers' runs are exactly the carriers in tubes. Each carrier that's under way has a
  // journey, is booked through to that journey's destination, and is timed for its load.
  claim @parts.is_in_step()
  // Every waiting carrier has a reason, and they never wait for each other in a circle.
  claim @parts.is_explained_by(@parts.holds)
  claim @parts.has_no_deadlock()
  // A load's journey goes on until its carrier is in the bin that it was sent to.
  claim every method except [cancel, redirect, close, remove_carrier] {
    @loses_no_load_of(old @parts.journeys.active)
  }
  // Nothing sets out for a closed station, or is turned toward one. So all that lands there had
  // left by the time that it closed, and CLOSE lists those.
  claim every method { @parts.sent_none_to_closed_since(old @parts) }
  claim every method except [close, open] { identical(@parts.closures, old @parts.closures) }
  // No load is left waiting for a closed station if a stand-in could take it.
  claim @parts.misses_no_detour()
  // A reserve is only ever on a bin that has another place, and only RESERVE changes it.
  claim every station in @parts.reserved {
    @parts.plant.site.is_station(station) and @parts.plant.site.docks[station].places > 1
  }
  claim every method except [set_reserve] { identical(@parts.reserved, old @parts.reserved) }

spec fn Network.loses_no_load_of(self, earlier: Map<CarrierId, Journey>) -> Bool {
  every id, journey in earlier {
    journey.order.load is :empty
      or @parts.journeys.active.get(id) == journey
      or @has_delivered(id, journey.order.to)
  }
}

spec fn Network.has_delivered(self, id: CarrierId, bin: DockId) -> Bool {
  @parts.plant.carriers.get(id) is some(carrier)
    and carrier.place == :dock(bin)
    and carrier.legs.is_empty()
}

// A carrier that was sent as fragile is given 250 ms for each meter that it's blown along.
pub proof fn fragile_load_is_slow(network: Network, id: CarrierId) {
  require network.parts.journeys.active.get(id) is some(journey) and journey.order.load is :fragile

  spec carrier = network.parts.plant.carriers[id]
  claim if carrier.place is :tube(position) and position.phase is :sucking | :pushing {
    run = network.parts.blowers.runs[position.zone]
    meters = length_of(network.parts.plant.site.value, position, carrier.legs[0])
    run.carrier == id and run.due == run.since + 250ms * meters
  }
}

// No reserve keeps a load out of an empty bin. So if a journey to an open station is waiting while
// the tubes are empty, then there's a carrier in that bin to unload.
pub proof fn waits_only_for_unloading(network: Network, id: CarrierId) {
  require network.parts.blowers.runs.is_empty(), network.parts.journeys.active.has(id)

  spec to = network.parts.journeys.active[id].order.to
  claim network.parts.closures.is_closed(to)
    or any _, carrier in network.parts.plant.carriers { carrier.place == :dock(to) }
}

// No load waits at its station for a closed one while a new SEND between those two would be
// forwarded. That SEND would be refused with `station_closed` or `same_station`.
pub proof fn waits_only_if_a_send_would_be_refused(network: Network, id: CarrierId) {
  require network.parts.journeys.active.has(id), network.parts.plant.carriers[id].place is :rack(_)

  spec order = network.parts.journeys.active[id].order

  require network.parts.closures.is_closed(order.to)

  claim if network.parts.closures.end_of_chain(order.to) is some(end) { end == order.from }
}

// Starts with each station's stock of empties on its rack.
pub fn Network.new(site: Layout) -> Network {
  proved require site.is_sound()

  var plant = Plant(site)
  for station in site.stations() {
    invariant is_unused(plant, site)

    for _ in 0..site.stock_of(station) { _ = plant.add(station) }
  }

  Network { parts: Parts { plant } }
}

spec fn is_unused(plant: Plant, site: Layout) -> Bool {
  identical(plant.site.value, site)
    and every _, carrier in plant.carriers { carrier.legs.is_empty() }
}

pub fn share(site: Layout) -> SharedState<Network> {
  proved require site.is_sound()

  shared_state.new(Network(site), Network.visit_tables)
}

fn Network.visit_tables(edit self, edit visitor: Visitor) { @parts.journeys.visit(edit visitor) }

// Returns the carriers on a station's rack that aren't loaded and waiting to leave.
pub fn Network.empties_at(self, station: DockId) -> List<CarrierId> {
  @parts.plant.carriers_at(:rack(station)).filter(id => not @parts.journeys.active.has(id))
}

// `asked` is the station that the sender named, which the order's may be standing in for.
pub fn Network.send(edit self, order: Order, asked: DockId) -> JourneyId {
  require @parts.plant.site.is_station(order.to)
  proved require not @parts.closures.is_closed(order.to)
  claim never panics except [out_of_numbers]

  // Any empty on a rack can be sent to any other station.
  claim succeeds
    == (order.from != order.to
      and not (old @parts.journeys.active).has(order.carrier)
      and (old @parts.plant.carriers).get(order.carrier) is some(carrier)
      and carrier.place == :rack(order.from))
  claim if succeeds {
    @parts.journeys.active.get(order.carrier) is some(journey)
      and journey.id == result
      and journey.order == order
      and journey.asked == asked
  }

  if order.from == order.to { fail Refusal.same_station }
  if not @parts.plant.carriers.has(order.carrier) { fail Refusal.unknown_carrier }
  if not @empties_at(order.from).has(order.carrier) { fail Refusal.carrier_unavailable }
  id = @parts.journeys.begin(order, asked, @parts.blowers.now)
  launch_all(edit @parts)
  id
}

// Calls off a journey that hasn't left its station. The carrier stays there as an empty.
pub fn Network.cancel(edit self, id: JourneyId) {
  claim every carrier, other in old @parts.journeys.active {
    other.id == id or @parts.journeys.active.get(carrier) == other
  }

  carrier = @carrier_of(id)
  if @parts.plant.carriers[carrier].has_left() { fail Refusal.already_launched }
  @parts.journeys.end(carrier, :canceled, @parts.blowers.now)
  launch_all(edit @parts)
}

// Changes the destination of a load or an empty, and returns the new one.
pub fn Network.redirect(edit self, id: JourneyId, asked: DockId) -> DockId {
  require @parts.plant.site.is_station(asked)
  claim if fails { identical(self, old self) }
  claim if succeeds {
    (result == asked or @parts.closures.is_closed(asked))
      and any _, journey in @parts.journeys.active {
        journey.id == id and journey.order.to == result
      }
  }

  // Nothing else about that journey changes, and nor does any other.
  claim every carrier, journey in old @parts.journeys.active {
    @parts.journeys.active.get(carrier) == journey
      or (succeeds
        and journey.id == id
        and @parts.journeys.active.get(carrier) == journey.bound_for(result))
  }

  carrier = @carrier_of(id)
  to = @parts.closures.destination_for(asked)
  redirecting.redirect(edit @parts, carrier, to)
  launch_all(edit @parts)
  to
}

// Fails unless the journey is under way.
fn Network.carrier_of(self, id: JourneyId) -> CarrierId {
  journey = @parts.journeys.find(id) else fail Refusal.unknown_journey
  if journey.ending is not none { fail Refusal.already_ended }
  journey.order.carrier
}

// Closes a station, and returns the journeys that have left and will still land there.
pub fn Network.close(edit self, station: DockId, stand_in: DockId?) -> List<JourneyId> {
  require @parts.plant.site.is_station(station), @parts.plant.site.is_station(stand_in else station)
  claim if fails { identical(self, old self) } else { @parts.closures.is_closed(station) }
  claim every other: DockId {
    other == station or @parts.closures.is_closed(other) == (old @parts.closures).is_closed(other)
  }

  claim every id: JourneyId {
    if succeeds { result.has(id) == @is_on_its_way(id, station) }
  }

  // A journey changes only by going to the stand-in, and only if it's for this station, or is
  // waiting to leave for another that's closed.
  claim every carrier, journey in old @parts.journeys.active {
    @parts.journeys.active.get(carrier) == journey
      or ((journey.order.to == station
          or (@parts.closures.is_closed(journey.order.to) and not (old @parts).has_left(carrier)))
        and stand_in is some(other)
        and @parts.journeys.active.get(carrier) == journey.bound_for(other))
  }

  @parts.closures.close(station, stand_in)

  // With no stand-in, no chain of them leads anywhere new.
  if stand_in is some(other) { redirecting.forward(edit @parts, station, other) }

  launch_all(edit @parts)
  @on_their_way_to(station)
}

spec fn Network.is_on_its_way(self, id: JourneyId, station: DockId) -> Bool {
  any carrier, journey in @parts.journeys.active {
    journey.id == id and journey.order.to == station and @parts.has_left(carrier)
  }
}

fn Network.on_their_way_to(self, station: DockId) -> List<JourneyId> {
  claim every id: JourneyId { result.has(id) == @is_on_its_way(id, station) }

  @parts.journeys.active
    .filter_map((id, journey) => {
      has_left = @parts.plant.carriers[id].has_left()
      if has_left and journey.order.to == station { journey.id } else { none }
    })
    .sorted()
}

pub fn Network.open(edit self, station: DockId) {
  claim every other: DockId {
    @parts.closures.is_closed(other)
      == (other != station and (old @parts.closures).is_closed(other))
  }

  @parts.closures.open(station)
  launch_all(edit @parts)
}

// Turns a station's reserve on or off. While it's on, the bin's last free place is for stat loads.
pub fn Network.set_reserve(edit self, station: DockId, is_on: Bool) {
  require @parts.plant.site.is_station(station)
  claim fails == (is_on and @parts.plant.site.docks[station].places < 2)
  claim every other: DockId {
    @parts.reserved.has(other)
      == if succeeds and other == station { is_on } else { (old @parts.reserved).has(other) }
  }

  // With no other place, an urgent or a routine load would wait for ever.
  if is_on and @parts.plant.site.docks[station].places == 1 { fail Refusal.bin_too_small }
  if is_on { @parts.reserved.add(station) } else { @parts.reserved.swap_remove(station) }
  launch_all(edit @parts)
}

pub fn Network.add_carrier(edit self, station: DockId) -> CarrierId {
  require @parts.plant.site.is_station(station)

  if @parts.plant.carriers.size >= max_carriers { fail Refusal.too_many_carriers }
  id = @parts.plant.add(station)
  launch_all(edit @parts)
  id
}

// Takes out a carrier that's at rest or missing.
pub fn Network.remove_carrier(edit self, id: CarrierId) {
  claim never panics except [out_of_numbers, Table.put, Table.remove]
  claim every other, journey in old @parts.journeys.active {
    other == id or @parts.journeys.active.get(other) == journey
  }

  carrier = @parts.plant.carriers.get(id) else fail Refusal.unknown_carrier
  if carrier.place is :tube(position) and not @parts.blowers.runs[position.zone].is_missing {
    fail Refusal.carrier_moving
  }

  launching.take_out(edit @parts, id)
  launch_all(edit @parts)
}

// Empties a station's bin. Its carriers go on the rack as empties, and are returned.
pub fn Network.unload(edit self, station: DockId) -> List<CarrierId> {
  require @parts.plant.site.is_station(station)

  arrivals = @parts.plant.unload(station)
  launch_all(edit @parts)
  arrivals
}

pub fn Network.jam(edit self, stretch: Stretch) { @parts.blowers.jam(stretch) }

pub fn Network.clear(edit self, stretch: Stretch) {
  @parts.blowers.clear(@parts.plant, stretch)
  launch_all(edit @parts)
}

// Lets simulated time pass.
pub fn Network.advance(edit self, time: Duration) {
  proved require time >= 0s

  // A panic here would end the server. The Table holds the journeys that have ended.
  claim never panics except [out_of_numbers, Table.put, Table.remove]
  claim @parts.blowers.now == old @parts.blowers.now + time

  limit = @parts.blowers.now + time
  while @advance_to_event(limit) {}
}

// Runs the clock to the next event, and reacts to it. Returns false if `limit` comes first.
fn Network.advance_to_event(edit self, limit: Duration) -> Bool {
  proved require limit >= @parts.blowers.now
  claim never panics except [out_of_numbers, Table.put, Table.remove]
  claim if result { @parts.blowers.now <= limit } else { @parts.blowers.now == limit }
  claim every id, carrier in old @parts.plant.carriers {
    if carrier.place is :dock(bin) and carrier.legs.is_empty() { @has_delivered(id, bin) }
  }

  spec start = @parts
  event = @parts.blowers.run_until(edit @parts.plant, limit)
  proof launching.stays_in_step(start, @parts, event)
  match event {
    some(:landed(carrier)) => launching.receive(edit @parts, carrier)
    some(:went_missing) => {}
    none => {
      proof launching.stays_settled(start, @parts)
      prove @parts.misses_no_detour()
      return false
    }
  }

  prove @parts.only_ended_since(start)
  prove @parts.misses_no_detour()
  launch_all(edit @parts)
  true
}
