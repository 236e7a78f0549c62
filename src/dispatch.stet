// Decides which waiting carriers to launch. It only proposes, and the plant checks each launch.
import ./closures { Closures }
import ./journeys { Journey, Order, Urgency }
import ./layout { DockId, Layout, ZoneId }
import ./plant { Carrier, CarrierId, Plant, has_a_route, inside_or_coming }
import ./routes { Leg }

part proofs/dispatch

// Why a carrier is waiting.
pub type Hold = zone_busy(ZoneId) | zone_blocked(ZoneId) | no_room(DockId) | closed(DockId)

// An empty that hasn't been launched. It goes in line as if it had been sent at `since`.
pub data Restock { order: Order, since: Duration }

pub data Launch { order: Order, route: List<Leg> }

pub type Plan {
  pub readonly launches: List<Launch> = [],
  pub readonly holds: Map<CarrierId, Hold> = Map(),
  busy_zones: Set<ZoneId> = Set(),
  pub readonly blocked_zones: Set<ZoneId>,
  pub readonly closures: Closures,
  pub readonly reserved: Set<DockId>,
  // The places that aren't booked by a carrier that a jam keeps from reaching them.
  usable_places: SideTable<DockId, Int>,
  // The places that aren't held by any carrier, or set aside earlier in this plan.
  free_places: SideTable<DockId, Int>,
  // For each dock, the carriers that hold a place in it and are waiting in some bay, in turn.
  holders: Map<DockId, List<Order>> = Map(),
  // The carriers in bays that have had their turn.
  served: Set<CarrierId> = Set(),
  pub readonly orders: ProofOnly<List<Order>> = proof_only([]),  // All that are being served.
}

// Whether an order's carrier is still on the rack where it starts, or is booked through to its end.
pub spec fn is_in_hand(plant: Plant, order: Order) -> Bool {
  carrier = plant.carriers.get(order.carrier) else return false
  plant.site.is_station(order.from)
    and plant.site.is_station(order.to)
    and match carrier.legs.last() {
      some(leg) => leg.to == order.to
      none => carrier.place == :rack(order.from)
    }
}

// How many of the free places in an order's bin it may not have.
pub spec fn places_kept_from(order: Order, reserved: Set<DockId>) -> Int {
  if reserved.has(order.to) and order.urgency is not :stat { 1 } else { 0 }
}

pub spec fn is_full_for(plant: Plant, order: Order, reserved: Set<DockId>) -> Bool {
  room(plant, order.to) <= places_kept_from(order, reserved)
}

pub fn Plan.new(
  plant: Plant,
  blocked_zones: Set<ZoneId>,
  closures: Closures,
  reserved: Set<DockId>,
) -> Plan {
  proved require are_stations(plant.site.value, reserved)
  claim never panics
  claim result.fits(plant),
    result.launches.is_empty(),
    result.orders.is_empty(),
    identical(result.blocked_zones, blocked_zones),
    identical(result.closures, closures),
    identical(result.reserved, reserved)

  Plan {
    busy_zones: zones_in_use(plant),
    blocked_zones,
    closures,
    reserved,
    usable_places: count_usable_places(plant, blocked_zones),
    free_places: count_free_places(plant),
  }
}

fn zones_in_use(plant: Plant) -> Set<ZoneId> {
  claim never panics
  claim every zone: ZoneId {
    result.has(zone) == any _, carrier in plant.carriers { carrier.is_moving_in(zone) }
  }

  var zones = Set<ZoneId>()
  for _, carrier in plant.carriers {
    if carrier.place is :tube(position) { zones.add(position.zone) }
  }

  zones
}

fn all_places(plant: Plant) -> SideTable<DockId, Int> {
  SideTable<DockId, Int>.filled_by(plant.site.docks, dock => Int(dock.places))
}

fn count_free_places(plant: Plant) -> SideTable<DockId, Int> {
  claim never panics
  claim result.items.size == plant.site.docks.size
  claim every dock: DockId {
    Int(dock) >= result.items.size or result[dock] == room(plant, dock)
  }

  var places = all_places(plant)
  for id, carrier in plant.carriers {
    invariant places.items.size == plant.site.docks.size
    invariant every dock: DockId {
      Int(dock) >= places.items.size
        or places[dock]
          == room(plant, dock) + _rest.entry_list().count(entry => entry.value.holds(dock))
    }

    proof has_a_route(plant, id)
    subtract_bookings(edit places, carrier.legs)
    if carrier.place is :dock(dock) { places[dock] -= 1 }
  }

  places
}

// A stranded carrier's places on its side of the jam don't count. Either it will pass through them,
// or the bay leads into a blocked zone, which already stops every route through it.
pub fn count_usable_places(plant: Plant, blocked_zones: Set<ZoneId>) -> SideTable<DockId, Int> {
  claim never panics
  claim result.items.size == plant.site.docks.size
  claim if blocked_zones.is_empty() {
    every usable in result.items { usable > 0 }
  }

  var places = all_places(plant)
  if blocked_zones.is_empty() { return places }

  for id, carrier in plant.carriers {
    invariant every dock: DockId {
      Int(dock) >= places.items.size or places[dock] > _rest.size() - plant.carriers.size
    }

    proof has_a_route(plant, id)
    subtract_bookings(edit places, stranded_legs(carrier.legs, blocked_zones))
  }

  places
}

// The legs that a carrier can't finish until a jam is cleared.
fn stranded_legs(legs: [Leg], blocked_zones: Set<ZoneId>) -> [Leg] {
  from legs

  first = legs.find_where(leg => blocked_zones.has(leg.zone)) else legs.size
  legs[first..]
}

// Puts the orders in line by urgency, and then by time. Within one moment, the journeys go as
// they're listed, and then the empties that haven't been launched.
pub fn line_up(journeys: [Journey], restocking: [Restock], now: Duration) -> List<Order> {
  claim never panics
  claim every order: Order {
    result.has(order)
      == (any each in restocking { each.order == order }
        or any each in journeys { each.order == order })
  }

  claim has_stat_first(result)

  turns = journeys.map(journey => (journey.urgency_at(now), journey.sent, journey.order))
    + restocking.map(empty => (empty.order.urgency, empty.since, empty.order))
  turns.sorted_by(((urgency, time, _)) => (Int(urgency), time)).map(((_, _, order)) => order)
}

// Whether all that's ahead of a stat order was sent as stat too.
pub spec fn has_stat_first(line: [Order]) -> Bool {
  every at, order in line {
    if order.urgency is :stat {
      every ahead in 0..at { line[ahead].urgency is :stat }
    }
  }
}

// Gives each order in the line its turn.
pub fn Plan.serve(edit self, plant: Plant, line: [Order]) {
  proved require @fits(plant), @orders.is_empty(), every order in line { is_in_hand(plant, order) }
  proved require has_stat_first(line)
  claim never panics
  claim @fits(plant), @orders == line, identical(@blocked_zones, old @blocked_zones)
  claim identical(@closures, old @closures), identical(@reserved, old @reserved)
  claim every order in line { @has_settled(plant, order) }

  @orders = proof_only(line)
  for done, order in line {
    invariant @has_right_holders(plant), @lists_all_holders(plant, line[..done])

    carrier = plant.carriers[order.carrier]
    :dock(bay) = carrier.place else continue
    @holders.get_or_insert(bay, []).push(order)
    for booked, leg in carrier.legs {
      invariant @has_right_holders(plant), @lists_all_holders(plant, line[..done])
      invariant every dock: DockId {
        if dock == bay or bookings(carrier.legs[..booked], dock) > 0 {
          @holders.get(dock) is some(holders) and holders.has(order)
        }
      }

      @holders.get_or_insert(leg.to, []).push(order)
    }
  }

  for done, order in line {
    invariant @fits(plant), @orders == line, identical(@blocked_zones, old @blocked_zones)
    invariant every at in 0..done { @has_settled(plant, line[at]) }
    invariant @lists_all_holders(plant, line), identical(@closures, old @closures)
    invariant identical(@reserved, old @reserved)

    match plant.carriers[order.carrier].place {
      :rack(_) => @leave_station(plant, order)
      :dock(_) => @leave_bay(plant, order)
      :tube(_) => {}
    }
  }
}

// Whether a carrier that's under way can't finish until a jam is cleared.
pub fn Plan.is_stranded(self, carrier: Carrier) -> Bool {
  carrier.legs.any(leg => @blocked_zones.has(leg.zone))
}

// Whether there's a place for a carrier that was sent with this urgency. The last in a bin whose
// reserve is on is only for a stat one.
pub fn Plan.has_room(self, dock: DockId, urgency: Urgency) -> Bool {
  free = @free_places[dock]
  free > 1 or (free == 1 and (urgency is :stat or not @reserved.has(dock)))
}

fn subtract_bookings(edit places: SideTable<DockId, Int>, legs: [Leg]) {
  proved require routes.has_no_repeats(legs)
  proved require every leg in legs {
    Int(leg.to) < places.items.size and places[leg.to] > Int.min_value()
  }

  claim never panics
  claim places.items.size == old places.items.size
  claim every dock: DockId {
    if Int(dock) < places.items.size { places[dock] == (old places)[dock] - bookings(legs, dock) }
  }

  for leg in legs { places[leg.to] -= 1 }
}

// Returns what keeps a carrier off a route that no jam affects. A full bin is named before a bay.
fn Plan.hold(self, route: [Leg], urgency: Urgency) -> Hold? {
  if route.last_where(leg => not @has_room(leg.to, urgency)) is some(full) {
    return :no_room(full.to)
  }

  @hold_by_zone(route[0].zone)
}

// Returns what keeps a carrier at its station with first call on no place.
fn Plan.lasting_hold(self, order: Order, route: [Leg]) -> Hold? {
  if @closures.is_closed(order.to) { :closed(order.to) } else { @hold_by_jam(route) }
}

pub fn Plan.hold_by_jam(self, route: [Leg]) -> Hold? {
  if route.first_where(leg => @blocked_zones.has(leg.zone)) is some(blocked) {
    return :zone_blocked(blocked.zone)
  }

  full = try route.first_where(leg => @usable_places[leg.to] == 0)
  :no_room(full.to)
}

fn Plan.hold_by_zone(self, zone: ZoneId) -> Hold? {
  if @blocked_zones.has(zone) { return :zone_blocked(zone) }
  if @busy_zones.has(zone) { :zone_busy(zone) } else { none }
}

fn Plan.leave_station(edit self, plant: Plant, order: Order) {
  proved require @fits(plant), @orders.has(order), is_in_hand(plant, order)
  proved require plant.carriers[order.carrier].place is :rack(_)
  proved require @lists_all_holders(plant, @orders)
  claim never panics
  claim @fits(plant), @adds_to(old self), @lists_all_holders(plant, @orders)
  claim @has_settled(plant, order)

  route = routes.between(plant.site.value, order.from, order.to)

  // A closure, a jam or a full bin may last for hours, so a carrier that's held by one keeps no bay
  // for itself.
  if @lasting_hold(order, route) is some(lasting) {
    @holds[order.carrier] = lasting
    return
  }

  needed = @needed_legs(route, order.urgency)
  for leg in needed {
    invariant @fits(plant), @adds_to(old self), @lists_all_holders(plant, @orders)

    @make_way(plant, leg.to, route[0].zone, order.urgency)
  }

  proof if @is_idle(plant) and not is_full_for(plant, order, @reserved) {
    idle_plan_holds_nothing(self, plant, route, order)
  }

  hold = @hold(route, order.urgency) else return @book_and_launch(plant, order, route)
  @holds[order.carrier] = hold

  // Those who are later in line mustn't take a place that this carrier needs. Otherwise a long
  // route's places and its blower might never all be free at once.
  @set_aside(needed, order.urgency)
}

// The legs at whose ends a carrier that's waiting at its station has first call on a place.
fn Plan.needed_legs(self, route: [Leg], urgency: Urgency) -> [Leg] {
  from route

  bin = route.last_items(1)
  if @has_room(bin[0].to, urgency) { route } else { bin }
}

// Gives an order in the line its first call on places, but launches nothing. This is how to find
// the places that are left for a carrier that's being redirected. A full dock's count goes below 0,
// so that a place that's given up later goes to those who were waiting for it.
pub fn Plan.keep_places_for(edit self, plant: Plant, order: Order) {
  proved require @promises_only_room_in(plant)
  proved require plant.site.is_station(order.from), plant.site.is_station(order.to)
  claim @promises_only_room_in(plant), identical(@reserved, old @reserved)

  if plant.carriers[order.carrier].place is not :rack(_) { return }
  route = routes.between(plant.site.value, order.from, order.to)
  if @lasting_hold(order, route) is not none { return }
  for leg in @needed_legs(route, order.urgency) { @free_places[leg.to] -= 1 }
}

// Counts the places of a carrier that's been redirected, in place of those that it had.
pub fn Plan.rebook(edit self, before: [Leg], after: [Leg]) {
  proved require routes.has_no_repeats(before), routes.has_no_repeats(after)
  claim @free_places.items.size == old @free_places.items.size
  claim @usable_places.items.size == old @usable_places.items.size
  claim every dock: DockId {
    if Int(dock) < @free_places.items.size {
      @free_places[dock]
        == (old @free_places)[dock] + bookings(before, dock) - bookings(after, dock)
    }
  }

  for leg in before { @free_places[leg.to] += 1 }
  for leg in after { @free_places[leg.to] -= 1 }
  for leg in stranded_legs(before, @blocked_zones) { @usable_places[leg.to] += 1 }
  for leg in stranded_legs(after, @blocked_zones) { @usable_places[leg.to] -= 1 }
}

// For each dock, whether all its places are booked by carriers that a jam keeps from reaching it.
pub fn Plan.tied_up_docks(self) -> List<Bool> { @usable_places.items.map(places => places == 0) }

fn Plan.set_aside(edit self, legs: [Leg], urgency: Urgency) {
  proved require every leg in legs { Int(leg.to) < @free_places.items.size }
  claim never panics
  claim identical(self, Plan { ..old self, free_places: @free_places })
  claim @free_places.items.size == old @free_places.items.size
  claim every at, free in @free_places.items { free <= (old @free_places.items)[at] }
  claim if every leg in legs { not (old self).has_room(leg.to, urgency) } {
    identical(self, old self)
  }

  for leg in legs {
    if @has_room(leg.to, urgency) { @free_places[leg.to] -= 1 }
  }
}

// While a dock has no room, those who hold a place in it take the current turn, to get out of the
// way. The turn belongs to a carrier in `own_zone`, which was sent with this urgency.
fn Plan.make_way(edit self, plant: Plant, dock: DockId, own_zone: ZoneId, urgency: Urgency) {
  proved require @fits(plant), Int(dock) < plant.site.docks.size
  proved require @lists_all_holders(plant, @orders)
  claim never panics
  claim @fits(plant), @adds_to(old self), @lists_all_holders(plant, @orders)

  // Whoever asks, the dock is left full only if each carrier that's in the way has had a turn.
  claim @has_room(dock, urgency) or every order in @orders {
    if is_in_the_way(plant, order.carrier, dock) { @served.has(order.carrier) }
  }

  if @has_room(dock, urgency) { return }
  holders = @holders.swap_remove(dock) else return
  for order in in_order_of_lending(plant, holders, dock, own_zone, urgency) {
    @leave_bay(plant, order)
    if @has_room(dock, urgency) {
      @holders[dock] = holders  // Someone later in line may need a place too.
      return
    }
  }
}

// Which blower a stat turn is spent on goes by the urgencies that were sent. Otherwise a long wait
// could move it to one that the next stat carrier needs. Those who want that blower keep their
// order.
fn in_order_of_lending(
  plant: Plant,
  holders: [Order],
  dock: DockId,
  own_zone: ZoneId,
  urgency: Urgency,
) -> List<Order> {
  proved require every each in holders {
    is_in_hand(plant, each) and plant.carriers[each.carrier].place is :dock(_)
  }

  claim never panics
  claim every order: Order { result.has(order) == holders.has(order) }

  first = holders.min_by(each => (cost_of_lending(plant, each, dock, own_zone), Int(each.urgency)))
    else return []
  blower = plant.carriers[first.carrier].legs[0].zone
  holders.sorted_by(each => {
    needs_another = urgency is :stat and plant.carriers[each.carrier].legs[0].zone != blower
    (cost_of_lending(plant, each, dock, own_zone), needs_another)
  })
}

// A turn is best lent to a carrier that's inside the dock, since that frees a place at once, and
// to one that leaves the lender's blower free.
fn cost_of_lending(plant: Plant, holder: Order, dock: DockId, own_zone: ZoneId) -> (Bool, Bool) {
  proved require is_in_hand(plant, holder), plant.carriers[holder.carrier].place is :dock(_)
  claim never panics

  next = plant.carriers[holder.carrier].legs[0]
  (next.from != dock, next.zone == own_zone)
}

// A carrier in a bay has booked its places already, so all that it needs is the blower.
fn Plan.leave_bay(edit self, plant: Plant, order: Order) {
  proved require @fits(plant), @orders.has(order), is_in_hand(plant, order)
  proved require plant.carriers[order.carrier].place is :dock(_)
  claim never panics
  claim @fits(plant), @adds_to(old self)
  claim @has_settled(plant, order)
  claim every id: CarrierId {
    @served.has(id) == (id == order.carrier or (old @served).has(id))
  }

  if not @served.add(order.carrier) { return }
  route = plant.carriers[order.carrier].legs
  match @hold_by_zone(route[0].zone) {
    some(hold) => @holds[order.carrier] = hold
    none => {
      @free_places[route[0].from] += 1
      @launch(Launch { order, route })
    }
  }
}

fn Plan.book_and_launch(edit self, _plant: Plant, order: Order, route: [Leg]) {
  proved require @fits(_plant), @orders.has(order), is_proper(_plant, Launch { order, route })
  proved require _plant.carriers[order.carrier].place is :rack(_)
  proved require every leg in route {
    Int(leg.to) < _plant.site.docks.size and @has_room(leg.to, order.urgency)
  }

  proved require not @busy_zones.has(route[0].zone), not @closures.is_closed(order.to)
  claim never panics
  claim @fits(_plant), @adds_to(old self), @has_launched(order.carrier)

  subtract_bookings(edit @free_places, route)
  @launch(Launch { order, route })
}

fn Plan.launch(edit self, take launch: Launch) {
  @busy_zones.add(launch.route[0].zone)
  @launches.push(launch)
}
