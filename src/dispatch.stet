// Decides which waiting carriers to launch. It only proposes, and the plant checks each launch.
import ./journeys { Hold, Journey, Order, Urgency }
import ./layout { DockId, ZoneId }
import ./parts { Parts }
import ./plant { Carrier, CarrierId, Plant, has_a_route }
import ./routes { Leg }
import ./vacancies { Vacancies, are_stations, bookings, is_full_for, places_kept_from, room }

part proofs/dispatch

// An empty that hasn't been launched. It goes in line as if it had been sent at `since`.
pub data Restock { order: Order, since: Duration }

pub data Launch { order: Order, route: List<Leg> }

pub type Plan {
  pub readonly launches: List<Launch> = [],
  pub readonly holds: Map<CarrierId, Hold> = Map(),
  busy_zones: Set<ZoneId> = Set(),
  pub readonly vacancies: Vacancies,
  // For each dock, the carriers that hold a place in it and are waiting in some bay, in turn.
  holders: Map<DockId, List<Order>> = Map(),
  // The carriers in bays that have had their turn.
  served: Set<CarrierId> = Set(),
  pub readonly orders: ProofOnly<List<Order>> = proof_only([]),  // All that are being served.
}

// Whether an order's carrier is still on the rack where it starts, or is booked through to its end.
pub spec fn is_in_hand(plant: Plant, order: Order) -> Bool {
  carrier = plant.carriers.get(order.carrier) else return false
  plant.site.is_station(order.from)
    and plant.site.is_station(order.to)
    and match carrier.legs.last() {
      some(leg) => leg.to == order.to
      none => carrier.place == :rack(order.from)
    }
}

pub fn Plan.new(parts: Parts) -> Plan {
  proved require parts.is_in_step()
  claim never panics
  claim result.fits(parts.plant), result.launches.is_empty(), result.orders.is_empty()
  claim result.vacancies.is_for(parts), result.vacancies.has_no_count_below(0)

  Plan { busy_zones: zones_in_use(parts.plant), vacancies: Vacancies(parts) }
}

fn zones_in_use(plant: Plant) -> Set<ZoneId> {
  claim never panics
  claim every zone: ZoneId {
    result.has(zone) == any _, carrier in plant.carriers { carrier.is_moving_in(zone) }
  }

  var zones = Set<ZoneId>()
  for _, carrier in plant.carriers {
    if carrier.place is :tube(position) { zones.add(position.zone) }
  }

  zones
}

// Puts the orders in line by urgency, and then by time. Within one moment, the journeys go as
// they're listed, and then the empties that haven't been launched.
pub fn line_up(journeys: [Journey], restocking: [Restock], now: Duration) -> List<Order> {
  claim never panics
  claim every order: Order {
    result.has(order)
      == (any each in restocking { each.order == order }
        or any each in journeys { each.order == order })
  }

  claim has_stat_first(result)

  turns = journeys.map(journey => (journey.urgency_at(now), journey.sent, journey.order))
    + restocking.map(empty => (empty.order.urgency, empty.since, empty.order))
  turns.sorted_by(((urgency, time, _)) => (Int(urgency), time)).map(((_, _, order)) => order)
}

// Whether all that's ahead of a stat order was sent as stat too.
pub spec fn has_stat_first(line: [Order]) -> Bool {
  every at, order in line {
    if order.urgency is :stat {
      every ahead in 0..at { line[ahead].urgency is :stat }
    }
  }
}

// Gives each order in the line its turn.
pub fn Plan.serve(edit self, plant: Plant, line: [Order]) {
  proved require @fits(plant), @orders.is_empty(), every order in line { is_in_hand(plant, order) }
  proved require has_stat_first(line), @vacancies.has_no_count_below(0)
  claim never panics
  claim @fits(plant), @orders == line, @vacancies.has_rules_of(old @vacancies)
  claim every order in line { @has_settled(plant, order) }

  @orders = proof_only(line)
  for done, order in line {
    invariant @has_right_holders(plant), @lists_all_holders(plant, line[..done])

    carrier = plant.carriers[order.carrier]
    :dock(bay) = carrier.place else continue
    @holders.get_or_insert(bay, []).push(order)
    for booked, leg in carrier.legs {
      invariant @has_right_holders(plant), @lists_all_holders(plant, line[..done])
      invariant every dock: DockId {
        if dock == bay or bookings(carrier.legs[..booked], dock) > 0 {
          @holders.get(dock) is some(holders) and holders.has(order)
        }
      }

      @holders.get_or_insert(leg.to, []).push(order)
    }
  }

  for done, order in line {
    invariant @fits(plant), @orders == line, @vacancies.has_rules_of(old @vacancies)
    invariant every at in 0..done { @has_settled(plant, line[at]) }
    invariant @lists_all_holders(plant, line), @vacancies.has_no_count_below(-done)

    match plant.carriers[order.carrier].place {
      :rack(_) => @leave_station(plant, order)
      :dock(_) => @leave_bay(plant, order)
      :tube(_) => {}
    }
  }
}

// Returns what keeps a carrier off a route that no jam affects. A full bin is named before a bay.
fn Plan.hold(self, route: [Leg], urgency: Urgency) -> Hold? {
  if route.last_where(leg => not @vacancies.has_room(leg.to, urgency)) is some(full) {
    return :no_room(full.to)
  }

  @hold_by_zone(route[0].zone)
}

fn Plan.hold_by_zone(self, zone: ZoneId) -> Hold? {
  if @vacancies.blocked_zones.has(zone) { return :zone_blocked(zone) }
  if @busy_zones.has(zone) { :zone_busy(zone) } else { none }
}

fn Plan.leave_station(edit self, plant: Plant, order: Order) {
  proved require @fits(plant), @orders.has(order), is_in_hand(plant, order)
  proved require plant.carriers[order.carrier].place is :rack(_)
  proved require @lists_all_holders(plant, @orders)
  proved require @vacancies.has_no_count_below(Int.min_value() + 1)
  claim never panics
  claim @fits(plant), @adds_to(old self), @lists_all_holders(plant, @orders)
  claim @has_settled(plant, order), @vacancies.has_lost_at_most(1, old @vacancies)

  route = routes.between(plant.site.value, order.from, order.to)
  if @vacancies.lasting_hold(order, route) is some(lasting) {
    @holds[order.carrier] = lasting
    return
  }

  // It has no use for a bay until its bin has room.
  needed = if @vacancies.has_room(order.to, order.urgency) {
    route[..]
  } else {
    route.last_items(1)
  }

  for leg in needed {
    invariant @fits(plant), @adds_to(old self), @lists_all_holders(plant, @orders)
    invariant @vacancies.has_lost_at_most(0, old @vacancies)

    @make_way(plant, leg.to, route[0].zone, order.urgency)
  }

  proof if @is_idle(plant) and not is_full_for(plant, order, @vacancies.reserved) {
    idle_plan_holds_nothing(self, plant, route, order)
  }

  hold = @hold(route, order.urgency) else return @book_and_launch(plant, order, route)
  @holds[order.carrier] = hold
  @vacancies.give_first_call(order, route)
}

// While a dock has no room, those who hold a place in it take the current turn, to get out of the
// way. The turn belongs to a carrier in `own_zone`, which was sent with this urgency.
fn Plan.make_way(edit self, plant: Plant, dock: DockId, own_zone: ZoneId, urgency: Urgency) {
  proved require @fits(plant), Int(dock) < plant.site.docks.size
  proved require @lists_all_holders(plant, @orders)
  claim never panics
  claim @fits(plant), @adds_to(old self), @lists_all_holders(plant, @orders)
  claim @vacancies.has_lost_at_most(0, old @vacancies)

  // Whoever asks, the dock is left full only if each carrier that's in the way has had a turn.
  claim @vacancies.has_room(dock, urgency) or every order in @orders {
    if is_in_the_way(plant, order.carrier, dock) { @served.has(order.carrier) }
  }

  if @vacancies.has_room(dock, urgency) { return }
  holders = @holders.swap_remove(dock) else return
  for order in in_order_of_lending(plant, holders, dock, own_zone, urgency) {
    @leave_bay(plant, order)
    if @vacancies.has_room(dock, urgency) {
      @holders[dock] = holders  // Someone later in line may need a place too.
      return
    }
  }
}

// Which blower a stat turn is spent on goes by the urgencies that were sent. Otherwise a long wait
// could move it to one that the next stat carrier needs. Those who want that blower keep their
// order.
fn in_order_of_lending(
  plant: Plant,
  holders: [Order],
  dock: DockId,
  own_zone: ZoneId,
  urgency: Urgency,
) -> List<Order> {
  proved require every each in holders {
    is_in_hand(plant, each) and plant.carriers[each.carrier].place is :dock(_)
  }

  claim never panics
  claim every order: Order { result.has(order) == holders.has(order) }

  first = holders.min_by(each => (cost_of_lending(plant, each, dock, own_zone), Int(each.urgency)))
    else return []
  blower = plant.carriers[first.carrier].legs[0].zone
  holders.sorted_by(each => {
    needs_another = urgency is :stat and plant.carriers[each.carrier].legs[0].zone != blower
    (cost_of_lending(plant, each, dock, own_zone), needs_another)
  })
}

// A turn is best lent to a carrier that's inside the dock, since that frees a place at once, and
// to one that leaves the lender's blower free.
fn cost_of_lending(plant: Plant, holder: Order, dock: DockId, own_zone: ZoneId) -> (Bool, Bool) {
  proved require is_in_hand(plant, holder), plant.carriers[holder.carrier].place is :dock(_)
  claim never panics

  next = plant.carriers[holder.carrier].legs[0]
  (next.from != dock, next.zone == own_zone)
}

// A carrier in a bay has booked its places already, so all that it needs is the blower.
fn Plan.leave_bay(edit self, plant: Plant, order: Order) {
  proved require @fits(plant), @orders.has(order), is_in_hand(plant, order)
  proved require plant.carriers[order.carrier].place is :dock(_)
  claim never panics
  claim @fits(plant), @adds_to(old self)
  claim @has_settled(plant, order), @vacancies.has_lost_at_most(0, old @vacancies)
  claim every id: CarrierId {
    @served.has(id) == (id == order.carrier or (old @served).has(id))
  }

  if not @served.add(order.carrier) { return }
  route = plant.carriers[order.carrier].legs
  match @hold_by_zone(route[0].zone) {
    some(hold) => @holds[order.carrier] = hold
    none => {
      @vacancies.release(route[0].from)
      @launch(Launch { order, route })
    }
  }
}

fn Plan.book_and_launch(edit self, _plant: Plant, order: Order, route: [Leg]) {
  proved require @fits(_plant), @orders.has(order), is_proper(_plant, Launch { order, route })
  proved require _plant.carriers[order.carrier].place is :rack(_)
  proved require every leg in route {
    Int(leg.to) < _plant.site.docks.size and @vacancies.has_room(leg.to, order.urgency)
  }

  proved require not @busy_zones.has(route[0].zone), not @vacancies.closures.is_closed(order.to)
  claim never panics
  claim @fits(_plant), @adds_to(old self), @has_launched(order.carrier)
  claim @vacancies.has_lost_at_most(1, old @vacancies)

  @vacancies.book(route)
  @launch(Launch { order, route })
}

fn Plan.launch(edit self, take launch: Launch) {
  @busy_zones.add(launch.route[0].zone)
  @launches.push(launch)
}
