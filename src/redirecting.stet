// Changes where journeys are going.
import ./dispatch
import ./journeys { Order }
import ./launching { line_for }
import ./layout { DockId, Layout }
import ./parts { Parts }
import ./plant { Carrier, CarrierId, Plant, can_switch_to, has_a_route }
import ./refusal { Refusal }
import ./routes { Leg }
import ./vacancies { Vacancies, bookings, is_full_for, room }

part proofs/redirecting

// Gives a carrier's journey a new destination, or fails and changes nothing.
pub fn redirect(edit parts: Parts, id: CarrierId, to: DockId) {
  require parts.plant.site.is_station(to)
  proved require parts.is_in_step()
  claim if succeeds { has_redirected(old parts, parts, id, to) }
  claim if fails { identical(parts, old parts) }

  line = trial_line(parts)
  at = line.find_where(order => order.carrier == id) else panic("every journey is in line")
  vacancies = vacancies_behind(parts, line[..at])
  change_destination(edit parts, vacancies, id, to)
}

// Redirects the journeys that are bound for a station that has just closed, and the loads waiting
// for any other whose stand-ins now lead the same way. The loads are tried first, and then the
// empties, each in the order of the line. One that would be refused keeps its destination.
pub fn forward(edit parts: Parts, station: DockId, stand_in: DockId) {
  proved require parts.is_in_step(), parts.plant.site.is_station(stand_in)
  proved require not parts.closures.is_closed(stand_in)

  // The only detours to be had are those that this closure has made, which end at its stand-in.
  proved require every id, journey in parts.journeys.active {
    Order { from, to, .. } = journey.order
    parts.has_left(id)
      or parts.closures.has_no_detour(from, to)
      or (from != stand_in and parts.closures.end_of_chain(to) == stand_in)
  }

  claim has_redirected_some(old parts, parts, stand_in), parts.misses_no_detour()
  claim every id, journey in old parts.journeys.active {
    parts.journeys.active.get(id) == journey
      or journey.order.to == station
      or (parts.closures.is_closed(journey.order.to) and not (old parts).has_left(id))
  }

  chosen = to_forward(parts, station, stand_in)
  empties = Set.of(chosen.keys().filter(id => parts.journeys.active[id].order.load is :empty))
  loads = chosen.difference(empties)
  prove every id: CarrierId { chosen.has(id) == (loads.has(id) or empties.has(id)) }

  var line = trial_line(parts)
  redirect_all(edit parts, edit line, loads, stand_in)
  redirect_all(edit parts, edit line, empties, stand_in)
  proof leaves_no_detour(old parts, parts, chosen, stand_in)
}

// Returns the carriers of the journeys that a CLOSE tries to forward.
fn to_forward(parts: Parts, station: DockId, stand_in: DockId) -> Set<CarrierId> {
  claim every id in result {
    parts.journeys.active.get(id) is some(journey)
      and (journey.order.to == station
        or (parts.closures.is_closed(journey.order.to) and not parts.has_left(id)))
  }

  claim every id, journey in parts.journeys.active {
    to = journey.order.to
    if parts.closures.is_closed(to) and parts.closures.end_of_chain(to) == stand_in {
      result.has(id) or parts.has_left(id)
    }
  }

  Set.of(parts.journeys.active.keys().filter(id => {
    to = parts.journeys.active[id].order.to
    is_waiting = not parts.plant.carriers[id].has_left()
    to == station or (is_waiting and parts.closures.forwards(to, stand_in))
  }))
}

// Tries to redirect each of these carriers, in its place in line, and keeps the line up to date.
fn redirect_all(edit parts: Parts, edit line: List<Order>, chosen: Set<CarrierId>, to: DockId) {
  spec start = old parts
  spec site = start.plant.site.value
  proved require start.is_in_step(), site.is_station(to), are_between_stations(site, line)
  proved require lists_every_journey(start, line)
  claim has_redirected_some(start, parts, to), leaves_the_rest(start, parts, chosen)
  claim are_between_stations(site, line), lists_every_journey(parts, line)
  claim every id in chosen {
    if start.journeys.active.has(id) { has_tried(start, parts, id, to) }
  }

  if chosen.is_empty() { return }

  // One count is carried down the line. A new one for each of 1,000 journeys would take seconds.
  var vacancies = Vacancies(parts)
  for at in 0..line.size {
    invariant has_redirected_some(start, parts, to), leaves_the_rest(start, parts, chosen)
    invariant vacancies.promises_only_room_in(parts.plant), are_between_stations(site, line)
    invariant identical(vacancies.reserved, parts.reserved), has_same_carriers(old line, line)
    invariant vacancies.has_no_count_below(-2 * at)
    invariant every done in 0..at {
      if chosen.has(line[done].carrier) { has_tried(start, parts, line[done].carrier, to) }
    }

    id = line[at].carrier
    if chosen.has(id) {
      booked = parts.plant.carriers[id].legs
      change_destination(edit parts, vacancies, id, to) catch _ { continue }
      line[at].to = to

      // If that changes whom a jam holds, then it changes which of those ahead have first call.
      tied_up = vacancies.tied_up_docks()
      vacancies.rebook(booked, parts.plant.carriers[id].legs)
      if vacancies.tied_up_docks() != tied_up { vacancies = vacancies_behind(parts, line[..at]) }
    }

    keep_places_for(edit vacancies, parts.plant, line[at])
  }
}

// Draws up the line as it stands, only to see who is ahead of whom. Its outages are dropped, since
// only a plan that launches may promise an empty or set a source back.
fn trial_line(parts: Parts) -> List<Order> {
  proved require parts.is_in_step()
  claim lists_every_journey(parts, result), are_between_stations(parts.plant.site.value, result)

  line_for(parts, Vacancies(parts)).orders
}

// Counts the places that are left once these orders have had their first call.
fn vacancies_behind(parts: Parts, ahead: [Order]) -> Vacancies {
  proved require are_between_stations(parts.plant.site.value, ahead)
  claim result.promises_only_room_in(parts.plant), identical(result.reserved, parts.reserved)
  claim result.has_no_count_below(-ahead.size)

  var vacancies = Vacancies(parts)
  for order in ahead { keep_places_for(edit vacancies, parts.plant, order) }
  vacancies
}

// Gives an order its first call on places, as its turn would if it couldn't be launched.
fn keep_places_for(edit vacancies: Vacancies, plant: Plant, order: Order) {
  proved require vacancies.promises_only_room_in(plant)
  proved require plant.site.is_station(order.from), plant.site.is_station(order.to)
  proved require vacancies.has_no_count_below(Int.min_value() + 1)
  claim vacancies.promises_only_room_in(plant), vacancies.has_rules_of(old vacancies)
  claim vacancies.has_lost_at_most(1, old vacancies)

  if plant.carriers[order.carrier].has_left() { return }
  route = routes.between(plant.site.value, order.from, order.to)
  if vacancies.lasting_hold(order, route) is none { vacancies.give_first_call(order, route) }
}

// The vacancies are those that are left behind all who are ahead of this journey in line.
fn change_destination(edit parts: Parts, vacancies: Vacancies, id: CarrierId, to: DockId) {
  spec start = old parts
  proved require start.is_in_step(),
    vacancies.promises_only_room_in(parts.plant),
    parts.plant.site.is_station(to)
  claim if succeeds { has_redirected(start, parts, id, to) }
  claim if fails { identical(parts, old parts) }

  // One that hasn't left can go anywhere but its own station.
  claim start.has_left(id) or succeeds or start.journeys.active[id].order.from == to
  claim parts.has_left(id) == start.has_left(id)
  claim every dock: DockId {
    if succeeds and Int(dock) < parts.plant.site.docks.size {
      room(parts.plant, dock) + bookings(parts.plant.carriers[id].legs, dock)
        == room(start.plant, dock) + bookings(start.plant.carriers[id].legs, dock)
    }
  }

  // Only a stat journey is turned toward the last free place in a bin whose reserve is on.
  claim if succeeds and start.has_left(id) and start.journeys.active[id].order.to != to {
    not is_full_for(start.plant, parts.journeys.active[id].order, vacancies.reserved)
  }

  order = parts.journeys.active[id].order
  if to == order.to { return }

  carrier = parts.plant.carriers[id]
  proof has_a_route(parts.plant, id)
  if not carrier.has_left() {
    if to == order.from { fail Refusal.same_station }
  } else {
    legs = new_legs(parts.plant.site.value, carrier, to) else fail Refusal.too_late
    if legs.any(leg => enters_another_jam(vacancies, carrier, leg)) { fail Refusal.zone_blocked }
    if not legs.all(leg => vacancies.has_room(leg.to, order.urgency) or carrier.holds(leg.to)) {
      fail Refusal.no_room
    }

    proof holds_no_other_bin(parts.plant, order, to)
    parts.plant.rebook(id, legs)
  }

  parts.journeys.redirect(id, to)
  proof stays_in_step(start, parts, id, to)
}

// Returns all the legs that a carrier would have left, or none if it has no bay to turn in.
fn new_legs(site: Layout, carrier: Carrier, to: DockId) -> List<Leg>? {
  proved require site.is_sound(), site.is_station(to), routes.is_route(site, carrier.legs)
  proved require match carrier.place {
    :tube(_) => true
    :dock(bay) => site.is_bay(bay) and carrier.legs.first()?.from == bay
    :rack(_) => false
  }

  claim if result is some(legs) {
    can_switch_to(site, carrier, legs) and legs[legs.size - 1].to == to
  }

  kept = if carrier.place is :tube(_) { 1 } else { 0 }
  next = try carrier.legs.get(kept)
  carrier.legs[..kept] + routes.from_bay(site, next.from, next.zone, to)
}

fn enters_another_jam(vacancies: Vacancies, carrier: Carrier, leg: Leg) -> Bool {
  vacancies.blocked_zones.has(leg.zone) and not carrier.legs.any(booked => booked.zone == leg.zone)
}
