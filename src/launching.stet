// Carries out the dispatcher's plan, and keeps the journeys and the blowers in step with the plant.
import shared_state { Table }
import ./blowers { Event, only_moved }
import ./dispatch {
  Launch, Plan, can_all_go, is_busy_after, is_in_hand, is_proper, places_used, room_after,
}
import ./empties
import ./journeys { Journeys, Order, out_of_numbers }
import ./layout { DockId, ZoneId }
import ./outages { Outages }
import ./parts { Parts }
import ./plant { CarrierId, has_a_route, is_in_its_zone }
import ./vacancies { Vacancies, is_full_for, room }

part proofs/launching

// Launches all that can go, and notes why each of the others is waiting. Call this after any change
// to the carriers, journeys, closures, reserves or blocked zones.
pub fn launch_all(edit parts: Parts) {
  proved require parts.is_in_step()
  claim never panics except [out_of_numbers]
  claim parts.is_in_step(), parts.is_explained_by(parts.holds), parts.has_no_deadlock()
  claim parts.only_launched_since(old parts), parts.sent_none_to_closed_since(old parts)
  claim if (old parts).misses_no_detour() { parts.misses_no_detour() }

  plan = make_plan(edit parts)
  spec start = parts
  carry_out(edit parts, plan.launches)
  proof gives_reasons(plan, start, parts)
  proof leaves_no_deadlock(plan, start, parts)
  proof starts_none_for_closed(plan, start, parts)
  parts.holds = plan.holds
}

// Decides what to launch, and remembers the promises of empties that it makes.
fn make_plan(edit parts: Parts) -> Plan {
  proved require parts.is_in_step()
  claim never panics
  claim parts.is_in_step(), is_plan_for(result, parts)
  claim every launch in result.launches { parts.allows(launch.order) }

  var plan = Plan(parts)
  Line { orders, outages } = line_for(parts, plan.vacancies)
  plan.serve(parts.plant, orders)
  parts.outages = outages
  parts.outages.end_for(plan.launches, parts.journeys)
  plan
}

// The orders in turn, and the outages as they'd be if the empties among them were promised.
pub data Line { orders: List<Order>, outages: Outages }

// Lines up the journeys, and the empties that should be sent. The vacancies are a fresh count.
pub fn line_for(parts: Parts, vacancies: Vacancies) -> Line {
  proved require parts.is_in_step(), vacancies.has_tables_for(parts.plant.site.value)
  claim never panics
  claim result.outages.rely_only_on_zones_of(parts.plant.site.value)
  claim every order in result.orders { is_in_hand(parts.plant, order) and parts.allows(order) }
  claim every _, journey in parts.journeys.active { result.orders.has(journey.order) }
  claim dispatch.has_stat_first(result.orders)

  (restocking, outages) = empties.propose(parts, vacancies)
  orders = dispatch.line_up(parts.journeys.oldest_first(), restocking, parts.blowers.now)
  Line { orders, outages }
}

fn carry_out(edit parts: Parts, launches: [Launch]) {
  proved require parts.is_in_step(), can_all_go(parts.plant, parts.reserved, launches)
  proved require every launch in launches { parts.allows(launch.order) }
  claim never panics except [out_of_numbers]
  claim has_carried_out(old parts, parts, launches)

  for done, launch in launches {
    invariant has_carried_out(old parts, parts, launches[..done])

    proof passes_interlock(old parts, parts, launches, done)
    launch_one(edit parts, launch)
  }
}

fn launch_one(edit parts: Parts, launch: Launch) {
  spec start = old parts
  spec id = launch.order.carrier
  proved require start.is_in_step(), start.allows(launch.order)
  proved require is_proper(start.plant, launch), start.plant.can_launch(id, launch.route)

  // Only a stat journey sets out for the last free place in a bin whose reserve is on.
  proved require start.has_left(id) or not is_full_for(start.plant, launch.order, start.reserved)
  claim never panics except [out_of_numbers]
  claim parts.is_in_step(), parts.only_launched_since(start), parts.differs_only_in(id, start)
  claim parts.plant.carriers.get(id) is some(carrier) and carrier.is_moving_in(launch.route[0].zone)
  claim parts.journeys.active.get(id) is some(journey) and journey.order == launch.order
  claim every dock: DockId {
    room(parts.plant, dock) == room(start.plant, dock) - places_used(start.plant, launch, dock)
  }

  proof has_a_route(parts.plant, id)
  Launch { order, route } = launch
  if not parts.journeys.active.has(order.carrier) {
    _ = parts.journeys.begin(order, order.to, parts.blowers.now)
  }

  parts.blowers.launch(edit parts.plant, order.carrier, route, order.load)
}

// Ends the journey of a carrier that has just landed, unless it's only in a bay on its way.
pub fn receive(edit parts: Parts, id: CarrierId) {
  spec start = old parts
  proved require start.has_just_landed(id)
  spec journey = start.journeys.active[id]
  spec landed = start.plant.carriers[id]
  spec has_arrived = landed.place == :dock(journey.order.to) and landed.legs.is_empty()
  claim before Journeys.end(_, ended, outcome, _) {
    ended == id and outcome is :delivered and has_arrived
  }

  claim has_arrived or parts.journeys.active.get(id) == journey
  claim if parts.journeys.active.has(id) {
    parts.journeys.active[id] == journey and parts.plant.carriers.get(id) == landed
  }

  claim journey.order.load is :empty or parts.plant.carriers.get(id) == landed
  claim never panics except [Table.put, Table.remove]
  claim parts.is_in_step(), parts.differs_only_in(id, start)
  claim parts.plant.carriers.size == start.plant.carriers.size

  proof has_a_route(parts.plant, id)
  order = parts.journeys.active[id].order
  if parts.plant.carriers[id].place != :dock(order.to) { return }
  parts.journeys.end(id, :delivered, parts.blowers.now)
  if order.load is :empty { parts.plant.shelve(id) }
}

// Takes a carrier out of the network, and ends its run and its journey.
pub fn take_out(edit parts: Parts, id: CarrierId) {
  spec start = old parts
  proved require start.is_in_step(), parts.plant.carriers.has(id)
  proved require every _, run in parts.blowers.runs { run.carrier != id or run.is_missing }
  claim never panics except [Table.put, Table.remove]
  claim parts.is_in_step(), parts.differs_only_in(id, start)
  claim parts.plant.carriers.size == start.plant.carriers.size - 1

  if parts.plant.carriers[id].place is :tube(position) { parts.blowers.abandon(position.zone) }
  if parts.journeys.active.has(id) { parts.journeys.end(id, :removed, parts.blowers.now) }
  parts.plant.remove(id)
}
