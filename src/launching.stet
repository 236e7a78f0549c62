// Carries out the dispatcher's plan, and keeps the journeys and the blowers in step with the plant.
// These steps come partway through a change, when Network's claims needn't hold, so they take its
// parts.
import shared_state { Table }
import ./blowers { Blowers, Event, only_moved }
import ./closures { Closures }
import ./dispatch {
  Hold, Launch, Plan, are_stations, can_all_go, is_busy_after, is_full_for, is_in_hand, is_proper,
  places_used, room, room_after,
}
import ./empties { Outages, name_zones_of }
import ./journeys { Journey, Journeys, Order, out_of_numbers }
import ./layout { DockId, ZoneId }
import ./parts { Parts }
import ./plant { CarrierId, Plant, has_a_route, is_in_its_zone }

part proofs/launching

// The network's parts at one moment.
pub spec data Snapshot { plant: Plant, blowers: Blowers, journeys: Map<CarrierId, Journey> }

pub spec fn snapshot(plant: Plant, blowers: Blowers, journeys: Journeys) -> Snapshot {
  Snapshot { plant, blowers, journeys: journeys.active }
}

// Whether the plant, the blowers and the journeys all tell the same story.
pub spec fn Snapshot.is_in_step(self) -> Bool {
  @tracks_all_carriers() and every _, journey in @journeys { is_in_hand(@plant, journey.order) }
}

// Whether each carrier that's under way has a journey, and in a tube, a run with that load.
pub spec fn Snapshot.tracks_all_carriers(self) -> Bool {
  @blowers.follows(@plant)
    and every id, journey in @journeys { journey.order.carrier == id }
    and every id, carrier in @plant.carriers { carrier.legs.is_empty() or @journeys.has(id) }
    and every _, run in @blowers.runs {
      @journeys.get(run.carrier) is some(journey) and journey.order.load == run.load
    }
}

// Whether each waiting carrier has a reason, and any zone that it names is as the reason says.
pub spec fn Snapshot.is_explained_by(self, holds: Map<CarrierId, Hold>) -> Bool {
  every id, carrier in @plant.carriers {
    carrier.place is :tube(_) or not @journeys.has(id) or holds.has(id)
  }
    and every _, hold in holds {
      match hold {
        :zone_busy(zone) => @blowers.runs.get(zone) is some(run) and not run.is_missing
        :zone_blocked(zone) => @blowers.runs.get(zone) is some(run) and run.is_missing
        :no_room(dock) | :closed(dock) => Int(dock) < @plant.site.docks.size
      }
    }
}

// A carrier in a bay waits only while its next zone has a carrier in it. If no zone has one, then
// each journey is waiting for its own bin to have room for it, or for its destination to open.
pub spec fn Snapshot.has_no_deadlock(self, closures: Closures, reserved: Set<DockId>) -> Bool {
  every _, carrier in @plant.carriers {
    if carrier.legs.first() is some(next) { @blowers.runs.has(next.zone) }
  }
    and (not @blowers.runs.is_empty() or every _, journey in @journeys {
      is_full_for(@plant, journey.order, reserved) or closures.is_closed(journey.order.to)
    })
}

// Whether each journey that has left for a closed station had already left for it before.
pub spec fn Snapshot.sent_none_to(self, closures: Closures, before: Snapshot) -> Bool {
  every id, journey in @journeys {
    if closures.is_closed(journey.order.to) and @has_left(id) {
      before.has_left(id) and before.journeys.get(id) == journey
    }
  }
}

// Whether each load that's waiting for a closed station has no stand-in that it could go to.
pub spec fn Snapshot.misses_no_detour(self, closures: Closures) -> Bool {
  every id, journey in @journeys {
    @has_left(id) or closures.has_no_detour(journey.order.from, journey.order.to)
  }
}

pub spec fn Snapshot.has_left(self, id: CarrierId) -> Bool {
  @plant.carriers.get(id) is some(carrier) and not carrier.legs.is_empty()
}

// Launches all that can go, and notes why each of the others is waiting. Call this after any change
// to the carriers, journeys, closures, reserves or blocked zones.
pub fn launch_all(edit parts: Parts) {
  proved require parts.snapshot().is_in_step()
  proved require are_stations(parts.plant.site.value, parts.reserved),
    name_zones_of(parts.plant.site.value, parts.outages)
  claim never panics except [out_of_numbers]
  claim name_zones_of(parts.plant.site.value, parts.outages)
  claim parts.snapshot().is_in_step()
  claim parts.snapshot().is_explained_by(parts.holds)
  claim parts.snapshot().has_no_deadlock(parts.closures, parts.reserved)
  claim parts.snapshot().only_launched_since(old parts.snapshot())
  claim parts.snapshot().sent_none_to(parts.closures, old parts.snapshot())
  claim if (old parts.snapshot()).misses_no_detour(parts.closures) {
    parts.snapshot().misses_no_detour(parts.closures)
  }

  spec start = parts.snapshot()
  plan = make_plan(
    parts.plant,
    parts.blowers,
    parts.journeys,
    edit parts.outages,
    parts.closures,
    parts.reserved,
  )

  // Only an empty sets out with no journey, and its station then has one coming.
  for launch in plan.launches {
    if not parts.journeys.active.has(launch.order.carrier) {
      _ = parts.outages.swap_remove(launch.order.to)
    }
  }

  carry_out(
    edit parts.plant,
    edit parts.blowers,
    edit parts.journeys,
    parts.reserved,
    plan.launches,
  )
  proof gives_reasons(plan, start, parts.snapshot())
  proof leaves_no_deadlock(plan, start, parts.snapshot())
  proof starts_none_for_closed(plan, start, parts.snapshot())
  parts.holds = plan.holds
}

fn make_plan(
  plant: Plant,
  blowers: Blowers,
  journeys: Journeys,
  edit outages: Outages,
  closures: Closures,
  reserved: Set<DockId>,
) -> Plan {
  spec start = snapshot(plant, blowers, journeys)
  proved require start.is_in_step(), are_stations(plant.site.value, reserved)
  proved require name_zones_of(plant.site.value, outages)
  claim never panics
  claim name_zones_of(plant.site.value, outages)
  claim is_plan_for(result, start), every launch in result.launches { start.allows(launch.order) }
  claim identical(result.closures, closures), identical(result.reserved, reserved)

  var plan = Plan(plant, blowers.blocked_zones(), closures, reserved)
  plan.serve(plant, line_for(plant, blowers, journeys, edit outages, plan))
  plan
}

// Lines up the journeys, and the empties that should be sent, for a plan that's just been begun.
pub fn line_for(
  plant: Plant,
  blowers: Blowers,
  journeys: Journeys,
  edit outages: Outages,
  plan: Plan,
) -> List<Order> {
  spec start = snapshot(plant, blowers, journeys)
  proved require start.is_in_step(), plan.has_tables_for(plant.site.value)
  proved require name_zones_of(plant.site.value, outages)
  claim never panics
  claim name_zones_of(plant.site.value, outages)
  claim every order in result { is_in_hand(plant, order) and start.allows(order) }
  claim every _, journey in journeys.active { result.has(journey.order) }
  claim dispatch.has_stat_first(result)

  restocking = empties.propose(plant, journeys.active, plan, edit outages, blowers.now)
  dispatch.line_up(journeys.oldest_first(), restocking, blowers.now)
}

fn carry_out(
  edit plant: Plant,
  edit blowers: Blowers,
  edit journeys: Journeys,
  reserved: Set<DockId>,
  launches: [Launch],
) {
  spec start = old snapshot(plant, blowers, journeys)
  proved require start.is_in_step(), can_all_go(plant, reserved, launches)
  proved require every launch in launches { start.allows(launch.order) }
  claim never panics except [out_of_numbers]
  claim has_carried_out(start, snapshot(plant, blowers, journeys), launches)

  for done, launch in launches {
    invariant has_carried_out(start, snapshot(plant, blowers, journeys), launches[..done])

    proof passes_interlock(start, snapshot(plant, blowers, journeys), reserved, launches, done)
    launch_one(edit plant, edit blowers, edit journeys, reserved, launch)
  }
}

fn launch_one(
  edit plant: Plant,
  edit blowers: Blowers,
  edit journeys: Journeys,
  _reserved: Set<DockId>,
  launch: Launch,
) {
  spec start = old snapshot(plant, blowers, journeys)
  spec id = launch.order.carrier
  proved require start.is_in_step(), start.allows(launch.order)
  proved require is_proper(plant, launch), plant.can_launch(id, launch.route)

  // Only a stat journey sets out for the last free place in a bin whose reserve is on.
  proved require start.has_left(id) or not is_full_for(plant, launch.order, _reserved)
  claim never panics except [out_of_numbers]
  claim snapshot(plant, blowers, journeys).is_in_step()
  claim snapshot(plant, blowers, journeys).only_launched_since(start)
  claim snapshot(plant, blowers, journeys).differs_only_in(id, start)
  claim plant.carriers.get(id) is some(carrier) and carrier.is_moving_in(launch.route[0].zone)
  claim journeys.active.get(id) is some(journey) and journey.order == launch.order
  claim every dock: DockId {
    room(plant, dock) == room(start.plant, dock) - places_used(start.plant, launch, dock)
  }

  proof has_a_route(plant, id)
  Launch { order, route } = launch
  if not journeys.active.has(order.carrier) { _ = journeys.begin(order, order.to, blowers.now) }
  blowers.launch(edit plant, order.carrier, route, order.load)
}

// Ends the journey of a carrier that has just landed, unless it's only in a bay on its way.
pub fn receive(edit plant: Plant, blowers: Blowers, edit journeys: Journeys, id: CarrierId) {
  spec start = old snapshot(plant, blowers, journeys)
  proved require start.has_just_landed(id)
  spec journey = start.journeys[id]
  spec landed = start.plant.carriers[id]
  spec has_arrived = landed.place == :dock(journey.order.to) and landed.legs.is_empty()
  claim before Journeys.end(_, ended, outcome, _) {
    ended == id and outcome is :delivered and has_arrived
  }

  claim has_arrived or journeys.active.get(id) == journey
  claim if journeys.active.has(id) {
    journeys.active[id] == journey and plant.carriers.get(id) == landed
  }

  claim journey.order.load is :empty or plant.carriers.get(id) == landed
  claim never panics except [Table.put, Table.remove]
  claim snapshot(plant, blowers, journeys).is_in_step()
  claim snapshot(plant, blowers, journeys).differs_only_in(id, start)
  claim plant.carriers.size == start.plant.carriers.size

  proof has_a_route(plant, id)
  order = journeys.active[id].order
  if plant.carriers[id].place != :dock(order.to) { return }
  journeys.end(id, :delivered, blowers.now)
  if order.load is :empty { plant.shelve(id) }
}

// Takes a carrier out of the network, and ends its run and its journey.
pub fn take_out(edit plant: Plant, edit blowers: Blowers, edit journeys: Journeys, id: CarrierId) {
  spec start = old snapshot(plant, blowers, journeys)
  proved require start.is_in_step(), plant.carriers.has(id)
  proved require every _, run in blowers.runs { run.carrier != id or run.is_missing }
  claim never panics except [Table.put, Table.remove]
  claim snapshot(plant, blowers, journeys).is_in_step()
  claim snapshot(plant, blowers, journeys).differs_only_in(id, start)
  claim plant.carriers.size == start.plant.carriers.size - 1

  if plant.carriers[id].place is :tube(position) { blowers.abandon(position.zone) }
  if journeys.active.has(id) { journeys.end(id, :removed, blowers.now) }
  plant.remove(id)
}
