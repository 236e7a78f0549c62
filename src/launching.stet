// Carries out the dispatcher's plan, and keeps the journeys and the blowers in step with the plant.
import shared_state { Table }
import ./blowers { Blowers, Event, only_moved }
import ./dispatch {
  Hold, Launch, Plan, can_all_go, is_busy_after, is_in_hand, is_proper, places_used, room,
  room_after,
}
import ./empties
import ./journeys { Journey, Journeys, Order, out_of_numbers }
import ./layout { DockId, ZoneId }
import ./plant { CarrierId, Plant, has_a_route, is_in_its_zone }

// Whether the plant, the blowers and the journeys all tell the same story.
pub spec fn are_in_step(plant: Plant, blowers: Blowers, journeys: Map<CarrierId, Journey>) -> Bool {
  are_all_tracked(plant, blowers, journeys)
    and every _, journey in journeys { is_in_hand(plant, journey.order) }
}

// Whether each carrier that's under way has a journey, and in a tube, a run with that journey's
// load.
pub spec fn are_all_tracked(
  plant: Plant,
  blowers: Blowers,
  journeys: Map<CarrierId, Journey>,
) -> Bool {
  blowers.follows(plant)
    and every id, journey in journeys { journey.order.carrier == id }
    and every id, carrier in plant.carriers { carrier.legs.is_empty() or journeys.has(id) }
    and every _, run in blowers.runs {
      journeys.get(run.carrier) is some(journey) and journey.order.load == run.load
    }
}

// Whether each waiting carrier has a reason, and any zone that it names is as the reason says.
pub spec fn all_have_reasons(
  plant: Plant,
  blowers: Blowers,
  journeys: Map<CarrierId, Journey>,
  holds: Map<CarrierId, Hold>,
) -> Bool {
  every id, carrier in plant.carriers {
    carrier.place is :tube(_) or not journeys.has(id) or holds.has(id)
  }
    and every _, hold in holds {
      match hold {
        :zone_busy(zone) => blowers.runs.get(zone) is some(run) and not run.is_missing
        :zone_blocked(zone) => blowers.runs.get(zone) is some(run) and run.is_missing
        :no_room(dock) => Int(dock) < plant.site.docks.size
      }
    }
}

// A carrier in a bay waits only while its next zone has a carrier in it. If no zone has one, then
// each journey is waiting for its own bin to have room.
pub spec fn has_no_deadlock(
  plant: Plant,
  blowers: Blowers,
  journeys: Map<CarrierId, Journey>,
) -> Bool {
  every _, carrier in plant.carriers {
    if carrier.legs.first() is some(next) { blowers.runs.has(next.zone) }
  }
    and (not blowers.runs.is_empty()
      or every _, journey in journeys { room(plant, journey.order.to) <= 0 })
}

// Launches all that can go, and returns why each of the others is waiting.
pub fn launch_all(
  edit plant: Plant,
  edit blowers: Blowers,
  edit journeys: Journeys,
) -> Map<CarrierId, Hold> {
  proved require are_in_step(plant, blowers, journeys.active)
  claim never panics except [out_of_numbers]
  claim are_in_step(plant, blowers, journeys.active)
  claim all_have_reasons(plant, blowers, journeys.active, result)
  claim has_no_deadlock(plant, blowers, journeys.active)
  claim only_launched(old plant, plant),
    keeps_runs(old blowers, blowers),
    keeps_journeys(old journeys.active, journeys.active)

  plan = make_plan(plant, blowers, journeys)
  carry_out(edit plant, edit blowers, edit journeys, plan.launches)
  proof {
    gives_reasons(
      plan,
      old plant,
      plant,
      old blowers,
      blowers,
      old journeys.active,
      journeys.active,
    )
    leaves_no_deadlock(
      plan,
      old plant,
      plant,
      old blowers,
      blowers,
      old journeys.active,
      journeys.active,
    )
  }

  plan.holds
}

// Ends the journey of a carrier that has just landed, unless it's only in a bay on its way.
pub fn receive(edit plant: Plant, blowers: Blowers, edit journeys: Journeys, id: CarrierId) {
  proved require has_just_landed(plant, blowers, journeys.active, id)
  claim never panics except [Table.put, Table.remove]
  claim are_in_step(plant, blowers, journeys.active)
  claim identical(plant.site, old plant.site), plant.carriers.size == old plant.carriers.size
  claim changes_only(id, old plant, plant, old journeys.active, journeys.active)
  spec journey = (old journeys.active)[id]
  claim before Journeys.end(_, ended, outcome, _) {
    ended == id
      and outcome is :delivered
      and (old plant.carriers)[id].place == :dock(journey.order.to)
  }

  claim journey.order.load is :empty or plant.carriers.get(id) == (old plant.carriers).get(id)
  claim journeys.active.get(id) == journey
    or ((old plant.carriers)[id].place == :dock(journey.order.to)
      and (old plant.carriers)[id].legs.is_empty())

  proof has_a_route(plant, id)
  order = journeys.active[id].order
  if plant.carriers[id].place != :dock(order.to) { return }
  journeys.end(id, :delivered, blowers.now)
  if order.load is :empty { plant.shelve(id) }
}

// Takes a carrier out of the network, and ends its run and its journey.
pub fn take_out(edit plant: Plant, edit blowers: Blowers, edit journeys: Journeys, id: CarrierId) {
  proved require are_in_step(plant, blowers, journeys.active), plant.carriers.has(id)
  proved require every _, run in blowers.runs { run.carrier != id or run.is_missing }
  claim never panics except [Table.put, Table.remove]
  claim are_in_step(plant, blowers, journeys.active)
  claim identical(plant.site, old plant.site), plant.carriers.size == old plant.carriers.size - 1
  claim changes_only(id, old plant, plant, old journeys.active, journeys.active)

  if plant.carriers[id].place is :tube(position) { blowers.abandon(position.zone) }
  if journeys.active.has(id) { journeys.end(id, :removed, blowers.now) }
  plant.remove(id)
}

// This is `are_in_step`, except that one carrier may have reached the end of its journey.
pub spec fn has_just_landed(
  plant: Plant,
  blowers: Blowers,
  journeys: Map<CarrierId, Journey>,
  landed: CarrierId,
) -> Bool {
  are_all_tracked(plant, blowers, journeys)
    and every id, journey in journeys { id == landed or is_in_hand(plant, journey.order) }
    and journeys.get(landed) is some(journey)
    and plant.carriers.get(landed) is some(carrier)
    and (is_in_hand(plant, journey.order)
      or (carrier.place == :dock(journey.order.to) and carrier.legs.is_empty()))
}

pub proof fn stay_in_step(
  before: Plant,
  after: Plant,
  blowers_before: Blowers,
  blowers: Blowers,
  journeys: Map<CarrierId, Journey>,
  event: Event?,
) {
  require are_in_step(before, blowers_before, journeys),
    blowers.follows(after),
    identical(after.site, before.site)
  require only_moved(before.carriers, after.carriers, event),
    blowers.carries_on_from(blowers_before, event)
  claim if event is some(:landed(id)) {
    has_just_landed(after, blowers, journeys, id)
  } else {
    are_in_step(after, blowers, journeys)
  }
}

// Between events, there's nothing new to launch, and no reason for waiting changes.
pub proof fn stay_settled(
  before: Plant,
  after: Plant,
  blowers_before: Blowers,
  blowers: Blowers,
  journeys: Map<CarrierId, Journey>,
  holds: Map<CarrierId, Hold>,
) {
  require all_have_reasons(before, blowers_before, journeys, holds),
    has_no_deadlock(before, blowers_before, journeys)
  require only_moved(before.carriers, after.carriers, none),
    blowers.carries_on_from(blowers_before, none)
  require identical(after.site, before.site),
    not blowers_before.runs.is_empty() or identical(after, before)
  claim all_have_reasons(after, blowers, journeys, holds), has_no_deadlock(after, blowers, journeys)

  if blowers_before.runs.keys().first() is some(zone) { prove blowers.runs.has(zone) }
}

fn make_plan(plant: Plant, blowers: Blowers, journeys: Journeys) -> Plan {
  proved require are_in_step(plant, blowers, journeys.active)
  claim never panics
  claim is_plan_for(result, plant, blowers, journeys.active)
  claim every launch in result.launches { is_as_ordered(journeys.active, launch.order) }

  var plan = Plan(plant, blowers.blocked_zones())
  orders = journeys.oldest_first().map(journey => journey.order)
  restocking = empties.propose(plant, journeys.active, plan)
  prove every order in orders + restocking {
    is_in_hand(plant, order) and is_as_ordered(journeys.active, order)
  }

  plan.serve(plant, orders + restocking)
  plan
}

// Only an empty sets out with no journey.
spec fn is_as_ordered(journeys: Map<CarrierId, Journey>, order: Order) -> Bool {
  match journeys.get(order.carrier) {
    some(journey) => journey.order == order
    none => order.load is :empty
  }
}

// Whether any carrier that has changed has gone from a rack or a bay into a tube.
pub spec fn only_launched(before: Plant, after: Plant) -> Bool {
  identical(after.site, before.site)
    and after.carriers.size == before.carriers.size
    and every id: CarrierId {
      after.carriers.get(id) == before.carriers.get(id)
        or (before.carriers.get(id) is some(was)
          and after.carriers.get(id) is some(now)
          and now.place is :tube(_)
          and (was.place is :rack(_) or (was.place is :dock(_) and not was.legs.is_empty())))
    }
}

pub spec fn changes_only(
  id: CarrierId,
  before: Plant,
  after: Plant,
  journeys_before: Map<CarrierId, Journey>,
  journeys: Map<CarrierId, Journey>,
) -> Bool {
  every other: CarrierId {
    other == id
      or (after.carriers.get(other) == before.carriers.get(other)
        and journeys.get(other) == journeys_before.get(other))
  }
}

pub spec fn keeps_runs(before: Blowers, after: Blowers) -> Bool {
  after.now == before.now and every zone: ZoneId {
    identical(after.runs.get(zone), before.runs.get(zone))
      or (not before.runs.has(zone) and after.runs.get(zone) is some(run) and not run.is_missing)
  }
}

pub spec fn keeps_journeys(
  before: Map<CarrierId, Journey>,
  after: Map<CarrierId, Journey>,
) -> Bool {
  every id, journey in before { after.get(id) == journey }
}

fn carry_out(
  edit plant: Plant,
  edit blowers: Blowers,
  edit journeys: Journeys,
  launches: [Launch],
) {
  proved require are_in_step(plant, blowers, journeys.active), can_all_go(plant, launches)
  proved require every launch in launches { is_as_ordered(journeys.active, launch.order) }
  claim never panics except [out_of_numbers]
  claim are_in_step(plant, blowers, journeys.active)
  claim only_launched(old plant, plant),
    keeps_runs(old blowers, blowers),
    keeps_journeys(old journeys.active, journeys.active)
  claim has_carried_out(old plant, plant, old journeys.active, journeys.active, launches)

  for done, launch in launches {
    invariant are_in_step(plant, blowers, journeys.active)
    invariant only_launched(old plant, plant),
      keeps_runs(old blowers, blowers),
      keeps_journeys(old journeys.active, journeys.active)
    invariant has_carried_out(
      old plant,
      plant,
      old journeys.active,
      journeys.active,
      launches[..done],
    )

    proof passes_interlock(old plant, plant, old journeys.active, journeys.active, launches, done)
    launch_one(edit plant, edit blowers, edit journeys, launch)
  }
}

spec fn has_carried_out(
  before: Plant,
  after: Plant,
  journeys_before: Map<CarrierId, Journey>,
  journeys_after: Map<CarrierId, Journey>,
  launches: [Launch],
) -> Bool {
  every dock: DockId { room(after, dock) == room_after(before, launches, dock) }
    and every launch in launches {
      launch.route.size > 0
        and after.carriers.get(launch.order.carrier) is some(carrier)
        and carrier.is_moving_in(launch.route[0].zone)
    }
    and every id: CarrierId {
      any launch in launches { launch.order.carrier == id }
        or (after.carriers.get(id) == before.carriers.get(id)
          and journeys_after.get(id) == journeys_before.get(id))
    }
}

proof fn passes_interlock(
  before: Plant,
  after: Plant,
  journeys_before: Map<CarrierId, Journey>,
  journeys_after: Map<CarrierId, Journey>,
  launches: [Launch],
  done: Int,
) {
  require 0 <= done < launches.size,
    can_all_go(before, launches),
    identical(after.site, before.site)
  require has_carried_out(before, after, journeys_before, journeys_after, launches[..done])

  spec launch = launches[done]
  spec id = launch.order.carrier
  claim after.carriers.get(id) == before.carriers.get(id),
    journeys_after.get(id) == journeys_before.get(id)
  claim is_proper(after, launch), after.can_launch(id, launch.route)

  prove is_proper(before, launch)
  prove every leg in launch.route { Int(leg.to) < after.site.docks.size }
  unfold dispatch.can_follow(before, launches[..done], launch)
  prove not is_busy_after(before, launches[..done], launch.route[0].zone)
  prove every earlier in launches[..done] {
    is_proper(before, earlier) and earlier.order.carrier != id
  }

  prove after.carriers.get(id) == before.carriers.get(id)
  prove every _, other in after.carriers { not other.is_moving_in(launch.route[0].zone) }
  prove every leg in launch.route { after.carriers[id].holds(leg.to) or room(after, leg.to) > 0 }
}

fn launch_one(edit plant: Plant, edit blowers: Blowers, edit journeys: Journeys, launch: Launch) {
  spec id = launch.order.carrier
  proved require are_in_step(plant, blowers, journeys.active),
    is_as_ordered(journeys.active, launch.order)
  proved require is_proper(plant, launch), plant.can_launch(id, launch.route)
  claim never panics except [out_of_numbers]
  claim are_in_step(plant, blowers, journeys.active)
  claim only_launched(old plant, plant),
    keeps_runs(old blowers, blowers),
    keeps_journeys(old journeys.active, journeys.active)
  claim every dock: DockId {
    room(plant, dock) == room(old plant, dock) - places_used(old plant, launch, dock)
  }

  claim plant.carriers.get(id) is some(carrier) and carrier.is_moving_in(launch.route[0].zone)
  claim changes_only(id, old plant, plant, old journeys.active, journeys.active)

  proof has_a_route(plant, id)
  Launch { order, route } = launch
  if not journeys.active.has(order.carrier) { _ = journeys.begin(order, blowers.now) }
  blowers.launch(edit plant, order.carrier, route, order.load)
}

spec fn is_plan_for(
  plan: Plan,
  plant: Plant,
  blowers: Blowers,
  journeys: Map<CarrierId, Journey>,
) -> Bool {
  plan.fits(plant)
    and every zone: ZoneId {
      plan.blocked_zones.has(zone) == (blowers.runs.get(zone) is some(run) and run.is_missing)
    }
    and every _, journey in journeys { plan.has_settled(plant, journey.order) }
}

proof fn gives_reasons(
  plan: Plan,
  before: Plant,
  after: Plant,
  blowers_before: Blowers,
  blowers: Blowers,
  journeys_before: Map<CarrierId, Journey>,
  journeys: Map<CarrierId, Journey>,
) {
  require is_plan_for(plan, before, blowers_before, journeys_before),
    are_in_step(after, blowers, journeys)
  require has_carried_out(before, after, journeys_before, journeys, plan.launches),
    keeps_runs(blowers_before, blowers)
  require identical(after.site, before.site)
  claim all_have_reasons(after, blowers, journeys, plan.holds)

  prove every zone: ZoneId {
    if is_busy_after(before, plan.launches, zone) { blowers.runs.has(zone) }
  }

  prove every id, carrier in after.carriers {
    if carrier.place is not :tube(_) and journeys.has(id) { plan.holds.has(id) }
  } by {
    prove not plan.has_launched(id)
    prove plan.has_settled(before, journeys[id].order)
  }
}

proof fn leaves_no_deadlock(
  plan: Plan,
  before: Plant,
  after: Plant,
  blowers_before: Blowers,
  blowers: Blowers,
  journeys_before: Map<CarrierId, Journey>,
  journeys: Map<CarrierId, Journey>,
) {
  require is_plan_for(plan, before, blowers_before, journeys_before),
    are_in_step(after, blowers, journeys)
  require has_carried_out(before, after, journeys_before, journeys, plan.launches),
    keeps_runs(blowers_before, blowers)
  claim has_no_deadlock(after, blowers, journeys)

  prove every zone: ZoneId {
    if is_busy_after(before, plan.launches, zone) { blowers.runs.has(zone) }
  }

  prove every id, carrier in after.carriers {
    if carrier.legs.size > 0 { blowers.runs.has(carrier.legs[0].zone) }
  } by {
    has_a_route(after, id)
    is_in_its_zone(after, id)
    if carrier.place is not :tube(_) {
      prove not plan.has_launched(id)
      prove journeys_before.get(id) == journeys[id] and before.carriers.get(id) == carrier
      prove plan.has_settled(before, journeys[id].order)
    }
  }

  if blowers.runs.is_empty() {
    prove every launch in plan.launches { blowers.runs.has(launch.route[0].zone) }
    prove plan.launches.first() is none
    prove every id, carrier in before.carriers { after.carriers.get(id) == carrier }
    prove plan.is_idle(before)
    prove every id, journey in journeys { room(after, journey.order.to) <= 0 } by {
      prove journeys_before.get(id) == journey
      prove plan.has_settled(before, journey.order)
      prove before.carriers.get(id) == after.carriers.get(id)
      prove room(before, journey.order.to) <= 0
    }
  }
}
