// Why carrying out a plan, and letting time pass, keep the network's claims true.
part of launching

// Whether an order is its carrier's own. Only an empty sets out with no journey.
pub spec fn Snapshot.allows(self, order: Order) -> Bool {
  match @journeys.get(order.carrier) {
    some(journey) => journey.order == order
    none => order.load is :empty
  }
}

// Whether all that has happened is that carriers have gone from racks and bays into idle zones.
pub spec fn Snapshot.only_launched_since(self, before: Snapshot) -> Bool {
  identical(@plant.site, before.plant.site)
    and @blowers.now == before.blowers.now
    and @plant.carriers.size == before.plant.carriers.size
    and every id, journey in before.journeys { @journeys.get(id) == journey }
    and every id: CarrierId {
      @plant.carriers.get(id) == before.plant.carriers.get(id)
        or (before.plant.carriers.get(id) is some(was)
          and @plant.carriers.get(id) is some(now)
          and now.place is :tube(_)
          and (was.place is :rack(_) or (was.place is :dock(_) and not was.legs.is_empty())))
    }
    and every zone: ZoneId {
      identical(@blowers.runs.get(zone), before.blowers.runs.get(zone))
        or (not before.blowers.runs.has(zone)
          and @blowers.runs.get(zone) is some(run)
          and not run.is_missing)
    }
}

pub spec fn Snapshot.differs_only_in(self, id: CarrierId, before: Snapshot) -> Bool {
  identical(@plant.site, before.plant.site) and every other: CarrierId {
    other == id
      or (@plant.carriers.get(other) == before.plant.carriers.get(other)
        and @journeys.get(other) == before.journeys.get(other))
  }
}

spec fn is_plan_for(plan: Plan, start: Snapshot) -> Bool {
  plan.fits(start.plant)
    and every zone: ZoneId {
      plan.blocked_zones.has(zone) == (start.blowers.runs.get(zone) is some(run) and run.is_missing)
    }
    and every _, journey in start.journeys { plan.has_settled(start.plant, journey.order) }
}

spec fn has_carried_out(before: Snapshot, after: Snapshot, launches: [Launch]) -> Bool {
  after.is_in_step()
    and after.only_launched_since(before)
    and every dock: DockId {
      room(after.plant, dock) == room_after(before.plant, launches, dock)
    }
    and every launch in launches {
      launch.route.size > 0
        and after.plant.carriers.get(launch.order.carrier) is some(carrier)
        and carrier.is_moving_in(launch.route[0].zone)
        and after.journeys.get(launch.order.carrier) is some(journey)
        and journey.order == launch.order
    }
    and every id: CarrierId {
      any launch in launches { launch.order.carrier == id }
        or (after.plant.carriers.get(id) == before.plant.carriers.get(id)
          and after.journeys.get(id) == before.journeys.get(id))
    }
}

// The interlock accepts each of a plan's launches, once those before it have been made.
proof fn passes_interlock(
  before: Snapshot,
  after: Snapshot,
  reserved: Set<DockId>,
  launches: [Launch],
  done: Int,
) {
  require 0 <= done < launches.size, can_all_go(before.plant, reserved, launches)
  require has_carried_out(before, after, launches[..done])

  spec launch = launches[done]
  spec id = launch.order.carrier
  spec now = after.plant
  claim now.carriers.get(id) == before.plant.carriers.get(id)
  claim after.journeys.get(id) == before.journeys.get(id)
  claim is_proper(now, launch), now.can_launch(id, launch.route)
  claim after.has_left(id) or not is_full_for(now, launch.order, reserved)

  prove is_proper(before.plant, launch)
  prove every earlier in launches[..done] {
    is_proper(before.plant, earlier) and earlier.order.carrier != id
  }

  prove every _, other in now.carriers { not other.is_moving_in(launch.route[0].zone) }
  prove every leg in launch.route { now.carriers[id].holds(leg.to) or room(now, leg.to) > 0 }
}

proof fn gives_reasons(plan: Plan, before: Snapshot, after: Snapshot) {
  require is_plan_for(plan, before), has_carried_out(before, after, plan.launches)
  claim after.is_explained_by(plan.holds)

  prove every zone: ZoneId {
    if is_busy_after(before.plant, plan.launches, zone) { after.blowers.runs.has(zone) }
  }

  prove every id, carrier in after.plant.carriers {
    if carrier.place is not :tube(_) and after.journeys.has(id) { plan.holds.has(id) }
  } by {
    prove not plan.has_launched(id)
    prove plan.has_settled(before.plant, after.journeys[id].order)
  }
}

proof fn leaves_no_deadlock(plan: Plan, before: Snapshot, after: Snapshot) {
  require is_plan_for(plan, before), has_carried_out(before, after, plan.launches)
  claim after.has_no_deadlock(plan.closures, plan.reserved)

  (was, now, runs) = (before.plant, after.plant, after.blowers.runs)
  prove every zone: ZoneId {
    if is_busy_after(was, plan.launches, zone) { runs.has(zone) }
  }

  prove every id, carrier in now.carriers {
    if carrier.legs.size > 0 { runs.has(carrier.legs[0].zone) }
  } by {
    has_a_route(now, id)
    is_in_its_zone(now, id)
    if carrier.place is not :tube(_) {
      prove not plan.has_launched(id)
      prove before.journeys.get(id) == after.journeys[id] and was.carriers.get(id) == carrier
      prove plan.has_settled(was, after.journeys[id].order)
    }
  }

  if runs.is_empty() {
    prove every launch in plan.launches { runs.has(launch.route[0].zone) }
    prove plan.launches.first() is none
    prove every id, carrier in was.carriers { now.carriers.get(id) == carrier }
    prove plan.is_idle(was)
    prove every id, journey in after.journeys {
      is_full_for(now, journey.order, plan.reserved) or plan.closures.is_closed(journey.order.to)
    } by {
      prove before.journeys.get(id) == journey
      prove plan.has_settled(was, journey.order)
      prove was.carriers.get(id) == now.carriers.get(id)
      prove is_full_for(was, journey.order, plan.reserved)
        or plan.closures.is_closed(journey.order.to)
    }
  }
}

proof fn starts_none_for_closed(plan: Plan, before: Snapshot, after: Snapshot) {
  require before.is_in_step(), is_plan_for(plan, before)
  require has_carried_out(before, after, plan.launches)
  claim after.sent_none_to(plan.closures, before)
}

// This is `is_in_step`, except that one carrier may have reached the end of its journey.
pub spec fn Snapshot.has_just_landed(self, landed: CarrierId) -> Bool {
  @tracks_all_carriers()
    and every id, journey in @journeys { id == landed or is_in_hand(@plant, journey.order) }
    and @journeys.get(landed) is some(journey)
    and @plant.carriers.get(landed) is some(carrier)
    and (is_in_hand(@plant, journey.order)
      or (carrier.place == :dock(journey.order.to) and carrier.legs.is_empty()))
}

// Whether the blowers have run up to an event, and nothing has reacted to it yet.
pub spec fn has_run_until(before: Snapshot, after: Snapshot, event: Event?) -> Bool {
  identical(after.plant.site, before.plant.site)
    and identical(after.journeys, before.journeys)
    and after.blowers.follows(after.plant)
    and after.blowers.carries_on_from(before.blowers, event)
    and only_moved(before.plant.carriers, after.plant.carriers, event)
    and (not before.blowers.runs.is_empty() or identical(after.plant, before.plant))
}

// Whether each journey that's still under way is as it was, and has left only if it had before.
pub spec fn Snapshot.only_ended_since(self, before: Snapshot) -> Bool {
  every id, journey in @journeys {
    before.journeys.get(id) == journey and @has_left(id) == before.has_left(id)
  }
}

pub proof fn stays_in_step(before: Snapshot, after: Snapshot, event: Event?) {
  require before.is_in_step(), has_run_until(before, after, event)
  claim if event is some(:landed(id)) { after.has_just_landed(id) } else { after.is_in_step() }
}

// Between events, no reason for waiting changes.
pub proof fn stays_settled(
  before: Snapshot,
  after: Snapshot,
  holds: Map<CarrierId, Hold>,
  closures: Closures,
  reserved: Set<DockId>,
) {
  require before.is_explained_by(holds), before.has_no_deadlock(closures, reserved)
  require has_run_until(before, after, none)
  claim after.is_explained_by(holds), after.has_no_deadlock(closures, reserved)

  if before.blowers.runs.keys().first() is some(zone) { prove after.blowers.runs.has(zone) }
}
