// Why carrying out a plan, and letting time pass, keep the network's claims true.
part of launching

spec fn is_plan_for(plan: Plan, start: Parts) -> Bool {
  plan.fits(start.plant)
    and plan.vacancies.is_for(start)
    and every _, journey in start.journeys.active { plan.has_settled(start.plant, journey.order) }
}

spec fn has_carried_out(before: Parts, after: Parts, launches: [Launch]) -> Bool {
  after.is_in_step()
    and after.only_launched_since(before)
    and every dock: DockId {
      room(after.plant, dock) == room_after(before.plant, launches, dock)
    }
    and every launch in launches {
      launch.route.size > 0
        and after.plant.carriers.get(launch.order.carrier) is some(carrier)
        and carrier.is_moving_in(launch.route[0].zone)
        and after.journeys.active.get(launch.order.carrier) is some(journey)
        and journey.order == launch.order
    }
    and every id: CarrierId {
      any launch in launches { launch.order.carrier == id }
        or (after.plant.carriers.get(id) == before.plant.carriers.get(id)
          and after.journeys.active.get(id) == before.journeys.active.get(id))
    }
}

// The interlock accepts each of a plan's launches, once those before it have been made.
proof fn passes_interlock(before: Parts, after: Parts, launches: [Launch], done: Int) {
  require 0 <= done < launches.size, can_all_go(before.plant, before.reserved, launches)
  require has_carried_out(before, after, launches[..done])

  spec launch = launches[done]
  spec id = launch.order.carrier
  spec now = after.plant
  claim now.carriers.get(id) == before.plant.carriers.get(id)
  claim after.journeys.active.get(id) == before.journeys.active.get(id)
  claim is_proper(now, launch), now.can_launch(id, launch.route)
  claim after.has_left(id) or not is_full_for(now, launch.order, after.reserved)

  prove is_proper(before.plant, launch)
  prove every earlier in launches[..done] {
    is_proper(before.plant, earlier) and earlier.order.carrier != id
  }

  prove every _, other in now.carriers { not other.is_moving_in(launch.route[0].zone) }
  prove every leg in launch.route { now.carriers[id].holds(leg.to) or room(now, leg.to) > 0 }
}

proof fn gives_reasons(plan: Plan, before: Parts, after: Parts) {
  require is_plan_for(plan, before), has_carried_out(before, after, plan.launches)
  claim after.is_explained_by(plan.holds)

  prove every zone: ZoneId {
    if is_busy_after(before.plant, plan.launches, zone) { after.blowers.runs.has(zone) }
  }

  prove every id, carrier in after.plant.carriers {
    if carrier.place is not :tube(_) and after.journeys.active.has(id) { plan.holds.has(id) }
  } by {
    prove not plan.has_launched(id)
    prove plan.has_settled(before.plant, after.journeys.active[id].order)
  }
}

proof fn leaves_no_deadlock(plan: Plan, before: Parts, after: Parts) {
  require is_plan_for(plan, before), has_carried_out(before, after, plan.launches)
  claim after.has_no_deadlock()

  (was, now, runs) = (before.plant, after.plant, after.blowers.runs)
  prove every zone: ZoneId {
    if is_busy_after(was, plan.launches, zone) { runs.has(zone) }
  }

  prove every id, carrier in now.carriers {
    if carrier.legs.size > 0 { runs.has(carrier.legs[0].zone) }
  } by {
    has_a_route(now, id)
    is_in_its_zone(now, id)
    if carrier.place is not :tube(_) {
      prove not plan.has_launched(id)
      prove before.journeys.active.get(id) == after.journeys.active[id]
        and was.carriers.get(id) == carrier
      prove plan.has_settled(was, after.journeys.active[id].order)
    }
  }

  if runs.is_empty() {
    prove every launch in plan.launches { runs.has(launch.route[0].zone) }
    prove plan.launches.first() is none
    prove every id, carrier in was.carriers { now.carriers.get(id) == carrier }
    prove plan.is_idle(was)
    prove every id, journey in after.journeys.active {
      is_full_for(now, journey.order, before.reserved)
        or before.closures.is_closed(journey.order.to)
    } by {
      prove before.journeys.active.get(id) == journey
      prove plan.has_settled(was, journey.order)
      prove was.carriers.get(id) == now.carriers.get(id)
      prove is_full_for(was, journey.order, before.reserved)
        or before.closures.is_closed(journey.order.to)
    }
  }
}

proof fn starts_none_for_closed(plan: Plan, before: Parts, after: Parts) {
  require before.is_in_step(), is_plan_for(plan, before)
  require has_carried_out(before, after, plan.launches)
  claim after.sent_none_to_closed_since(before)
}

// Whether the blowers have run up to an event, and nothing has reacted to it yet.
pub spec fn has_run_until(before: Parts, after: Parts, event: Event?) -> Bool {
  after.has_settings_of(before)
    and identical(after.journeys.active, before.journeys.active)
    and identical(after.outages, before.outages)
    and identical(after.holds, before.holds)
    and after.blowers.follows(after.plant)
    and after.blowers.carries_on_from(before.blowers, event)
    and only_moved(before.plant.carriers, after.plant.carriers, event)
    and (not before.blowers.runs.is_empty() or identical(after.plant, before.plant))
}

pub proof fn stays_in_step(before: Parts, after: Parts, event: Event?) {
  require before.is_in_step(), has_run_until(before, after, event)
  claim if event is some(:landed(id)) { after.has_just_landed(id) } else { after.is_in_step() }
}

// Between events, no reason for waiting changes.
pub proof fn stays_settled(before: Parts, after: Parts) {
  require before.is_explained_by(before.holds), before.has_no_deadlock()
  require has_run_until(before, after, none)
  claim after.is_explained_by(after.holds), after.has_no_deadlock()

  if before.blowers.runs.keys().first() is some(zone) { prove after.blowers.runs.has(zone) }
}
