// What a redirection changes, and why the network stays in step.
part of redirecting

// Whether one journey has a new destination, and its carrier is where it was.
pub spec fn has_redirected(before: Parts, after: Parts, id: CarrierId, to: DockId) -> Bool {
  after.is_in_step()
    and after.differs_only_in(id, before)
    and after.plant.carriers.size == before.plant.carriers.size
    and before.journeys.active.get(id) is some(journey)
    and after.journeys.active.get(id) == journey.bound_for(to)
}

// Whether all that has happened is that some journeys now go to this station.
pub spec fn has_redirected_some(before: Parts, after: Parts, to: DockId) -> Bool {
  after.is_in_step()
    and after.has_settings_of(before)
    and after.plant.carriers.size == before.plant.carriers.size
    and every id: CarrierId {
      after.has_left(id) == before.has_left(id)
        and (after.journeys.active.get(id) == before.journeys.active.get(id)
          or (before.journeys.active.get(id) is some(journey)
            and after.journeys.active.get(id) == journey.bound_for(to)))
    }
}

// Whether only these carriers' journeys have changed.
spec fn leaves_the_rest(before: Parts, after: Parts, chosen: Set<CarrierId>) -> Bool {
  every id: CarrierId {
    chosen.has(id) or after.journeys.active.get(id) == before.journeys.active.get(id)
  }
}

// Whether a journey now has this destination, unless it had left or that's its own station.
spec fn has_tried(before: Parts, after: Parts, id: CarrierId, to: DockId) -> Bool {
  before.has_left(id)
    or (after.journeys.active.get(id) is some(journey)
      and (journey.order.to == to or journey.order.from == to))
}

spec fn lists_every_journey(parts: Parts, line: [Order]) -> Bool {
  every id, _ in parts.journeys.active {
    any order in line { order.carrier == id }
  }
}

spec fn has_same_carriers(before: [Order], after: [Order]) -> Bool {
  after.size == before.size and every at, order in before { after[at].carrier == order.carrier }
}

spec fn are_between_stations(site: Layout, orders: [Order]) -> Bool {
  every order in orders { site.is_station(order.from) and site.is_station(order.to) }
}

// If each waiting load that had a detour has been tried, then none is left with one.
proof fn leaves_no_detour(before: Parts, after: Parts, chosen: Set<CarrierId>, stand_in: DockId) {
  require has_redirected_some(before, after, stand_in), not before.closures.is_closed(stand_in)
  require every id in chosen { has_tried(before, after, id, stand_in) }
  require every id, journey in before.journeys.active {
    Order { from, to, .. } = journey.order
    before.has_left(id)
      or before.closures.has_no_detour(from, to)
      or (chosen.has(id) and from != stand_in)
  }

  claim after.misses_no_detour()
}

// The only bin in which a carrier has a place is its destination's.
proof fn holds_no_other_bin(plant: Plant, order: Order, bin: DockId) {
  require dispatch.is_in_hand(plant, order), plant.site.is_station(bin), bin != order.to
  claim not plant.carriers[order.carrier].holds(bin)

  has_a_route(plant, order.carrier)
}

// A carrier that stays where it is, and keeps any leg that it's on, needs no change to its run.
proof fn stays_in_step(before: Parts, after: Parts, id: CarrierId, to: DockId) {
  require before.is_in_step(), before.plant.site.is_station(to)
  require identical(after.blowers, before.blowers), identical(after.outages, before.outages)
  require after.differs_only_in(id, before)
  require before.journeys.active.get(id) is some(journey)
    and after.journeys.active.get(id) == journey.bound_for(to)
  require before.plant.carriers.has(id), after.plant.carriers.has(id)

  spec was = before.plant.carriers[id]
  spec now = after.plant.carriers[id]

  require now.place == was.place, now.legs.is_empty() == was.legs.is_empty()
  require now.legs.is_empty() or now.legs[now.legs.size - 1].to == to
  require was.place is not :tube(_) or now.legs.first() == was.legs.first()

  claim after.is_in_step()

  prove after.blowers.follows(after.plant)
  prove after.tracks_all_carriers()
}
