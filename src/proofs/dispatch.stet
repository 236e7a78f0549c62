// What holds of a plan as it's being made. This is why the interlock passes each of its launches.
part of dispatch

pub spec fn Plan.fits(self, plant: Plant) -> Bool {
  @vacancies.has_tables_for(plant.site.value)
    and are_stations(plant.site.value, @vacancies.reserved)
    and can_all_go(plant, @vacancies.reserved, @launches)
    and @counts_no_taken_place(plant)
    and @knows_busy_zones(plant)
    and @has_right_holders(plant)
    and @has_true_holds()
    and @starts_none_for_closed(plant)
    and every id in @served { @has_settled_in_bay(plant, id) }
    and (not @is_idle(plant) or @keeps_no_place(plant))
}

pub spec fn Plan.starts_none_for_closed(self, plant: Plant) -> Bool {
  every launch in @launches {
    not @vacancies.closures.is_closed(launch.order.to)
      or plant.carriers.get(launch.order.carrier) is some(Carrier { place: :dock(_), .. })
  }
}

// Whether each launch will find its zone idle and its places free, after those before it.
pub spec fn can_all_go(plant: Plant, reserved: Set<DockId>, launches: [Launch]) -> Bool {
  every launch in launches { is_proper(plant, launch) }
    and every at, launch in launches { can_follow(plant, reserved, launches[..at], launch) }
}

// Whether a launch takes a carrier from where it is to where its order says.
pub spec fn is_proper(plant: Plant, launch: Launch) -> Bool {
  Launch { order, route } = launch
  carrier = plant.carriers.get(order.carrier) else return false
  is_in_hand(plant, order)
    and route.size > 0
    and routes.is_route(plant.site.value, route)
    and route[route.size - 1].to == order.to
    and match carrier.place {
      :rack(station) => station == route[0].from
        and plant.site.kind_of(station) is some(:station(zone, _))
        and zone == route[0].zone
      :dock(bay) => bay == route[0].from and route == carrier.legs
      :tube(_) => false
    }
}

pub spec fn can_follow(
  plant: Plant,
  reserved: Set<DockId>,
  earlier: [Launch],
  launch: Launch,
) -> Bool {
  opaque
  carrier = plant.carriers.get(launch.order.carrier) else return false
  first = launch.route.first() else return false
  not is_busy_after(plant, earlier, first.zone)
    and (carrier.place is :dock(_)
      or (room_after(plant, earlier, launch.order.to) > places_kept_from(launch.order, reserved)
        and every leg in launch.route { room_after(plant, earlier, leg.to) > 0 }))
}

pub spec fn is_busy_after(plant: Plant, launches: [Launch], zone: ZoneId) -> Bool {
  any _, carrier in plant.carriers { carrier.is_moving_in(zone) }
    or any launch in launches { launch.route.size > 0 and launch.route[0].zone == zone }
}

pub spec fn room_after(plant: Plant, launches: [Launch], dock: DockId) -> Int {
  claim result <= room(plant, dock) + launches.size

  room(plant, dock) - launches.sum(launch => places_used(plant, launch, dock))
}

// A carrier books its places as it leaves its station, and gives one up as it leaves a bay.
pub spec fn places_used(plant: Plant, launch: Launch, dock: DockId) -> Int {
  claim -1 <= result <= 1

  match plant.carriers.get(launch.order.carrier) {
    some(Carrier { place: :dock(bay), .. }) => if bay == dock { -1 } else { 0 }
    else => bookings(launch.route, dock)
  }
}

spec fn Plan.counts_no_taken_place(self, plant: Plant) -> Bool {
  every dock: DockId {
    if Int(dock) < @vacancies.free_places.items.size {
      @vacancies.free_places[dock] <= room_after(plant, @launches, dock)
    }
  }
}

spec fn Plan.knows_busy_zones(self, plant: Plant) -> Bool {
  every zone: ZoneId {
    @busy_zones.has(zone) == is_busy_after(plant, @launches, zone)
  }
}

spec fn Plan.has_right_holders(self, plant: Plant) -> Bool {
  every launch in @launches { @orders.has(launch.order) } and every _, holders in @holders {
    every order in holders {
      @orders.has(order)
        and is_in_hand(plant, order)
        and plant.carriers[order.carrier].place is :dock(_)
    }
  }
}

// Whether a carrier is waiting in some bay, and is in this dock or has booked a place in it.
spec fn is_in_the_way(plant: Plant, id: CarrierId, dock: DockId) -> Bool {
  plant.carriers.get(id) is some(carrier) and carrier.place is :dock(_) and carrier.holds(dock)
}

// Whether each of these that's in a dock's way is among its holders, until it has had a turn.
spec fn Plan.lists_all_holders(self, plant: Plant, orders: [Order]) -> Bool {
  every order in orders {
    every dock: DockId {
      if is_in_the_way(plant, order.carrier, dock) and not @served.has(order.carrier) {
        @holders.get(dock) is some(holders) and holders.has(order)
      }
    }
  }
}

spec fn Plan.has_true_holds(self) -> Bool {
  every _, hold in @holds {
    match hold {
      :zone_busy(zone) => @busy_zones.has(zone) and not @vacancies.blocked_zones.has(zone)
      :zone_blocked(zone) => @vacancies.blocked_zones.has(zone)
      :no_room(dock) | :closed(dock) => Int(dock) < @vacancies.free_places.items.size
    }
  }
}

// Whether nothing is under way or about to be.
pub spec fn Plan.is_idle(self, plant: Plant) -> Bool {
  @launches.is_empty()
    and @vacancies.blocked_zones.is_empty()
    and every _, carrier in plant.carriers { carrier.legs.is_empty() }
}

spec fn Plan.keeps_no_place(self, plant: Plant) -> Bool {
  every usable in @vacancies.usable_places.items { usable > 0 }
    and @vacancies.counts_all_room_in(plant)
}

pub spec fn Plan.has_launched(self, id: CarrierId) -> Bool {
  any launch in @launches { launch.order.carrier == id }
}

// Whether an order's carrier will be moving, or else has a good reason to wait.
pub spec fn Plan.has_settled(self, plant: Plant, order: Order) -> Bool {
  id = order.carrier
  carrier = plant.carriers.get(id) else return false
  match carrier.place {
    :rack(_) => @has_launched(id)
      or (@holds.has(id)
        and (not @is_idle(plant)
          or is_full_for(plant, order, @vacancies.reserved)
          or @vacancies.closures.is_closed(order.to)))
    :dock(_) => @has_settled_in_bay(plant, id)
    :tube(_) => true
  }
}

spec fn Plan.has_settled_in_bay(self, plant: Plant, id: CarrierId) -> Bool {
  carrier = plant.carriers.get(id) else return false
  next = carrier.legs.first() else return false
  (@has_launched(id) or @holds.has(id))
    and (@busy_zones.has(next.zone) or @vacancies.blocked_zones.has(next.zone))
}

spec fn Plan.adds_to(self, before: Plan) -> Bool {
  before.launches.is_prefix_of(@launches)
    and every id, _ in before.holds { @holds.has(id) }
    and every zone in before.busy_zones { @busy_zones.has(zone) }
    and @vacancies.has_rules_of(before.vacancies)
    and @orders == before.orders
}

// With nothing under way, the bays are empty and the blowers are idle, so only a bin can be full.
proof fn idle_plan_holds_nothing(plan: Plan, plant: Plant, route: [Leg], order: Order) {
  require plan.fits(plant), plan.is_idle(plant), routes.is_route(plant.site.value, route)
  require route.size > 0,
    route[route.size - 1].to == order.to,
    not is_full_for(plant, order, plan.vacancies.reserved)
  claim every leg in route {
    Int(leg.to) < plant.site.docks.size and plan.vacancies.has_room(leg.to, order.urgency)
  }

  claim not plan.busy_zones.has(route[0].zone)

  prove every id, carrier in plant.carriers {
    carrier.place is not :tube(_)
      and if carrier.place is :dock(dock) { plant.site.is_station(dock) }
  } by {
    has_a_route(plant, id)
  }
}
