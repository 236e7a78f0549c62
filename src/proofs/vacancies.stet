// How a count of places compares with the plant.
part of vacancies

pub spec fn room(plant: Plant, dock: DockId) -> Int {
  if Int(dock) >= plant.site.docks.size { return 0 }
  plant.site.docks[dock].places - inside_or_coming(plant.carriers, dock)
}

pub spec fn bookings(legs: [Leg], dock: DockId) -> Int {
  if legs.any(leg => leg.to == dock) { 1 } else { 0 }
}

pub spec fn Vacancies.has_tables_for(self, site: Layout) -> Bool {
  @free_places.items.size == site.docks.size and @usable_places.items.size == site.docks.size
}

pub spec fn are_stations(site: Layout, docks: Set<DockId>) -> Bool {
  every dock in docks { site.is_station(dock) }
}

// Whether the count goes by the network's own jams, closures and reserves.
pub spec fn Vacancies.is_for(self, parts: Parts) -> Bool {
  @has_tables_for(parts.plant.site.value)
    and identical(@closures, parts.closures)
    and identical(@reserved, parts.reserved)
    and every zone: ZoneId {
      @blocked_zones.has(zone) == (parts.blowers.runs.get(zone) is some(run) and run.is_missing)
    }
}

// Whether two counts go by the same jams, closures and reserves.
pub spec fn Vacancies.has_rules_of(self, before: Vacancies) -> Bool {
  identical(@blocked_zones, before.blocked_zones)
    and identical(@closures, before.closures)
    and identical(@reserved, before.reserved)
}

pub spec fn Vacancies.counts_all_room_in(self, plant: Plant) -> Bool {
  every dock: DockId {
    if Int(dock) < @free_places.items.size { @free_places[dock] == room(plant, dock) }
  }
}

// Whether each place that's counted as free is so now, with no launch needed to free it.
pub spec fn Vacancies.promises_only_room_in(self, plant: Plant) -> Bool {
  @has_tables_for(plant.site.value) and every dock: DockId {
    if Int(dock) < @free_places.items.size { @free_places[dock] <= room(plant, dock) }
  }
}

// Each turn takes at most a place or two from a dock's count, which is why none overflows.
pub spec fn Vacancies.has_no_count_below(self, floor: Int) -> Bool {
  every free in @free_places.items { free >= floor }
}

pub spec fn Vacancies.has_lost_at_most(self, places: Int, before: Vacancies) -> Bool {
  @free_places.items.size == before.free_places.items.size
    and every at, free in @free_places.items { free >= before.free_places.items[at] - places }
}
