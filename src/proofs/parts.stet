// The terms in which each step of a change says what it needs, and what it leaves alone.
part of parts

// Whether an order is its carrier's own. Only an empty sets out with no journey.
pub spec fn Parts.allows(self, order: Order) -> Bool {
  match @journeys.active.get(order.carrier) {
    some(journey) => journey.order == order
    none => order.load is :empty
  }
}

// Whether the layout, the closures and the reserves are as they were.
pub spec fn Parts.has_settings_of(self, before: Parts) -> Bool {
  identical(@plant.site, before.plant.site)
    and identical(@closures, before.closures)
    and identical(@reserved, before.reserved)
}

// Whether all that has happened is that carriers have gone from racks and bays into idle zones.
pub spec fn Parts.only_launched_since(self, before: Parts) -> Bool {
  @has_settings_of(before)
    and @blowers.now == before.blowers.now
    and @plant.carriers.size == before.plant.carriers.size
    and every id, journey in before.journeys.active { @journeys.active.get(id) == journey }
    and every id: CarrierId {
      @plant.carriers.get(id) == before.plant.carriers.get(id)
        or (before.plant.carriers.get(id) is some(was)
          and @plant.carriers.get(id) is some(now)
          and now.place is :tube(_)
          and (was.place is :rack(_) or (was.place is :dock(_) and not was.legs.is_empty())))
    }
    and every zone: ZoneId {
      identical(@blowers.runs.get(zone), before.blowers.runs.get(zone))
        or (not before.blowers.runs.has(zone)
          and @blowers.runs.get(zone) is some(run)
          and not run.is_missing)
    }
}

pub spec fn Parts.differs_only_in(self, id: CarrierId, before: Parts) -> Bool {
  @has_settings_of(before) and every other: CarrierId {
    other == id
      or (@plant.carriers.get(other) == before.plant.carriers.get(other)
        and @journeys.active.get(other) == before.journeys.active.get(other))
  }
}

// This is `is_in_step`, except that one carrier may have reached the end of its journey.
pub spec fn Parts.has_just_landed(self, landed: CarrierId) -> Bool {
  @fits_its_layout()
    and @tracks_all_carriers()
    and every id, journey in @journeys.active { id == landed or is_in_hand(@plant, journey.order) }
    and @journeys.active.get(landed) is some(journey)
    and @plant.carriers.get(landed) is some(carrier)
    and (is_in_hand(@plant, journey.order)
      or (carrier.place == :dock(journey.order.to) and carrier.legs.is_empty()))
}

// Whether each journey that's still under way is as it was, and has left only if it had before.
pub spec fn Parts.only_ended_since(self, before: Parts) -> Bool {
  every id, journey in @journeys.active {
    before.journeys.active.get(id) == journey and @has_left(id) == before.has_left(id)
  }
}
