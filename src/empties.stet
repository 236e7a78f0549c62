// Decides which empty carriers should go where.
//
// The orders are only proposals, and are made afresh at each dispatch. An empty doesn't get a
// journey until it's launched, so until then its own station can still use it.
import ./dispatch { Plan, Restock, is_in_hand }
import ./journeys { Journey, Order, Urgency }
import ./layout { DockId, Layout, Stock, ZoneId }
import ./plant { Carrier, CarrierId, Plant, has_a_route }
import ./routes

data Supply { station: DockId, wanted: Stock, on_rack: List<CarrierId> = [], incoming: Size = 0 }

fn Supply.expected(self) -> Int { @on_rack.size + @incoming }

fn Supply.has_run_out(self) -> Bool { @wanted > 0 and @expected() == 0 }

// An unbroken spell in which a station wants empties, and has none on its rack or coming.
pub data Outage { since: Duration }

pub type Outages = Map<DockId, Outage>

// An empty, with the number that its station would have left without it.
data Candidate { carrier: CarrierId, from: DockId, left: Size, wanted: Stock }

fn Candidate.is_surplus(self) -> Bool { @left >= @wanted }

// A station gives up more than its surplus only for one that has run out.
fn Candidate.can_be_spared(self, has_run_out: Bool) -> Bool {
  @is_surplus() or (has_run_out and @left > 0)
}

spec fn is_empty_at(
  plant: Plant,
  journeys: Map<CarrierId, Journey>,
  id: CarrierId,
  station: DockId,
) -> Bool {
  plant.carriers.get(id) is some(carrier)
    and carrier.place == :rack(station)
    and carrier.legs.is_empty()
    and not journeys.has(id)
    and plant.site.is_station(station)
}

// Brings the outages up to date, and proposes one empty for each station that's short. Those that
// have been out the longest come first, and then those that have the fewest.
pub fn propose(
  plant: Plant,
  journeys: Map<CarrierId, Journey>,
  plan: Plan,
  edit outages: Outages,
  now: Duration,
) -> List<Restock> {
  proved require plan.has_tables_for(plant.site.value)
  proved require every id, journey in journeys {
    plant.carriers.has(id) and plant.site.is_station(journey.order.to)
  }

  claim never panics

  // A carrier that someone has loaded, or that's still in a bin, is never sent off as an empty.
  claim every restock in result {
    order = restock.order
    order.load is :empty
      and is_empty_at(plant, journeys, order.carrier, order.from)
      and plant.site.is_station(order.to)
  }

  site = plant.site.value
  supplies = count_supplies(plant, journeys, plan)
  var candidates = candidates_by_zone(site, supplies), restocking = List<Restock>()
  prove every supply in supplies { site.is_station(supply.station) }

  outages = Map.of(
    supplies.filter(each => each.has_run_out()),
    each => (each.station, outages.get(each.station) else Outage { since: now }),
  )

  // No empty is more than urgent, so none can have a reserved place.
  shortages = supplies
    .filter(each => each.expected() < each.wanted and plan.has_room(each.station, :urgent))
    .sorted_by(each => (each.expected(), outages.get(each.station)?.since else now))

  // The stations in a zone share one search for open routes, since hundreds may be short at once.
  var sources = Map<ZoneId, List<ZoneId>>()
  for shortage in shortages {
    invariant lists_by_zone(site, candidates)
    invariant every list in candidates.items {
      every each in list { is_empty_at(plant, journeys, each.carrier, each.from) }
    }

    invariant every _, zones in sources {
      every zone in zones { Int(zone) < site.zones.size }
    }

    home = site.zone_of(shortage.station)
    if not sources.has(home) {
      sources[home] = open_sources(site, plan, candidates, shortage.station)
    }

    zone = choose_zone(candidates, sources[home], shortage) else continue
    Candidate { carrier, from, .. } = candidates[zone].pop() else panic("that zone has a candidate")
    urgency: Urgency = if shortage.has_run_out() { :urgent } else { :routine }
    order = Order { carrier, from, to: shortage.station, urgency, load: :empty }
    restocking.push(Restock { order, since: outages.get(shortage.station)?.since else now })
  }

  restocking
}

spec fn Supply.is_right(self, plant: Plant, journeys: Map<CarrierId, Journey>) -> Bool {
  plant.site.is_station(@station)
    and every id in @on_rack { is_empty_at(plant, journeys, id, @station) }
}

fn count_supplies(plant: Plant, journeys: Map<CarrierId, Journey>, plan: Plan) -> List<Supply> {
  proved require every id, journey in journeys {
    plant.carriers.has(id) and plant.site.is_station(journey.order.to)
  }

  claim never panics
  claim every supply in result { supply.is_right(plant, journeys) }

  site = plant.site.value
  var supplies = Map.of(
    site.stations(),
    station => (station, Supply { station, wanted: plan.closures.wanted_at(site, station) }),
  )
  for id, carrier in plant.carriers {
    invariant every dock: DockId { supplies.has(dock) == site.is_station(dock) }
    invariant every dock, supply in supplies {
      supply.station == dock and supply.is_right(plant, journeys) and supply.incoming == 0
    }

    proof has_a_route(plant, id)
    if carrier.place is :rack(station) and not journeys.has(id) {
      supplies[station].on_rack.push(id)
    }
  }

  for id, journey in journeys {
    invariant every dock: DockId { supplies.has(dock) == site.is_station(dock) }
    invariant every dock, supply in supplies {
      supply.station == dock
        and supply.is_right(plant, journeys)
        and supply.incoming <= journeys.size - _rest.size()
    }

    if journey.order.load is :empty and not plan.is_stranded(plant.carriers[id]) {
      supplies[journey.order.to].incoming += 1
    }
  }

  supplies.values()
}

spec fn lists_by_zone(site: Layout, candidates: SideTable<ZoneId, List<Candidate>>) -> Bool {
  candidates.items.size == site.zones.size and every index, list in candidates.items {
    every each in list {
      site.kind_of(each.from) is some(:station(zone, _)) and Int(zone) == index
    }
  }
}

spec fn Candidate.is_among(self, supplies: [Supply]) -> Bool {
  any supply in supplies { supply.station == @from and supply.on_rack.has(@carrier) }
}

// Lists the empties that each zone could give up, with the one that it would miss least at the end.
fn candidates_by_zone(site: Layout, supplies: [Supply]) -> SideTable<ZoneId, List<Candidate>> {
  proved require site.has_mouths(), every supply in supplies { site.is_station(supply.station) }
  claim never panics
  claim lists_by_zone(site, result)
  claim every list in result.items {
    every each in list { each.is_among(supplies) }
  }

  var candidates = SideTable<ZoneId, List<Candidate>>.filled(site.zones, [])
  for supply in supplies {
    for left, carrier in supply.on_rack {
      candidate = Candidate { carrier, from: supply.station, left, wanted: supply.wanted }
      if candidate.can_be_spared(has_run_out: true) {
        candidates[site.zone_of(supply.station)].push(candidate)
      }
    }
  }

  for edit list in candidates.items { list.sort_by(each => each.left - each.wanted) }

  candidates
}

// Lists the zones that have candidates and an open route to a station, with the nearest first. It's
// the same list for each station in a zone whose bin has room.
fn open_sources(
  site: Layout,
  plan: Plan,
  candidates: SideTable<ZoneId, List<Candidate>>,
  to: DockId,
) -> List<ZoneId> {
  proved require site.is_sound(), lists_by_zone(site, candidates), site.is_station(to)
  proved require plan.has_tables_for(site)
  claim never panics
  claim every zone in result { Int(zone) < site.zones.size }

  home = site.zone_of(to)
  var zones = List<ZoneId>()
  for list in candidates.items {
    invariant every zone in zones { Int(zone) < site.zones.size }

    offer = list.last() else continue
    is_open = plan.blocked_zones.is_empty()
      or plan.hold_by_jam(routes.between(site, offer.from, to)) is none
    if is_open { zones.push(site.zone_of(offer.from)) }
  }

  zones.sorted_by(zone => site.bays_between(zone, home))
}

// Returns the first of these zones that has a surplus, or else the first that can lend an empty.
fn choose_zone(
  candidates: SideTable<ZoneId, List<Candidate>>,
  sources: [ZoneId],
  shortage: Supply,
) -> ZoneId? {
  proved require every zone in sources { Int(zone) < candidates.items.size }
  claim never panics
  claim if result is some(zone) {
    Int(zone) < candidates.items.size and not candidates[zone].is_empty()
  }

  has_run_out = shortage.has_run_out()
  sources.first_where(zone => candidates[zone].last() is some(offer) and offer.is_surplus())
    else sources.first_where(
      zone => candidates[zone].last() is some(offer) and offer.can_be_spared(has_run_out)
    )
}
