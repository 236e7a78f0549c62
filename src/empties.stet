// Decides which empty carriers should go where.
//
// The orders are only proposals, and are made afresh at each dispatch. An empty doesn't get a
// journey until it's launched, so until then its own station can still use it.
import ./dispatch { Restock }
import ./journeys { Journey, Order, Urgency, long_wait }
import ./layout { DockId, Layout, Stock, ZoneId }
import ./plant { CarrierId, Plant, has_a_route }
import ./routes
import ./vacancies { Vacancies }

data Supply { station: DockId, wanted: Stock, on_rack: List<CarrierId> = [], incoming: Size = 0 }

fn Supply.expected(self) -> Int { @on_rack.size + @incoming }

fn Supply.has_run_out(self) -> Bool { @wanted > 0 and @expected() == 0 }

// A zone's surplus, or all that it could lend.
data Source { zone: ZoneId, may_lend: Bool }

// An unbroken spell in which a station wants empties, and has none on its rack or coming.
pub type Outage {
  since: Duration,
  promised: Source? = none,  // Where the empty that was last put in line for it was to come from.
  setbacks: Map<Source, Duration> = Map(),
}

pub type Outages = Map<DockId, Outage>

pub spec fn name_zones_of(site: Layout, outages: Outages) -> Bool {
  every _, outage in outages {
    if outage.promised is some(source) { Int(source.zone) < site.zones.size }
  }
}

// The time from which an empty from this source goes in line.
fn Outage.time_for(self, source: Source) -> Duration { @setbacks.get(source) else @since }

// Promises an empty from the first of these sources that gives it the best place in line.
//
// One that's taken back each time, just before it can leave, would keep its place for ever. It
// would shut out both the loads behind it and an empty that does stay spare. So a source that
// breaks its promise goes behind all that have had a long wait by then.
fn Outage.choose(
  edit self,
  candidates: SideTable<ZoneId, List<Candidate>>,
  sources: [Source],
  now: Duration,
) -> Source? {
  proved require every source in sources { Int(source.zone) < candidates.items.size }
  proved require if @promised is some(source) { Int(source.zone) < candidates.items.size }
  claim never panics
  claim result == @promised
  claim if result is some(source) { sources.has(source) and source.has_any_of(candidates) }

  if @promised is some(source) and not source.has_any_of(candidates) and now - long_wait > @since {
    @setbacks[source] = now - long_wait
  }

  @promised = sources.filter(each => each.has_any_of(candidates)).min_by(each => @time_for(each))
  @promised
}

// An empty, with the number that its station would have left without it.
data Candidate { carrier: CarrierId, from: DockId, left: Size, wanted: Stock }

fn Candidate.is_surplus(self) -> Bool { @left >= @wanted }

// A station gives up more than its surplus only for one that has run out.
fn Candidate.can_be_spared(self, may_lend: Bool) -> Bool {
  @is_surplus() or (may_lend and @left > 0)
}

fn Source.has_any_of(self, candidates: SideTable<ZoneId, List<Candidate>>) -> Bool {
  candidates[@zone].last() is some(offer) and offer.can_be_spared(@may_lend)
}

spec fn is_empty_at(
  plant: Plant,
  journeys: Map<CarrierId, Journey>,
  id: CarrierId,
  station: DockId,
) -> Bool {
  plant.carriers.get(id) is some(carrier)
    and carrier.place == :rack(station)
    and carrier.legs.is_empty()
    and not journeys.has(id)
    and plant.site.is_station(station)
}

// Brings the outages up to date, and proposes one empty for each station that's short. Those that
// have been out the longest come first, and then those that have the fewest.
pub fn propose(
  plant: Plant,
  journeys: Map<CarrierId, Journey>,
  vacancies: Vacancies,
  edit outages: Outages,
  now: Duration,
) -> List<Restock> {
  proved require vacancies.has_tables_for(plant.site.value),
    name_zones_of(plant.site.value, outages)
  proved require every id, journey in journeys {
    plant.carriers.has(id) and plant.site.is_station(journey.order.to)
  }

  claim never panics
  claim name_zones_of(plant.site.value, outages)

  // A carrier that someone has loaded, or that's still in a bin, is never sent off as an empty.
  claim every restock in result {
    order = restock.order
    order.load is :empty
      and is_empty_at(plant, journeys, order.carrier, order.from)
      and plant.site.is_station(order.to)
  }

  site = plant.site.value
  supplies = count_supplies(plant, journeys, vacancies)
  var candidates = candidates_by_zone(site, supplies), restocking = List<Restock>()
  prove every supply in supplies { site.is_station(supply.station) }

  outages = Map.of(
    supplies.filter(each => each.has_run_out()),
    each => (each.station, outages.get(each.station) else Outage { since: now }),
  )

  // No empty is more than urgent, so none can have a reserved place.
  shortages = supplies
    .filter(each => each.expected() < each.wanted and vacancies.has_room(each.station, :urgent))
    .sorted_by(each => (each.expected(), outages.get(each.station)?.since else now))

  // The stations in a zone share one search for open routes, since hundreds may be short at once.
  var sources = Map<ZoneId, List<Source>>()
  for shortage in shortages {
    invariant lists_by_zone(site, candidates), name_zones_of(site, outages)
    invariant every list in candidates.items {
      every each in list { is_empty_at(plant, journeys, each.carrier, each.from) }
    }

    invariant every _, list in sources {
      every source in list { Int(source.zone) < site.zones.size }
    }

    home = site.zone_of(shortage.station)
    if not sources.has(home) {
      sources[home] = open_sources(site, vacancies, candidates, shortage.station)
    }

    (source, urgency, since) = if edit outages.get(shortage.station) is some(outage) {
      chosen = outage.choose(candidates, sources[home], now) else continue
      (chosen, Urgency.urgent, outage.time_for(chosen))
    } else {
      surplus = sources[home].first_where(each => not each.may_lend and each.has_any_of(candidates))
        else continue
      (surplus, Urgency.routine, now)
    }

    Candidate { carrier, from, .. } =
      candidates[source.zone].pop() else panic("that zone has a candidate")
    order = Order { carrier, from, to: shortage.station, urgency, load: :empty }
    restocking.push(Restock { order, since })
  }

  restocking
}

spec fn Supply.is_right(self, plant: Plant, journeys: Map<CarrierId, Journey>) -> Bool {
  plant.site.is_station(@station)
    and every id in @on_rack { is_empty_at(plant, journeys, id, @station) }
}

fn count_supplies(
  plant: Plant,
  journeys: Map<CarrierId, Journey>,
  vacancies: Vacancies,
) -> List<Supply> {
  proved require every id, journey in journeys {
    plant.carriers.has(id) and plant.site.is_station(journey.order.to)
  }

  claim never panics
  claim every supply in result { supply.is_right(plant, journeys) }

  site = plant.site.value
  var supplies = Map.of(
    site.stations(),
    station => (station, Supply { station, wanted: vacancies.closures.wanted_at(site, station) }),
  )
  for id, carrier in plant.carriers {
    invariant every dock: DockId { supplies.has(dock) == site.is_station(dock) }
    invariant every dock, supply in supplies {
      supply.station == dock and supply.is_right(plant, journeys) and supply.incoming == 0
    }

    proof has_a_route(plant, id)
    if carrier.place is :rack(station) and not journeys.has(id) {
      supplies[station].on_rack.push(id)
    }
  }

  for id, journey in journeys {
    invariant every dock: DockId { supplies.has(dock) == site.is_station(dock) }
    invariant every dock, supply in supplies {
      supply.station == dock
        and supply.is_right(plant, journeys)
        and supply.incoming <= journeys.size - _rest.size()
    }

    if journey.order.load is :empty and not vacancies.is_stranded(plant.carriers[id]) {
      supplies[journey.order.to].incoming += 1
    }
  }

  supplies.values()
}

spec fn lists_by_zone(site: Layout, candidates: SideTable<ZoneId, List<Candidate>>) -> Bool {
  candidates.items.size == site.zones.size and every index, list in candidates.items {
    every each in list {
      site.kind_of(each.from) is some(:station(zone, _)) and Int(zone) == index
    }
  }
}

spec fn Candidate.is_among(self, supplies: [Supply]) -> Bool {
  any supply in supplies { supply.station == @from and supply.on_rack.has(@carrier) }
}

// Lists the empties that each zone could give up, with the one that it would miss least at the end.
fn candidates_by_zone(site: Layout, supplies: [Supply]) -> SideTable<ZoneId, List<Candidate>> {
  proved require site.has_mouths(), every supply in supplies { site.is_station(supply.station) }
  claim never panics
  claim lists_by_zone(site, result)
  claim every list in result.items {
    every each in list { each.is_among(supplies) }
  }

  var candidates = SideTable<ZoneId, List<Candidate>>.filled(site.zones, [])
  for supply in supplies {
    for left, carrier in supply.on_rack {
      candidate = Candidate { carrier, from: supply.station, left, wanted: supply.wanted }
      if candidate.can_be_spared(may_lend: true) {
        candidates[site.zone_of(supply.station)].push(candidate)
      }
    }
  }

  for edit list in candidates.items { list.sort_by(each => each.left - each.wanted) }

  candidates
}

// Lists the sources that have an open route to a station: the surpluses and then the loans, each
// with the nearest first. It's the same list for each station in a zone whose bin has room.
fn open_sources(
  site: Layout,
  vacancies: Vacancies,
  candidates: SideTable<ZoneId, List<Candidate>>,
  to: DockId,
) -> List<Source> {
  proved require site.is_sound(), lists_by_zone(site, candidates), site.is_station(to)
  proved require vacancies.has_tables_for(site)
  claim never panics
  claim every source in result { Int(source.zone) < site.zones.size }

  home = site.zone_of(to)
  var zones = List<ZoneId>()
  for list in candidates.items {
    invariant every zone in zones { Int(zone) < site.zones.size }

    offer = list.last() else continue
    is_open = vacancies.blocked_zones.is_empty()
      or vacancies.hold_by_jam(routes.between(site, offer.from, to)) is none
    if is_open { zones.push(site.zone_of(offer.from)) }
  }

  zones.sort_by(zone => site.bays_between(zone, home))
  zones.map(zone => Source { zone, may_lend: false })
    + zones.map(zone => Source { zone, may_lend: true })
}
