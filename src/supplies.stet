// Counts each station's empties, and finds those that could be sent to another.
import ./layout { DockId, Layout, Stock, ZoneId }
import ./parts { Parts }
import ./plant { CarrierId, has_a_route }
import ./routes
import ./vacancies { Vacancies }

pub data Supply {
  station: DockId,
  wanted: Stock,
  on_rack: List<CarrierId> = [],
  incoming: Size = 0,
}

pub fn Supply.expected(self) -> Int { @on_rack.size + @incoming }

pub fn Supply.has_run_out(self) -> Bool { @wanted > 0 and @expected() == 0 }

pub spec fn is_empty_at(parts: Parts, id: CarrierId, station: DockId) -> Bool {
  parts.plant.carriers.get(id) is some(carrier)
    and carrier.place == :rack(station)
    and carrier.legs.is_empty()
    and not parts.journeys.active.has(id)
    and parts.plant.site.is_station(station)
}

pub spec fn Supply.is_right(self, parts: Parts) -> Bool {
  parts.plant.site.is_station(@station)
    and every id in @on_rack { is_empty_at(parts, id, @station) }
}

pub fn count_supplies(parts: Parts, vacancies: Vacancies) -> List<Supply> {
  proved require parts.is_in_step()
  claim never panics
  claim every supply in result { supply.is_right(parts) }

  site = parts.plant.site.value
  var supplies = Map.of(
    site.stations(),
    station => (station, Supply { station, wanted: vacancies.closures.wanted_at(site, station) }),
  )
  for id, carrier in parts.plant.carriers {
    invariant every dock: DockId { supplies.has(dock) == site.is_station(dock) }
    invariant every dock, supply in supplies {
      supply.station == dock and supply.is_right(parts) and supply.incoming == 0
    }

    proof has_a_route(parts.plant, id)
    if carrier.place is :rack(station) and not parts.journeys.active.has(id) {
      supplies[station].on_rack.push(id)
    }
  }

  for id, journey in parts.journeys.active {
    invariant every dock: DockId { supplies.has(dock) == site.is_station(dock) }
    invariant every dock, supply in supplies {
      supply.station == dock
        and supply.is_right(parts)
        and supply.incoming <= parts.journeys.active.size - _rest.size()
    }

    if journey.order.load is :empty and not vacancies.is_stranded(parts.plant.carriers[id]) {
      supplies[journey.order.to].incoming += 1
    }
  }

  supplies.values()
}

// An empty, with the number that its station would have left without it.
pub data Candidate { carrier: CarrierId, from: DockId, left: Size, wanted: Stock }

fn Candidate.is_surplus(self) -> Bool { @left >= @wanted }

// A station gives up more than its surplus only for one that has run out.
fn Candidate.can_be_spared(self, may_lend: Bool) -> Bool {
  @is_surplus() or (may_lend and @left > 0)
}

pub type Candidates = SideTable<ZoneId, List<Candidate>>

pub spec fn lists_by_zone(site: Layout, candidates: Candidates) -> Bool {
  candidates.items.size == site.zones.size and every index, list in candidates.items {
    every each in list {
      site.kind_of(each.from) is some(:station(zone, _)) and Int(zone) == index
    }
  }
}

pub spec fn Candidate.is_among(self, supplies: [Supply]) -> Bool {
  any supply in supplies { supply.station == @from and supply.on_rack.has(@carrier) }
}

// Lists the empties that each zone could give up, with the one that it would miss least at the end.
pub fn candidates_by_zone(site: Layout, supplies: [Supply]) -> Candidates {
  proved require site.has_mouths(), every supply in supplies { site.is_station(supply.station) }
  claim never panics
  claim lists_by_zone(site, result)
  claim every list in result.items {
    every each in list { each.is_among(supplies) }
  }

  var candidates = Candidates.filled(site.zones, [])
  for supply in supplies {
    for left, carrier in supply.on_rack {
      candidate = Candidate { carrier, from: supply.station, left, wanted: supply.wanted }
      if candidate.can_be_spared(may_lend: true) {
        candidates[site.zone_of(supply.station)].push(candidate)
      }
    }
  }

  for edit list in candidates.items { list.sort_by(each => each.left - each.wanted) }

  candidates
}

// A zone's surplus, or all that it could lend.
pub data Source { zone: ZoneId, may_lend: Bool }

pub fn Source.has_any_of(self, candidates: Candidates) -> Bool {
  candidates[@zone].last() is some(offer) and offer.can_be_spared(@may_lend)
}

// Lists the sources that have an open route to a station: the surpluses and then the loans, each
// with the nearest first. It's the same list for each station in a zone whose bin has room.
pub fn open_sources(
  site: Layout,
  vacancies: Vacancies,
  candidates: Candidates,
  to: DockId,
) -> List<Source> {
  proved require site.is_sound(), lists_by_zone(site, candidates), site.is_station(to)
  proved require vacancies.has_tables_for(site)
  claim never panics
  claim every source in result { Int(source.zone) < site.zones.size }

  home = site.zone_of(to)
  var zones = List<ZoneId>()
  for list in candidates.items {
    invariant every zone in zones { Int(zone) < site.zones.size }

    offer = list.last() else continue
    is_open = vacancies.blocked_zones.is_empty()
      or vacancies.hold_by_jam(routes.between(site, offer.from, to)) is none
    if is_open { zones.push(site.zone_of(offer.from)) }
  }

  zones.sort_by(zone => site.bays_between(zone, home))
  zones.map(zone => Source { zone, may_lend: false })
    + zones.map(zone => Source { zone, may_lend: true })
}
