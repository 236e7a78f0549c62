// Decides which empty carriers should go where.
//
// The orders are only proposals, and are made afresh for each plan. An empty doesn't get a journey
// until it's launched, so until then its own station can still use it. What's remembered is each
// outage, with the source that it was promised and those that were set back (outages.stet).
import ./dispatch { Restock }
import ./journeys { Order, Urgency }
import ./layout { DockId, Layout, ZoneId }
import ./outages { Outages }
import ./parts { Parts }
import ./supplies {
  Candidate, Candidates, Source, Supply, candidates_by_zone, count_supplies, is_empty_at,
  lists_by_zone, open_sources,
}
import ./vacancies { Vacancies }

// Proposes one empty for each station that's short. It also returns the outages as they'd be with
// those promises made.
pub fn propose(parts: Parts, vacancies: Vacancies) -> (List<Restock>, Outages) {
  proved require parts.is_in_step(), vacancies.has_tables_for(parts.plant.site.value)
  claim never panics
  claim result.1.rely_only_on_zones_of(parts.plant.site.value)

  // A carrier that someone has loaded, or that's still in a bin, is never sent off as an empty.
  claim every restock in result.0 {
    order = restock.order
    order.load is :empty
      and is_empty_at(parts, order.carrier, order.from)
      and parts.plant.site.is_station(order.to)
  }

  site = parts.plant.site.value
  now = parts.blowers.now
  counts = count_supplies(parts, vacancies)
  prove every supply in counts { site.is_station(supply.station) }

  run_out = counts.filter_map(each => if each.has_run_out() { each.station } else { none })
  var outages = parts.outages.updated(run_out, now)
  var candidates = candidates_by_zone(site, counts), restocking = List<Restock>()

  // The stations in a zone share one search for open routes, since hundreds may be short at once.
  var searches = Map<ZoneId, List<Source>>()
  for to in short_stations(counts, vacancies, outages, now) {
    invariant lists_by_zone(site, candidates), outages.rely_only_on_zones_of(site)
    invariant every list in candidates.items {
      every each in list { is_empty_at(parts, each.carrier, each.from) }
    }

    invariant every _, list in searches {
      every source in list { Int(source.zone) < site.zones.size }
    }

    sources = searches.get_or_insert_by(
      site.zone_of(to),
      () => open_sources(site, vacancies, candidates, to),
    )
    (source, urgency, since) =
      choose(edit outages, site, to, sources, candidates, now) else continue
    Candidate { carrier, from, .. } =
      candidates[source.zone].pop() else panic("that zone has a candidate")
    restocking.push(Restock { order: Order { carrier, from, to, urgency, load: :empty }, since })
  }

  (restocking, outages)
}

// Lists the stations that are short and have room for an empty. Those that have been out the
// longest come first, and then those that have the fewest. Ties go in the layout's order.
fn short_stations(
  counts: [Supply],
  vacancies: Vacancies,
  outages: Outages,
  now: Duration,
) -> List<DockId> {
  shortages = counts.filter_map(each => {
    // No empty is more than urgent, so none can have a reserved place.
    is_short = each.expected() < each.wanted and vacancies.has_room(each.station, :urgent)
    if not is_short { return none }
    (each.expected(), outages.since(each.station) else now, each.station)
  })

  shortages.sorted().map(((_, _, station)) => station)
}

// Returns the source of a station's empty, and the urgency and time with which that goes in line.
// One that has run out may borrow. One that's only short gets the nearest surplus, and goes last.
fn choose(
  edit outages: Outages,
  site: Layout,
  station: DockId,
  sources: [Source],
  candidates: Candidates,
  now: Duration,
) -> (Source, Urgency, Duration)? {
  proved require outages.rely_only_on_zones_of(site), candidates.items.size == site.zones.size
  proved require every source in sources { Int(source.zone) < site.zones.size }
  claim never panics
  claim outages.rely_only_on_zones_of(site)
  claim if result is some((source, _, _)) { sources.has(source) and source.has_any_of(candidates) }

  if outages.since(station) is none {
    surplus = try sources.first_where(each => not each.may_lend and each.has_any_of(candidates))
    return (surplus, :routine, now)
  }

  (source, since) = try outages.renew_promise(site, station, sources, candidates, now)
  (source, :urgent, since)
}
