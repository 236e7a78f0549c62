// An outage is an unbroken spell in which a station wants empties, and has none on its rack or
// coming. Outages are all that's remembered of empties between one plan and the next.
//
// This is an outage's life, and the functions below follow the same order.
// 1. It begins when a plan finds that its station has run out.
// 2. Each plan promises it an empty from some source, which goes in line from when it began.
// 3. If a later plan finds that the source has none left, then that source is set back.
// 4. It ends when its empty is launched, or when a plan finds that its station is no longer out.
//    Its promise and its setbacks end with it.
import ./dispatch { Launch }
import ./journeys { Journeys, long_wait }
import ./layout { DockId, Layout }
import ./supplies { Candidates, Source }

type Outage {
  since: Duration,
  promised: Source? = none,  // Where the empty that was last put in line for it was to come from.
  setbacks: Map<Source, Duration> = Map(),  // The later time from which each of these goes in line.
}

pub type Outages { by_station: Map<DockId, Outage> = Map() }

pub spec fn Outages.rely_only_on_zones_of(self, site: Layout) -> Bool {
  every _, outage in @by_station {
    if outage.promised is some(source) { Int(source.zone) < site.zones.size }
  }
}

pub fn Outages.new() -> Outages { Outages {} }

// Returns an outage for each station that's out now: the one that it had, or else a new one.
pub fn Outages.updated(self, run_out: [DockId], now: Duration) -> Outages {
  Outages {
    by_station: Map.of(
      run_out,
      station => (station, @by_station.get(station) else Outage { since: now }),
    ),
  }
}

// When a station ran out, if it's out.
pub fn Outages.since(self, station: DockId) -> Duration? { @by_station.get(station)?.since }

// Sets back the source that a station was last promised, if that has let it down, and makes a new
// promise. Returns its source, and the time from which its empty goes in line.
pub fn Outages.renew_promise(
  edit self,
  _site: Layout,
  station: DockId,
  sources: [Source],
  candidates: Candidates,
  now: Duration,
) -> (Source, Duration)? {
  proved require @since(station) is not none, @rely_only_on_zones_of(_site)
  proved require candidates.items.size == _site.zones.size
  proved require every source in sources { Int(source.zone) < _site.zones.size }
  claim never panics
  claim @rely_only_on_zones_of(_site)
  claim if result is some((source, _)) { sources.has(source) and source.has_any_of(candidates) }

  edit outage = @by_station[station]
  outage.set_back_if_let_down(candidates, now)
  source = try outage.promise(sources, candidates)
  (source, outage.time_for(source))
}

// Promises an empty from the first of these sources that gives it the best place in line.
fn Outage.promise(edit self, sources: [Source], candidates: Candidates) -> Source? {
  proved require every source in sources { Int(source.zone) < candidates.items.size }
  claim never panics
  claim result == @promised
  claim if result is some(source) { sources.has(source) and source.has_any_of(candidates) }

  @promised = sources.filter(each => each.has_any_of(candidates)).min_by(each => @time_for(each))
  @promised
}

fn Outage.time_for(self, source: Source) -> Duration { @setbacks.get(source) else @since }

// An empty that's taken back each time, just before it can leave, would keep its place for ever. It
// would shut out both the loads behind it and an empty that does stay spare. So a source that
// breaks its promise goes behind all that have had a long wait by then.
fn Outage.set_back_if_let_down(edit self, candidates: Candidates, now: Duration) {
  proved require if @promised is some(source) { Int(source.zone) < candidates.items.size }
  claim never panics

  if @promised is some(source) and not source.has_any_of(candidates) and now - long_wait > @since {
    @setbacks[source] = now - long_wait
  }
}

// Ends the outage of each station for which an empty is about to set out. That can't be left to the
// next plan, since by then the empty may have been redirected or cut off, and the break would go
// unseen.
pub fn Outages.end_for(edit self, launches: [Launch], journeys: Journeys) {
  for launch in launches {
    // Only an empty sets out with no journey.
    if not journeys.active.has(launch.order.carrier) {
      _ = @by_station.swap_remove(launch.order.to)
    }
  }
}
