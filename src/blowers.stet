// The simulation's clock, and the timing of the carrier that each blower is moving.
//
// Each stretch has a sensor at both ends. Nobody sees a jam itself, only a carrier that passed one
// sensor and is late for the next, which puts it in the stretch between them.
import ./layout { DockId, Layout, Stretch, ZoneId }
import ./plant { Carrier, CarrierId, Plant, Position, inside_or_coming, is_in_its_zone }
import ./routes { Leg }

const turning_time = 2s
const diverter_meters = 1
const missing_after = 5s

pub table Load | time_per_meter: Duration {
  supplies     | 125ms
  fragile      | 250ms
  empty        | 125ms
}

pub data Run {
  carrier: CarrierId,
  load: Load,
  since: ProofOnly<Duration>,  // When the carrier took its last step, or was freed.
  due: Duration,  // When the carrier should take its next step.
  stretch: Stretch?,  // The stretch whose sensor it last passed, if it's traveling along one.
  is_missing: Bool = false,
}

pub type Blowers {
  pub readonly now: Duration = 0s,  // The simulated time since the start.
  pub readonly runs: Map<ZoneId, Run> = Map(),
  jams: Set<Stretch> = Set(),
}
  // Only a jam makes a carrier late, and it's missing from the time that it's 5 s late.
  claim every _, run in @runs {
    if run.stretch is some(stretch) and @jams.has(stretch) {
      if run.is_missing { @now >= run.due + 5s } else { @now <= run.due + 5s }
    } else {
      not run.is_missing and @now <= run.due
    }
  }
  claim every zone, run in @runs {
    if run.stretch is some(stretch) { stretch.zone == zone }
  }
  claim every method { @now >= old @now }
  // A step is never timed from a moment that has already passed.
  claim every method { @has_no_backdated_run(old self) }

spec fn Blowers.has_no_backdated_run(self, before: Blowers) -> Bool {
  every zone, run in @runs {
    run.since >= before.now
      or (before.runs.get(zone) is some(was) and was.since == run.since and was.due == run.due)
  }
}

// Whether the runs are exactly the carriers in tubes, each with the right stretch and time.
pub spec fn Blowers.follows(self, plant: Plant) -> Bool {
  every id, carrier in plant.carriers {
    if carrier.place is :tube(position) {
      @runs.get(position.zone) is some(run) and run.carrier == id
    }
  }
    and every zone, run in @runs {
      plant.carriers.get(run.carrier) is some(carrier)
        and carrier.place is :tube(position)
        and position.zone == zone
        and run.stretch == position.traveled_stretch()
        and run.due
          == run.since + proper_time(plant.site.value, position, carrier.legs[0], run.load)
    }
}

// How long a carrier should keep a position. This has its own figures, which are from NOTES.md.
pub spec fn proper_time(site: Layout, position: Position, leg: Leg, load: Load) -> Duration {
  opaque

  claim result > 0s

  if position.phase is :aligning | :reversing { return 2s }
  meters = length_of(site, position, leg)
  if load is :fragile { 250ms * meters } else { 125ms * meters }
}

// How far a carrier travels in a position, in meters. It only goes part of the way past a junction.
pub spec fn length_of(site: Layout, position: Position, leg: Leg) -> Int {
  claim 1 <= result <= 10_000

  :stretch(node) = position.part else return 1
  if not site.has_trees() or not routes.is_leg(site, leg) { return 1 }
  if node == routes.junction(site, leg) { return 4 }
  site.zones[leg.zone].nodes.get(Int(node))?.meters else 1
}

// Whether carriers have only moved along their tubes, apart from one that has finished its leg.
pub spec fn only_moved(
  before: Map<CarrierId, Carrier>,
  after: Map<CarrierId, Carrier>,
  event: Event?,
) -> Bool {
  every id: CarrierId {
    match (before.get(id), after.get(id)) {
      (some(was), some(now)) => if event == :landed(id) {
        was.place is :tube(_)
          and was.legs.size > 0
          and now.place == :dock(was.legs[0].to)
          and now.legs == was.legs[1..]
      } else {
        now.legs == was.legs
          and if was.place is :tube(_) { now.place is :tube(_) } else { now.place == was.place }
      }
      (none, none) => event != :landed(id)
      else => false
    }
  }
}

// Whether each run still has its carrier and load. Only an event ends a run or blocks a zone.
pub spec fn Blowers.carries_on_from(self, before: Blowers, event: Event?) -> Bool {
  every zone: ZoneId {
    match (before.runs.get(zone), @runs.get(zone)) {
      (some(was), some(now)) => now.carrier == was.carrier
        and now.load == was.load
        and (event is not none or now.is_missing == was.is_missing)
      (some(_), none) => event is not none
      (none, now) => now is none
    }
  }
}

pub fn Blowers.new() -> Blowers { Blowers {} }

// Something that the dispatcher has to react to.
pub type Event = landed(CarrierId) | went_missing

pub fn Blowers.launch(edit self, edit plant: Plant, carrier: CarrierId, route: [Leg], load: Load) {
  proved require @follows(plant), routes.is_route(plant.site.value, route)
  proved require plant.can_launch(carrier, route)
  claim never panics
  claim @follows(plant),
    identical(plant.site, old plant.site),
    plant.carriers.size == old plant.carriers.size
  claim plant.carriers.get(carrier) is some(sent)
    and sent.is_moving_in(route[0].zone)
    and sent.legs == route
  claim every other: CarrierId {
    other == carrier or plant.carriers.get(other) == (old plant.carriers).get(other)
  }

  claim @runs.get(route[0].zone) is some(run)
    and run.carrier == carrier
    and run.load == load
    and run.since == @now
    and not run.is_missing
  claim every zone: ZoneId {
    zone == route[0].zone or identical(@runs.get(zone), (old @runs).get(zone))
  }

  claim every dock: DockId {
    inside_or_coming(plant.carriers, dock) - inside_or_coming(old plant.carriers, dock)
      == plant.carriers[carrier].places_in(dock) - (old plant.carriers)[carrier].places_in(dock)
  }

  // allow(slow-guard): the interlock is meant to check each of the dispatcher's launches
  plant.launch(carrier, route)
  @time_next_step(plant, carrier, load)
}

// Runs the clock up to the next event and returns it, or up to `limit` if that comes first.
pub fn Blowers.run_until(edit self, edit plant: Plant, limit: Duration) -> Event? {
  require limit >= @now
  proved require @follows(plant)
  claim never panics
  claim @follows(plant),
    identical(plant.site, old plant.site),
    plant.carriers.size == old plant.carriers.size
  claim only_moved(old plant.carriers, plant.carriers, result), @carries_on_from(old self, result)
  claim if (old @runs).is_empty() { identical(plant, old plant) }
  claim if result is none { @now == limit } else { @now <= limit }

  while @next_step() is some((at, zone)) and at <= limit {
    invariant @follows(plant),
      identical(plant.site, old plant.site),
      plant.carriers.size == old plant.carriers.size
    invariant only_moved(old plant.carriers, plant.carriers, none), @carries_on_from(old self, none)
    invariant if (old @runs).is_empty() { identical(plant, old plant) }
    invariant old @now <= @now <= limit, @has_no_backdated_run(old self)

    @now = at
    if @is_jammed(@runs[zone]) {
      @runs[zone].is_missing = true
      return :went_missing
    }

    if @move_on(edit plant, zone) is some(event) { return event }
  }

  @now = limit
  none
}

// Has a zone's carrier take its next step.
fn Blowers.move_on(edit self, edit plant: Plant, zone: ZoneId) -> Event? {
  proved require @follows(plant)

  // A carrier moves only when it's due, and never through a jam. Its next step is timed from then.
  proved require @runs.get(zone) is some(run) and run.due == @now and not @is_jammed(run)
  claim if @runs.get(zone) is some(next) { next.since == @now }
  claim never panics
  claim @follows(plant),
    identical(plant.site, old plant.site),
    plant.carriers.size == old plant.carriers.size
  claim only_moved(old plant.carriers, plant.carriers, result), @carries_on_from(old self, result)
  claim @now == old @now

  Run { carrier, load, .. } = @runs[zone]
  plant.step(carrier)
  if not plant.carriers[carrier].is_moving_in(zone) {
    _ = @runs.swap_remove(zone)
    return :landed(carrier)
  }

  @time_next_step(plant, carrier, load)
  none
}

fn Blowers.next_step(self) -> (Duration, ZoneId)? {
  claim if result is some((at, zone)) { @runs.get(zone) is some(run) and @next_change(run) == at }
  claim every _, run in @runs {
    if @next_change(run) is some(time) { result is some((at, _)) and at <= time }
  }

  @runs.filter_map((zone, run) => (try @next_change(run), zone)).min()
}

// When the carrier will move on or be missed. Once it's missing, that takes someone's help.
fn Blowers.next_change(self, run: Run) -> Duration? {
  if run.is_missing { none } else if @is_jammed(run) { run.due + missing_after } else { run.due }
}

fn Blowers.is_jammed(self, run: Run) -> Bool { run.stretch is some(stretch) and @jams.has(stretch) }

// The zones whose carrier is missing.
pub fn Blowers.blocked_zones(self) -> Set<ZoneId> {
  claim every zone: ZoneId {
    result.has(zone) == (@runs.get(zone) is some(run) and run.is_missing)
  }

  Set.of(@runs.keys().filter(zone => @runs[zone].is_missing))
}

pub fn Blowers.jam(edit self, stretch: Stretch) { @jams.add(stretch) }

// Removes a jam. A carrier that it has made late starts the stretch again.
pub fn Blowers.clear(edit self, plant: Plant, stretch: Stretch) {
  proved require @follows(plant)
  claim never panics
  claim @follows(plant), not @jams.has(stretch)
  claim every zone: ZoneId {
    if (old @runs).get(zone) is some(was) and was.stretch == stretch and was.due <= @now {
      @runs.get(zone) is some(run)
        and run.carrier == was.carrier
        and run.load == was.load
        and run.since == @now
    } else {
      identical(@runs.get(zone), (old @runs).get(zone))
    }
  }

  if @runs.get(stretch.zone) is some(run) and run.stretch == stretch and run.due <= @now {
    @time_next_step(plant, run.carrier, run.load)
  }

  @jams.swap_remove(stretch)
}

// Ends the run of a missing carrier that's being pulled out of its tube, along with its jam.
pub fn Blowers.abandon(edit self, zone: ZoneId) {
  require @runs[zone].is_missing
  claim never panics
  claim not @runs.has(zone)
  claim every other: ZoneId {
    other == zone or identical(@runs.get(other), (old @runs).get(other))
  }

  @jams.swap_remove(@runs[zone].stretch else panic("a carrier only goes missing in a stretch"))
  _ = @runs.swap_remove(zone)
}

fn Blowers.time_next_step(edit self, plant: Plant, id: CarrierId, load: Load) {
  proved require plant.carriers.get(id) is some(Carrier { place: :tube(_), .. })
  claim never panics
  claim if plant.carriers[id].place is :tube(at) {
    @runs.get(at.zone) is some(run)
      and run.carrier == id
      and run.load == load
      and run.since == @now
      and run.due == @now + proper_time(plant.site.value, at, plant.carriers[id].legs[0], load)
      and run.stretch == at.traveled_stretch()
      and not run.is_missing
      and every zone: ZoneId {
        zone == at.zone or identical(@runs.get(zone), (old @runs).get(zone))
      }
  }

  carrier = plant.carriers[id]
  :tube(position) = carrier.place else panic("a run's carrier is in a tube")
  due = @now + time_at(plant.site.value, position, carrier.legs[0], load)
  @runs[position.zone] = Run {
    carrier: id,
    load,
    since: proof_only(@now),
    due,
    stretch: position.traveled_stretch(),
  }
}

// How long a carrier keeps a position.
fn time_at(site: Layout, position: Position, leg: Leg, load: Load) -> Duration {
  proved require site.has_trees(), routes.is_leg(site, leg), position.zone == leg.zone
  proved require Int(position.node()) < site.zones[leg.zone].nodes.size
  claim never panics
  claim result == proper_time(site, position, leg, load)

  if position.phase is :aligning | :reversing { return turning_time }

  meters = match position.part {
    :diverter(_) => diverter_meters
    :stretch(node) if node == routes.junction(site, leg) => layout.overrun_meters
    :stretch(node) => site.zones[position.zone].nodes[node].meters
  }

  load.time_per_meter * meters
}
