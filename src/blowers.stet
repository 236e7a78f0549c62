// The simulation's clock, and the timing of the carrier that each blower is moving.
//
// Each stretch has a sensor at both ends. Nobody sees a jam itself, only a carrier that passed one
// sensor and is late for the next, which puts it in the stretch between them.
import ./layout { Layout, Stretch, ZoneId }
import ./plant { CarrierId, Plant, Position }
import ./routes { Leg }

const turning_time = 2s
const diverter_meters = 1
const missing_after = 5s

pub table Load | time_per_meter: Duration {
  supplies     | 125ms
  fragile      | 250ms
  empty        | 125ms
}

pub data Run {
  carrier: CarrierId,
  load: Load,
  due: Duration,      // When the carrier should take its next step.
  stretch: Stretch?,  // The stretch whose sensor it last passed, if it's traveling along one.
  is_missing: Bool = false,
}

pub type Blowers {
  pub readonly now: Duration = 0s,  // The simulated time since the start.
  pub readonly runs: Map<ZoneId, Run> = Map(),
  jams: Set<Stretch> = Set(),
}

pub fn Blowers.new() -> Blowers { Blowers {} }

// Something that the dispatcher has to react to.
pub type Event = landed(CarrierId) | went_missing

pub fn Blowers.launch(edit self, edit plant: Plant, carrier: CarrierId, route: [Leg], load: Load) {
  // allow(slow-guard): the interlock is meant to check each of the dispatcher's launches
  plant.launch(carrier, route)
  @time_next_step(plant, carrier, load)
}

// Runs the clock up to the next event and returns it, or up to `limit` if that comes first.
pub fn Blowers.run_until(edit self, edit plant: Plant, limit: Duration) -> Event? {
  require limit >= @now

  while @next_step() is some((at, zone)) and at <= limit {
    @now = at
    if @is_jammed(@runs[zone]) {
      @runs[zone].is_missing = true
      return :went_missing
    }

    Run { carrier, load, .. } = @runs[zone]
    plant.step(carrier)
    if not plant.carriers[carrier].is_moving_in(zone) {
      _ = @runs.swap_remove(zone)
      return :landed(carrier)
    }

    @time_next_step(plant, carrier, load)
  }

  @now = limit
  none
}

fn Blowers.next_step(self) -> (Duration, ZoneId)? {
  @runs.filter_map((zone, run) => (try @next_change(run), zone)).min()
}

// When the carrier will move on or be missed. Once it's missing, that takes someone's help.
fn Blowers.next_change(self, run: Run) -> Duration? {
  if run.is_missing { none } else if @is_jammed(run) { run.due + missing_after } else { run.due }
}

fn Blowers.is_jammed(self, run: Run) -> Bool { run.stretch is some(stretch) and @jams.has(stretch) }

// The zones whose carrier is missing.
pub fn Blowers.blocked_zones(self) -> Set<ZoneId> {
  Set.of(@runs.keys().filter(zone => @runs[zone].is_missing))
}

pub fn Blowers.jam(edit self, stretch: Stretch) { @jams.add(stretch) }

// Removes a jam. A carrier that it has made late starts the stretch again.
pub fn Blowers.clear(edit self, plant: Plant, stretch: Stretch) {
  @jams.swap_remove(stretch)
  run = @runs.get(stretch.zone) else return
  if run.stretch == stretch and run.due <= @now { @time_next_step(plant, run.carrier, run.load) }
}

// Ends the run of a missing carrier that's being pulled out of its tube, along with its jam.
pub fn Blowers.abandon(edit self, zone: ZoneId) {
  require @runs[zone].is_missing

  @jams.swap_remove(@runs[zone].stretch else panic("a carrier only goes missing in a stretch"))
  _ = @runs.swap_remove(zone)
}

fn Blowers.time_next_step(edit self, plant: Plant, id: CarrierId, load: Load) {
  carrier = plant.carriers[id]
  :tube(position) = carrier.place else panic("a run's carrier is in a tube")
  due = @now + time_at(plant.site.value, position, carrier.legs[0], load)
  @runs[position.zone] = Run { carrier: id, load, due, stretch: position.traveled_stretch() }
}

// How long a carrier keeps a position.
fn time_at(site: Layout, position: Position, leg: Leg, load: Load) -> Duration {
  if position.phase is :aligning | :reversing { return turning_time }

  meters = match position.part {
    :diverter(_) => diverter_meters
    :stretch(node) if node == routes.junction(site, leg) => layout.overrun_meters
    :stretch(node) => site.zones[position.zone].nodes[node].meters
  }

  load.time_per_meter * meters
}
