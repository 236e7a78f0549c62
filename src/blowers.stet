// The simulation's clock, and the timing of the carrier that each blower is moving.
import ./layout { Layout, ZoneId }
import ./plant { CarrierId, Plant, Position }
import ./routes { Leg }

const turning_time = 2s
const diverter_meters = 1

pub table Load | time_per_meter: Duration {
  supplies     | 125ms
  fragile      | 250ms
  empty        | 125ms
}

pub data Run {
  carrier: CarrierId,
  load: Load,
  due: Duration,  // When the carrier should take its next step.
}

pub type Blowers {
  pub readonly now: Duration = 0s,  // The simulated time since the start.
  pub readonly runs: Map<ZoneId, Run> = Map(),
}

pub fn Blowers.new() -> Blowers { Blowers {} }

// Something that the dispatcher has to react to.
pub type Event = landed(CarrierId)

pub fn Blowers.launch(edit self, edit plant: Plant, carrier: CarrierId, route: [Leg], load: Load) {
  plant.launch(carrier, route)
  @time_next_step(plant, carrier, load)
}

// Runs the clock up to the next event and returns it, or up to `limit` if that comes first.
pub fn Blowers.run_until(edit self, edit plant: Plant, limit: Duration) -> Event? {
  require limit >= @now

  while @next_step() is some((at, zone)) and at <= limit {
    @now = at
    Run { carrier, load, .. } = @runs[zone]
    plant.step(carrier)
    if not plant.carriers[carrier].is_moving_in(zone) {
      _ = @runs.swap_remove(zone)
      return :landed(carrier)
    }

    @time_next_step(plant, carrier, load)
  }

  @now = limit
  none
}

fn Blowers.next_step(self) -> (Duration, ZoneId)? {
  @runs.map((zone, run) => (run.due, zone)).min()
}

fn Blowers.time_next_step(edit self, plant: Plant, id: CarrierId, load: Load) {
  carrier = plant.carriers[id]
  :tube(position) = carrier.place else panic("a run's carrier is in a tube")
  due = @now + time_at(plant.site.value, position, carrier.legs[0], load)
  @runs[position.zone] = Run { carrier: id, load, due }
}

// How long a carrier keeps a position.
fn time_at(site: Layout, position: Position, leg: Leg, load: Load) -> Duration {
  if position.phase is :aligning | :reversing { return turning_time }

  meters = match position.part {
    :diverter(_) => diverter_meters
    :stretch(node) if node == routes.junction(site, leg) => layout.overrun_meters
    :stretch(node) => site.zones[position.zone].nodes[node].meters
  }

  load.time_per_meter * meters
}
