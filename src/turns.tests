// Checks that less urgent traffic doesn't hold up a stat load. These tests say what its sender
// would see, and know nothing of how the dispatcher or the plain model shares out turns.
import random
import ./fixtures { ask, field, random_layout, ring, rows, send, value_of }
import ./journeys { Urgency }
import ./layout { DockId, Layout }
import ./network { Network }

// A network whose stations never stop sending.
type Rush { network: Network, rng: random.Rng }

fn Rush.name(self, station: DockId) -> Text { @network.plant.site.docks[station].name }

fn Rush.other_station(edit self, from: DockId, is_near: Bool) -> DockId {
  site = @network.plant.site.value
  others = site.stations().filter(to => to != from)
  near = others.filter(to => site.zone_of(to) == site.zone_of(from))
  @rng.choice(if is_near and not near.is_empty() { near } else { others })
    else panic("a layout has two stations")
}

fn Rush.load(edit self, from: DockId, to: DockId, urgency: Urgency) -> ignorable Int {
  _ = ask(edit @network, "ADD {@name(from)}")
  send(edit @network, "{@name(from)} any {@name(to)} {urgency}")
}

// Unloads each bin but one, and has each station load a carrier unless it has two waiting.
fn Rush.keep_busy(edit self, left_full: DockId? = none) {
  for station in @network.plant.site.stations() {
    if station != left_full and not @network.plant.carriers_at(:dock(station)).is_empty() {
      for row in rows(edit @network, "UNLOAD {@name(station)}") {
        _ = ask(edit @network, "REMOVE {value_of(row, "carrier")}")
      }
    }

    on_rack = @network.plant.carriers_at(:rack(station))
    if on_rack.count(id => @network.journeys.active.has(id)) >= 2 { continue }
    is_near = @rng.chance(0.5)
    @load(station, @other_station(station, is_near), if is_near { :urgent } else { :routine })
  }
}

// Jams a stretch that a carrier is traveling along, if there is one.
fn Rush.catch_a_carrier(edit self) {
  stretches = @network.blowers.runs.filter_map((_, run) => run.stretch)
  stretch = @rng.choice(stretches) else return
  expect ask(edit @network, "JAM {@network.plant.site.stretch_name(stretch)}") == "OK"
}

fn arrives_if_left_alone(take network: Network, journey: Int) -> Bool {
  network.advance(1h)
  field(network, journey, "state") == "delivered"
}

fn arrives_in_the_rush(take rush: Rush, journey: Int, to: DockId) -> Bool {
  for _ in 0..360 {
    if field(rush.network, journey, "state") == "delivered" { return true }
    rush.keep_busy(left_full: to)
    rush.network.advance(5s)
  }

  false
}

fn any_layout(seed: u64) -> Layout {
  if seed % 2 == 0 { ring(5 + Int(seed % 3) * 2) } else { random_layout(seed) }
}

test "a stat load that would arrive if nothing more were sent arrives whatever is" (seed: u64) {
  site = any_layout(seed)
  var rush = Rush { network: Network(site), rng: random.new(seed) }
  for _ in 0..rush.rng.between(1, 6) {
    rush.keep_busy()
    rush.network.advance(125ms * rush.rng.below(80))
  }

  rush.catch_a_carrier()
  rush.network.advance(125ms * rush.rng.below(80))
  for from in site.stations() {
    var trial = copy rush
    to = rush.other_station(from, is_near: false)
    stat = trial.load(from, to, :stat)
    if arrives_if_left_alone(trial.network, stat) { expect arrives_in_the_rush(trial, stat, to) }
  }
}
