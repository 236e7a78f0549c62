// Heavy traffic in a drawn layout, for the tests of what a sender would see.
import random
import ./fixtures { ask, random_layout, ring, rows, send, value_of }
import ./journeys { Urgency }
import ./layout { DockId, Layout, ZoneId }
import ./network { Network }

// A network whose stations never stop sending. Urgent loads stay in their zone if they can, and
// routine ones go anywhere.
pub data Rush { network: Network, rng: random.Rng, urgent_share: F64 }

pub fn Rush.new(seed: u64) -> Rush {
  var rng = random.new(seed)
  site = match rng.below(3) {
    0 => ring(rng.between(5, 9))
    1 => ring(rng.between(3, 6), bay_places: rng.between(2, 3))
    else => random_layout(seed)
  }

  Rush { network: Network(site), urgent_share: rng.float() * 0.7, rng }
}

pub fn Rush.site(self) -> read Layout { @network.parts.plant.site.value }

pub fn Rush.stations(self) -> List<DockId> { @site().stations() }

pub fn Rush.name(self, station: DockId) -> Text { @site().docks[station].name }

pub fn Rush.other_station(edit self, from: DockId, is_near: Bool) -> DockId {
  site = @site()
  others = site.stations().filter(to => to != from)
  near = others.filter(to => site.zone_of(to) == site.zone_of(from))
  @rng.choice(if is_near and not near.is_empty() { near } else { others })
    else panic("a layout has two stations")
}

pub fn Rush.load(edit self, from: DockId, to: DockId, urgency: Urgency) -> ignorable Int {
  _ = ask(edit @network, "ADD {@name(from)}")

  // That one may have left at once, for a station that's short.
  if @network.empties_at(from).is_empty() { _ = ask(edit @network, "ADD {@name(from)}") }
  send(edit @network, "{@name(from)} any {@name(to)} {urgency}")
}

// Unloads each bin but one, and has each station load a carrier unless it has two waiting.
pub fn Rush.keep_busy(edit self, left_full: DockId? = none) {
  for station in @stations() {
    if station != left_full and not @network.parts.plant.carriers_at(:dock(station)).is_empty() {
      for row in rows(edit @network, "UNLOAD {@name(station)}") {
        _ = ask(edit @network, "REMOVE {value_of(row, "carrier")}")
      }
    }

    if @waiting_at(station) >= 2 { continue }
    is_near = @rng.chance(@urgent_share)
    @load(station, @other_station(station, is_near), if is_near { :urgent } else { :routine })
  }
}

// Runs the traffic for some seconds, so that there are carriers in the tubes.
pub fn Rush.warm_up(edit self) {
  for _ in 0..@rng.between(1, 3) {
    @keep_busy()
    @network.advance(125ms * @rng.between(16, 48))
  }
}

pub fn Rush.waiting_at(self, station: DockId) -> Int {
  @network.parts.plant.carriers_at(:rack(station))
    .count(id => @network.parts.journeys.active.has(id))
}

// Unloads the full bins, and keeps a station short by sending off each empty that it gets.
pub fn Rush.keep_short(edit self, from: DockId, to: DockId) {
  for row in rows(edit @network, "FULL") {
    _ = ask(edit @network, "UNLOAD {value_of(row, "station")}")
  }

  for carrier in @network.empties_at(from) {
    _ = ask(edit @network, "SEND {@name(from)} {carrier} {@name(to)} routine")
  }
}

// Jams a carrier in the zone that another has furthest to go to, and waits until it's missing.
pub fn Rush.block_a_zone(edit self) {
  stretches = @network.parts.blowers.runs.filter_map((_, run) => run.stretch)
  stretch = stretches.max_by(each => most_legs_before(@network, each.zone)) else return
  expect ask(edit @network, "JAM {@site().stretch_name(stretch)}") == "OK"
  @network.advance(@network.parts.blowers.runs[stretch.zone].due + 5s - @network.parts.blowers.now)
}

fn most_legs_before(network: Network, zone: ZoneId) -> Int {
  carriers = network.parts.plant.carriers
  carriers.filter_map((_, each) => each.legs.find_where(leg => leg.zone == zone)).max()
    else panic("the zone has a carrier")
}

// Tries to turn all the traffic toward one station, by REDIRECT or by making it every stand-in.
pub fn Rush.turn_all_toward(edit self, to: DockId) {
  if @rng.chance(0.5) {
    for journey in @network.parts.journeys.oldest_first() {
      _ = ask(edit @network, "REDIRECT {journey.id} {@name(to)}")
    }
  } else {
    for station in @stations() { _ = ask(edit @network, "CLOSE {@name(station)} {@name(to)}") }
  }
}

// Asks for a reserve at every station, and returns those that agree to keep one.
pub fn Rush.reserve_all(edit self) -> List<DockId> {
  var reserved = List<DockId>()
  for station in @stations() {
    if ask(edit @network, "RESERVE {@name(station)} on") == "OK" { reserved.push(station) }
  }

  reserved
}

// Takes every carrier away, and gives one station a few to share out.
pub fn Rush.leave_carriers_only_at(edit self, station: DockId, count: Int) {
  while not @network.parts.plant.carriers.is_empty() {
    for id in @network.parts.plant.carriers.keys() { _ = ask(edit @network, "REMOVE {id}") }
    @network.advance(1m)
  }

  for _ in 0..count { _ = ask(edit @network, "ADD {@name(station)}") }
}

// Removes each carrier that's in a station's bin or on its rack, and returns how many were empties.
pub fn Rush.clear_out(edit self, station: DockId) -> Int {
  empties = @network.empties_at(station)
  for carrier in empties + @network.parts.plant.carriers_at(:dock(station)) {
    _ = ask(edit @network, "REMOVE {carrier}")
  }

  empties.size
}
