// Checks that less urgent traffic doesn't hold up a stat load, and that no load waits for ever.
// These tests say what a sender would see, and know nothing of how the dispatcher or the plain
// model shares out turns.
import random
import ./fixtures { ask, field, hospital, random_layout, ring, rows, send, state_of, value_of }
import ./journeys { Urgency }
import ./layout { DockId, ZoneId }
import ./network { Network }
import ./routes

// A network whose stations never stop sending. Urgent loads stay in their zone if they can, and
// routine ones go anywhere.
type Rush { network: Network, rng: random.Rng, urgent_share: F64 }

fn Rush.new(seed: u64) -> Rush {
  var rng = random.new(seed)
  site = match rng.below(3) {
    0 => ring(rng.between(5, 9))
    1 => ring(rng.between(3, 6), bay_places: rng.between(2, 3))
    else => random_layout(seed)
  }

  Rush { network: Network(site), urgent_share: rng.float() * 0.7, rng }
}

fn Rush.name(self, station: DockId) -> Text { @network.parts.plant.site.docks[station].name }

fn Rush.other_station(edit self, from: DockId, is_near: Bool) -> DockId {
  site = @network.parts.plant.site.value
  others = site.stations().filter(to => to != from)
  near = others.filter(to => site.zone_of(to) == site.zone_of(from))
  @rng.choice(if is_near and not near.is_empty() { near } else { others })
    else panic("a layout has two stations")
}

fn Rush.load(edit self, from: DockId, to: DockId, urgency: Urgency) -> ignorable Int {
  _ = ask(edit @network, "ADD {@name(from)}")

  // That one may have left at once, for a station that's short.
  if @network.empties_at(from).is_empty() { _ = ask(edit @network, "ADD {@name(from)}") }
  send(edit @network, "{@name(from)} any {@name(to)} {urgency}")
}

// Unloads each bin but one, and has each station load a carrier unless it has two waiting.
fn Rush.keep_busy(edit self, left_full: DockId? = none) {
  for station in @network.parts.plant.site.stations() {
    if station != left_full and not @network.parts.plant.carriers_at(:dock(station)).is_empty() {
      for row in rows(edit @network, "UNLOAD {@name(station)}") {
        _ = ask(edit @network, "REMOVE {value_of(row, "carrier")}")
      }
    }

    if @waiting_at(station) >= 2 { continue }
    is_near = @rng.chance(@urgent_share)
    @load(station, @other_station(station, is_near), if is_near { :urgent } else { :routine })
  }
}

fn Rush.waiting_at(self, station: DockId) -> Int {
  @network.parts.plant.carriers_at(:rack(station))
    .count(id => @network.parts.journeys.active.has(id))
}

// Unloads the full bins, and keeps a station short by sending off each empty that it gets.
fn Rush.keep_short(edit self, from: DockId, to: DockId) {
  for row in rows(edit @network, "FULL") {
    _ = ask(edit @network, "UNLOAD {value_of(row, "station")}")
  }

  for carrier in @network.empties_at(from) {
    _ = ask(edit @network, "SEND {@name(from)} {carrier} {@name(to)} routine")
  }
}

// Jams a carrier in the zone that another has furthest to go to, and waits until it's missing.
fn Rush.block_a_zone(edit self) {
  stretches = @network.parts.blowers.runs.filter_map((_, run) => run.stretch)
  stretch = stretches.max_by(each => most_legs_before(@network, each.zone)) else return
  expect ask(edit @network, "JAM {@network.parts.plant.site.stretch_name(stretch)}") == "OK"
  @network.advance(@network.parts.blowers.runs[stretch.zone].due + 5s - @network.parts.blowers.now)
}

fn most_legs_before(network: Network, zone: ZoneId) -> Int {
  carriers = network.parts.plant.carriers
  carriers.filter_map((_, each) => each.legs.find_where(leg => leg.zone == zone)).max()
    else panic("the zone has a carrier")
}

fn arrives_if_left_alone(take network: Network, journey: Int) -> Bool {
  network.advance(1h)
  field(network, journey, "state") == "delivered"
}

fn arrives_in_the_rush(take rush: Rush, journey: Int, to: DockId) -> Bool {
  // Others try to fill its bin, which nobody unloads.
  for _ in 0..3 {
    rush.load(rush.other_station(to, is_near: true), to, :urgent)
  }

  for _ in 0..360 {
    if field(rush.network, journey, "state") == "delivered" { return true }
    rush.keep_busy(left_full: to)
    rush.network.advance(5s)
  }

  false
}

test "a stat load that would arrive if nothing more were sent arrives whatever is" (seed: u64) {
  var rush = Rush(seed)
  for _ in 0..rush.rng.between(1, 3) {
    rush.keep_busy()
    rush.network.advance(125ms * rush.rng.between(16, 48))
  }

  rush.block_a_zone()
  for from in rush.network.parts.plant.site.stations() {
    var trial = copy rush
    to = rush.other_station(from, is_near: false)
    stat = trial.load(from, to, :stat)
    if arrives_if_left_alone(trial.network, stat) { expect arrives_in_the_rush(trial, stat, to) }
  }
}

// The zones in which a run has ended.
fn finished_zones(before: Network, after: Network) -> List<ZoneId> {
  before.parts.blowers.runs.filter_map(
    (zone, run) => if after.parts.blowers.runs.get(zone)?.carrier == run.carrier {
      none
    } else {
      zone
    }
  )
}

// Whether the carrier in a zone has just given up the only place in a bay that's left for another.
fn has_made_the_only_room(network: Network, zone: ZoneId, bay: DockId) -> Bool {
  plant = network.parts.plant
  plant.carriers[network.parts.blowers.runs[zone].carrier].legs[0].from == bay
    and plant.carriers.count((_, carrier) => carrier.holds(bay)) == plant.site.docks[bay].places - 1
}

// Follows a stat load until it leaves its station, or for a minute.
fn check_launch(take rush: Rush, from: DockId) {
  to = rush.other_station(from, is_near: false)
  first = routes.between(rush.network.parts.plant.site.value, from, to)[0]
  stat = rush.load(from, to, :stat)
  for step in 0..480 {
    if field(rush.network, stat, "state") != "waiting" { return }
    if step % 40 == 0 { rush.keep_busy() }
    before = copy rush.network
    rush.network.advance(125ms)

    // Runs that end at the same moment are dealt with one by one, and this can't see between them.
    if finished_zones(before, rush.network) != [first.zone] { continue }
    if state_of(rush.network, stat).contains("at=rack:")
        and field(rush.network, stat, "reason").starts_with("zone_busy:") {
      expect has_made_the_only_room(rush.network, first.zone, first.to)
    }
  }
}

test "a stat load with room gets its blower next, unless another needs it to make that room" (
  seed: u64,
) {
  var rush = Rush(seed)
  for from in rush.network.parts.plant.site.stations() {
    rush.keep_busy()
    rush.network.advance(125ms * rush.rng.below(160))
    check_launch(rush, from)
  }
}

// Keeps up the traffic until all the journeys that are now under way have arrived, or for an hour.
fn all_arrive(edit rush: Rush, keep_sending: fn(edit Rush)) -> Bool {
  var left = rush.network.parts.journeys.oldest_first().map(journey => Int(journey.id))
  for _ in 0..3_600 {
    keep_sending(edit rush)
    rush.network.advance(1s)
    left.retain(id => field(rush.network, id, "state") != "delivered")
    if left.is_empty() { return true }
  }

  false
}

test "every load arrives, however long urgent and routine traffic goes on" (seed: u64) {
  var rush = Rush(seed)
  rush.keep_busy()
  for from in rush.network.parts.plant.site.stations() {
    urgency = Urgency.all[rush.rng.below(3)]
    rush.load(from, rush.other_station(from, is_near: false), urgency)
  }

  rush.urgent_share = 0.5 + rush.rng.float() * 0.5
  expect all_arrive(edit rush, each => each.keep_busy())
}

test "every load arrives, however long its destination keeps calling for empties" (seed: u64) {
  var rush = Rush(seed)
  stations = rush.network.parts.plant.site.stations()
  short = stations.min_by(station => rush.network.parts.plant.site.docks[station].places)
    else panic("a layout has a station")
  to = rush.other_station(short, is_near: false)
  for _ in 0..60 {
    rush.keep_short(short, to)
    rush.network.advance(1s)
  }

  for from in stations {
    if from != short { rush.load(from, short, :routine) }
  }

  expect all_arrive(edit rush, each => each.keep_short(short, to))
}

test "a stat load gets the first place in a bin, however long others have waited for it" (
  seed: u64,
) {
  var rush = Rush(seed)
  stations = rush.network.parts.plant.site.stations()
  to = stations[rush.rng.below(stations.size)]
  for _ in 0..8 {
    urgency: Urgency = if rush.rng.chance(0.5) { :urgent } else { :routine }
    rush.load(rush.other_station(to, is_near: false), to, urgency)
  }

  rush.network.advance(10m * 3.pow(rush.rng.below(12)))
  stat = rush.load(rush.other_station(to, is_near: false), to, :stat)
  rush.network.advance(10m)
  expect field(rush.network, stat, "reason") == "no_room:{rush.name(to)}"

  // Taking one carrier out of the bin makes room for just one more.
  first = rush.network.parts.plant.carriers_at(:dock(to))[0]
  expect ask(edit rush.network, "REMOVE {first}") == "OK"
  expect arrives_if_left_alone(rush.network, stat)
}

// Holds up two loads with a jam, so that they'll meet in acute-bay going opposite ways. Then sends
// two stat loads, clears the jam, and returns how they're doing just after that meeting.
fn stats_after_a_jam(held: [Text], wait: Duration, stats: [Text]) -> List<Text> {
  var network = Network(hospital)
  expect ask(edit network, "JAM acute-1/emergency") == "OK"
  for arguments in held { send(edit network, arguments) }
  network.advance(wait)
  ids = stats.map(arguments => send(edit network, "{arguments} stat"))
  expect ask(edit network, "CLEAR acute-1/emergency") == "OK"
  network.advance(15s)
  ids.map(id => state_of(network, id))
}

test "two stat loads do as well after others have waited ten minutes as after one" {
  inbound = "storeroom any icu {each("routine", "urgent")}"
  outbound = "emergency any lab {each("routine", "urgent")}"
  held = each([inbound, outbound], [outbound, inbound])
  trips: List<Text> = ["maternity any emergency", "icu any surgery", "surgery any pharmacy"]
  for first in trips {
    for second in trips {
      stats = [first, second]
      expect stats_after_a_jam(held, 10m, stats) == stats_after_a_jam(held, 1m, stats)
    }
  }
}

// Tries to turn all the traffic toward one station, by REDIRECT or by making it every stand-in.
fn Rush.turn_all_toward(edit self, to: DockId) {
  if @rng.chance(0.5) {
    for journey in @network.parts.journeys.oldest_first() {
      _ = ask(edit @network, "REDIRECT {journey.id} {@name(to)}")
    }
  } else {
    for station in @network.parts.plant.site.stations() {
      _ = ask(edit @network, "CLOSE {@name(station)} {@name(to)}")
    }
  }
}

test "nothing less urgent can be redirected into the place that a stat load needs" (seed: u64) {
  var rush = Rush(seed)
  for _ in 0..rush.rng.between(1, 3) {
    rush.keep_busy()
    rush.network.advance(125ms * rush.rng.between(16, 48))
  }

  for from in rush.network.parts.plant.site.stations() {
    var trial = copy rush
    to = rush.other_station(from, is_near: false)
    stat = trial.load(from, to, :stat)
    if not arrives_if_left_alone(trial.network, stat) { continue }
    trial.turn_all_toward(to)
    expect arrives_if_left_alone(trial.network, stat)
  }
}

// Asks for a reserve at every station, and returns those that agree to keep one.
fn Rush.reserve_all(edit self) -> List<DockId> {
  var reserved = List<DockId>()
  for station in @network.parts.plant.site.stations() {
    if ask(edit @network, "RESERVE {@name(station)} on") == "OK" { reserved.push(station) }
  }

  reserved
}

test "every load arrives, however long the traffic goes on and the reserves stay on" (seed: u64) {
  var rush = Rush(seed)
  rush.keep_busy()
  _ = rush.reserve_all()
  for to in rush.network.parts.plant.site.stations() {
    rush.load(rush.other_station(to, is_near: false), to, :routine)
  }

  expect all_arrive(edit rush, each => each.keep_busy())
}

test "a stat load gets into a reserved bin that nobody unloads, whatever was sent before it" (
  seed: u64,
) {
  var rush = Rush(seed)
  for to in rush.reserve_all() {
    var trial = copy rush
    for _ in 0..rush.rng.between(1, 8) {
      trial.keep_busy(left_full: to)
      trial.load(trial.other_station(to, is_near: false), to, :urgent)
      trial.network.advance(125ms * rush.rng.below(800))
    }

    trial.turn_all_toward(to)
    trial.network.advance(1h)
    stat = trial.load(trial.other_station(to, is_near: false), to, :stat)
    expect arrives_if_left_alone(trial.network, stat)
  }
}

// Takes every carrier away, and gives one station a few to share out.
fn Rush.leave_carriers_only_at(edit self, station: DockId, count: Int) {
  while not @network.parts.plant.carriers.is_empty() {
    for id in @network.parts.plant.carriers.keys() { _ = ask(edit @network, "REMOVE {id}") }
    @network.advance(1m)
  }

  for _ in 0..count { _ = ask(edit @network, "ADD {@name(station)}") }
}

test "every station that wants empties keeps getting them, however fast the others use theirs" (
  seed: u64,
) {
  var rush = Rush(seed)
  site = rush.network.parts.plant.site.value
  lab = rush.rng.choice(site.stations()) else panic("a layout has a station")
  rush.leave_carriers_only_at(lab, rush.rng.between(2, 4))
  senders = site.stations().filter(station => station != lab and site.stock_of(station) > 0)
  var loads = Map.of(senders, station => (station, 0))
  for _ in 0..2_000 {
    if loads.all((_, count) => count >= 3) { break }
    _ = ask(edit rush.network, "UNLOAD {rush.name(lab)}")
    for from in senders {
      request = "SEND {rush.name(from)} any {rush.name(lab)} {Urgency.all[rush.rng.below(3)]}"
      if ask(edit rush.network, request).starts_with("OK") { loads[from] += 1 }
    }

    rush.network.advance(10s)
  }

  expect loads.filter((_, count) => count < 3).is_empty()
}

// Removes each carrier that's in a station's bin or on its rack, and returns how many were empties.
fn Rush.clear_out(edit self, station: DockId) -> Int {
  empties = @network.empties_at(station)
  for carrier in empties + @network.parts.plant.carriers_at(:dock(station)) {
    _ = ask(edit @network, "REMOVE {carrier}")
  }

  empties.size
}

test "each station that runs out gets an empty, however long the store's backlog goes on" (
  seed: u64,
) {
  var rush = Rush(seed)
  site = rush.network.parts.plant.site.value
  store = rush.rng.choice(site.stations()) else panic("a layout has a station")
  others = site.stations().filter(station => station != store)
  backlog = rush.rng.between(4, 60)

  // Each station that wants empties is to use up its stock, and then two more.
  var owed = Map.of(
    others.filter(station => site.stock_of(station) > 0),
    station => (station, site.stock_of(station) + 2),
  )
  for _ in 0..3_600 {
    while rush.waiting_at(store) < backlog {
      urgency: Urgency = if rush.rng.chance(rush.urgent_share) { :urgent } else { :routine }
      rush.load(store, rush.other_station(store, is_near: rush.rng.chance(0.5)), urgency)
    }

    while rush.network.empties_at(store).size < 2 {
      _ = ask(edit rush.network, "ADD {rush.name(store)}")
    }

    for station in others {
      used = rush.clear_out(station)
      if edit owed.get(station) is some(count) { count -= used }
    }

    owed.retain((_, count) => count > 0)
    if owed.is_empty() { break }
    rush.network.advance(2s)
  }

  expect owed.is_empty()
}

test "behind a jam, FULL lists each bin whose unloading a load is waiting for, and no empty one" (
  seed: u64,
) {
  var rush = Rush(seed)
  if rush.rng.chance(0.5) { _ = rush.reserve_all() }
  for _ in 0..rush.rng.between(1, 3) {
    rush.keep_busy()
    rush.network.advance(125ms * rush.rng.between(16, 48))
  }

  rush.block_a_zone()
  for to in rush.network.parts.plant.site.stations() {
    for _ in 0..3 {
      rush.load(rush.other_station(to, is_near: true), to, :urgent)
    }
  }

  rush.network.advance(1h)
  full = rows(edit rush.network, "FULL")
  for row in rows(edit rush.network, "STATIONS") {
    reason = "reason=no_room:{value_of(row, "station")}"
    if value_of(row, "holding") == "0" {
      expect not full.has(row)
    } else if rows(edit rush.network, "JOURNEYS").any(journey => journey.ends_with(reason)) {
      expect full.has(row)
    }
  }
}

test "however many empties are on their way, CLOSE forwards a lone load that REDIRECT would" (
  seed: u64,
) {
  var rush = Rush(seed)
  stations = rush.network.parts.plant.site.stations()
  for ward in stations {
    var trial = copy rush
    store = rush.other_station(ward, is_near: false)
    for _ in 0..4 { _ = ask(edit trial.network, "ADD {trial.name(store)}") }
    _ = trial.clear_out(ward)
    trial.network.advance(125ms * rush.rng.below(80))
    load = trial.load(rush.other_station(ward, is_near: false), ward, :routine)
    trial.network.advance(125ms * rush.rng.below(40))
    for stand_in in stations.filter(station => station != ward) {
      var redirected = copy trial.network, closed = copy trial.network
      if ask(edit redirected, "REDIRECT {load} {trial.name(stand_in)}").starts_with("OK") {
        _ = rows(edit closed, "CLOSE {trial.name(ward)} {trial.name(stand_in)}")
        expect field(closed, load, "to") == trial.name(stand_in)
      }
    }
  }
}
