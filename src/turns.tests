// Checks that less urgent traffic doesn't hold up a stat load, and that no load waits for ever, nor
// any station for an empty. These tests say what a sender would see, and know nothing of how the
// dispatcher or the plain model shares out turns.
import ./fixtures { ask, field, hospital, send, state_of }
import ./journeys { Urgency }
import ./layout { DockId, ZoneId }
import ./network { Network }
import ./routes
import ./rush { Rush }

fn arrives_if_left_alone(take network: Network, journey: Int) -> Bool {
  network.advance(1h)
  field(network, journey, "state") == "delivered"
}

fn arrives_in_the_rush(take rush: Rush, journey: Int, to: DockId) -> Bool {
  // Others try to fill its bin, which nobody unloads.
  for _ in 0..3 {
    rush.load(rush.other_station(to, is_near: true), to, :urgent)
  }

  for _ in 0..360 {
    if field(rush.network, journey, "state") == "delivered" { return true }
    rush.keep_busy(left_full: to)
    rush.network.advance(5s)
  }

  false
}

test "a stat load that would arrive if nothing more were sent arrives whatever is" (seed: u64) {
  var rush = Rush(seed)
  rush.warm_up()
  rush.block_a_zone()
  for from in rush.stations() {
    var trial = copy rush
    to = rush.other_station(from, is_near: false)
    stat = trial.load(from, to, :stat)
    if arrives_if_left_alone(trial.network, stat) { expect arrives_in_the_rush(trial, stat, to) }
  }
}

// The zones in which a run has ended.
fn finished_zones(before: Network, after: Network) -> List<ZoneId> {
  before.parts.blowers.runs.filter_map(
    (zone, run) => if after.parts.blowers.runs.get(zone)?.carrier == run.carrier {
      none
    } else {
      zone
    }
  )
}

// Whether the carrier in a zone has just given up the only place in a bay that's left for another.
fn has_made_the_only_room(network: Network, zone: ZoneId, bay: DockId) -> Bool {
  plant = network.parts.plant
  plant.carriers[network.parts.blowers.runs[zone].carrier].legs[0].from == bay
    and plant.carriers.count((_, carrier) => carrier.holds(bay)) == plant.site.docks[bay].places - 1
}

// Follows a stat load until it leaves its station, or for a minute.
fn check_launch(take rush: Rush, from: DockId) {
  to = rush.other_station(from, is_near: false)
  first = routes.between(rush.site(), from, to)[0]
  stat = rush.load(from, to, :stat)
  for step in 0..480 {
    if field(rush.network, stat, "state") != "waiting" { return }
    if step % 40 == 0 { rush.keep_busy() }
    before = copy rush.network
    rush.network.advance(125ms)

    // Runs that end at the same moment are dealt with one by one, and this can't see between them.
    if finished_zones(before, rush.network) != [first.zone] { continue }
    if state_of(rush.network, stat).contains("at=rack:")
        and field(rush.network, stat, "reason").starts_with("zone_busy:") {
      expect has_made_the_only_room(rush.network, first.zone, first.to)
    }
  }
}

test "a stat load with room gets its blower next, unless another needs it to make that room" (
  seed: u64,
) {
  var rush = Rush(seed)
  for from in rush.stations() {
    rush.keep_busy()
    rush.network.advance(125ms * rush.rng.below(160))
    check_launch(rush, from)
  }
}

// Keeps up the traffic until all the journeys that are now under way have arrived, or for an hour.
fn all_arrive(edit rush: Rush, keep_sending: fn(edit Rush)) -> Bool {
  var left = rush.network.parts.journeys.oldest_first().map(journey => Int(journey.id))
  for _ in 0..3_600 {
    keep_sending(edit rush)
    rush.network.advance(1s)
    left.retain(id => field(rush.network, id, "state") != "delivered")
    if left.is_empty() { return true }
  }

  false
}

test "every load arrives, however long urgent and routine traffic goes on" (seed: u64) {
  var rush = Rush(seed)
  rush.keep_busy()
  for from in rush.stations() {
    urgency = Urgency.all[rush.rng.below(3)]
    rush.load(from, rush.other_station(from, is_near: false), urgency)
  }

  rush.urgent_share = 0.5 + rush.rng.float() * 0.5
  expect all_arrive(edit rush, each => each.keep_busy())
}

test "every load arrives, however long its destination keeps calling for empties" (seed: u64) {
  var rush = Rush(seed)
  stations = rush.stations()
  short = stations.min_by(station => rush.site().docks[station].places)
    else panic("a layout has a station")
  to = rush.other_station(short, is_near: false)
  for _ in 0..60 {
    rush.keep_short(short, to)
    rush.network.advance(1s)
  }

  for from in stations {
    if from != short { rush.load(from, short, :routine) }
  }

  expect all_arrive(edit rush, each => each.keep_short(short, to))
}

test "a stat load gets the first place in a bin, however long others have waited for it" (
  seed: u64,
) {
  var rush = Rush(seed)
  stations = rush.stations()
  to = stations[rush.rng.below(stations.size)]
  for _ in 0..8 {
    urgency: Urgency = if rush.rng.chance(0.5) { :urgent } else { :routine }
    rush.load(rush.other_station(to, is_near: false), to, urgency)
  }

  rush.network.advance(10m * 3.pow(rush.rng.below(12)))
  stat = rush.load(rush.other_station(to, is_near: false), to, :stat)
  rush.network.advance(10m)
  expect field(rush.network, stat, "reason") == "no_room:{rush.name(to)}"

  // Taking one carrier out of the bin makes room for just one more.
  first = rush.network.parts.plant.carriers_at(:dock(to))[0]
  expect ask(edit rush.network, "REMOVE {first}") == "OK"
  expect arrives_if_left_alone(rush.network, stat)
}

// Holds up two loads with a jam, so that they'll meet in acute-bay going opposite ways. Then sends
// two stat loads, clears the jam, and returns how they're doing just after that meeting.
fn stats_after_a_jam(held: [Text], wait: Duration, stats: [Text]) -> List<Text> {
  var network = Network(hospital)
  expect ask(edit network, "JAM acute-1/emergency") == "OK"
  for arguments in held { send(edit network, arguments) }
  network.advance(wait)
  ids = stats.map(arguments => send(edit network, "{arguments} stat"))
  expect ask(edit network, "CLEAR acute-1/emergency") == "OK"
  network.advance(15s)
  ids.map(id => state_of(network, id))
}

test "two stat loads do as well after others have waited ten minutes as after one" {
  inbound = "storeroom any icu {each("routine", "urgent")}"
  outbound = "emergency any lab {each("routine", "urgent")}"
  held = each([inbound, outbound], [outbound, inbound])
  trips: List<Text> = ["maternity any emergency", "icu any surgery", "surgery any pharmacy"]
  for first in trips {
    for second in trips {
      stats = [first, second]
      expect stats_after_a_jam(held, 10m, stats) == stats_after_a_jam(held, 1m, stats)
    }
  }
}

test "nothing less urgent can be redirected into the place that a stat load needs" (seed: u64) {
  var rush = Rush(seed)
  rush.warm_up()
  for from in rush.stations() {
    var trial = copy rush
    to = rush.other_station(from, is_near: false)
    stat = trial.load(from, to, :stat)
    if not arrives_if_left_alone(trial.network, stat) { continue }
    trial.turn_all_toward(to)
    expect arrives_if_left_alone(trial.network, stat)
  }
}

test "every load arrives, however long the traffic goes on and the reserves stay on" (seed: u64) {
  var rush = Rush(seed)
  rush.keep_busy()
  _ = rush.reserve_all()
  for to in rush.stations() {
    rush.load(rush.other_station(to, is_near: false), to, :routine)
  }

  expect all_arrive(edit rush, each => each.keep_busy())
}

test "a stat load gets into a reserved bin that nobody unloads, whatever was sent before it" (
  seed: u64,
) {
  var rush = Rush(seed)
  for to in rush.reserve_all() {
    var trial = copy rush
    for _ in 0..rush.rng.between(1, 8) {
      trial.keep_busy(left_full: to)
      trial.load(trial.other_station(to, is_near: false), to, :urgent)
      trial.network.advance(125ms * rush.rng.below(800))
    }

    trial.turn_all_toward(to)
    trial.network.advance(1h)
    stat = trial.load(trial.other_station(to, is_near: false), to, :stat)
    expect arrives_if_left_alone(trial.network, stat)
  }
}

test "every station that wants empties keeps getting them, however fast the others use theirs" (
  seed: u64,
) {
  var rush = Rush(seed)
  lab = rush.rng.choice(rush.stations()) else panic("a layout has a station")
  rush.leave_carriers_only_at(lab, rush.rng.between(2, 4))
  senders = rush.stations().filter(station => station != lab and rush.site().stock_of(station) > 0)
  var loads = Map.of(senders, station => (station, 0))
  for _ in 0..2_000 {
    if loads.all((_, count) => count >= 3) { break }
    _ = ask(edit rush.network, "UNLOAD {rush.name(lab)}")
    for from in senders {
      request = "SEND {rush.name(from)} any {rush.name(lab)} {Urgency.all[rush.rng.below(3)]}"
      if ask(edit rush.network, request).starts_with("OK") { loads[from] += 1 }
    }

    rush.network.advance(10s)
  }

  expect loads.filter((_, count) => count < 3).is_empty()
}

test "each station that runs out gets an empty, however long the store's backlog goes on" (
  seed: u64,
) {
  var rush = Rush(seed)
  store = rush.rng.choice(rush.stations()) else panic("a layout has a station")
  others = rush.stations().filter(station => station != store)
  backlog = rush.rng.between(4, 60)

  // Each station that wants empties is to use up its stock, and then two more.
  var owed = Map.of(
    others.filter(station => rush.site().stock_of(station) > 0),
    station => (station, rush.site().stock_of(station) + 2),
  )
  for _ in 0..3_600 {
    while rush.waiting_at(store) < backlog {
      urgency: Urgency = if rush.rng.chance(rush.urgent_share) { :urgent } else { :routine }
      rush.load(store, rush.other_station(store, is_near: rush.rng.chance(0.5)), urgency)
    }

    while rush.network.empties_at(store).size < 2 {
      _ = ask(edit rush.network, "ADD {rush.name(store)}")
    }

    for station in others {
      used = rush.clear_out(station)
      if edit owed.get(station) is some(count) { count -= used }
    }

    owed.retain((_, count) => count > 0)
    if owed.is_empty() { break }
    rush.network.advance(2s)
  }

  expect owed.is_empty()
}
