// Plays random shifts against the network, and watches for anything that breaks a rule in NOTES.md.
import random
import ./fixtures { ask, field, hospital, random_layout, ring, rows, state_of, value_of }
import ./journeys { Urgency }
import ./model { Model }
import ./plant { Diverter, Position }

// Everything in the simulation takes a multiple of this, so no move goes unseen.
const step = 125ms

// What the requests and replies alone say about the network.
type Shift {
  network: Network,
  rng: random.Rng,
  carriers: Set<CarrierId>,
  destinations: Map<Int, Text> = Map(),  // By journey, for those that should still arrive.
  fragile: Map<CarrierId, Int> = Map(),  // The journey on which each last had a fragile load.
  jams: Set<Text> = Set(),
  closed: Map<Text, List<Int>> = Map(),  // The journeys that each closed station's CLOSE listed.
  reserved: Set<Text> = Set(),
}

fn Shift.new(site: Layout, seed: u64) -> Shift {
  network = Network(site)
  Shift { carriers: Set.of(network.parts.plant.carriers.keys()), network, rng: random.new(seed) }
}

fn number(reply: Str, key: Str) -> Int { value_of(reply, key).to_int() else panic("not a number") }

fn Shift.any_station(edit self) -> Text {
  stations = @network.parts.plant.site.stations()
  @network.parts.plant.site.docks[stations[@rng.below(stations.size)]].name
}

fn Shift.act(edit self) {
  before = copy @network
  match @rng.below(53) {
    0..=15 => @send_something()
    16..=21 => _ = ask(edit @network, "UNLOAD {@any_station()}")
    22 | 23 =>
      @carriers.add(CarrierId(number(ask(edit @network, "ADD {@any_station()}"), "carrier")))
    24 | 25 => @remove_something()
    26 | 27 => {
      journey = @destinations.keys().last() else return
      if ask(edit @network, "CANCEL {journey}") == "OK" { _ = @destinations.swap_remove(journey) }
    }
    28 => {
      stretches = rows(edit @network, "STRETCHES")
      stretch = value_of(stretches[@rng.below(stretches.size)], "stretch")
      expect ask(edit @network, "JAM {stretch}") == "OK"
      @jams.add(stretch)
    }
    29 => @clear_jams()
    30..=34 => @redirect_something()
    35 | 36 => @close_something()
    37..=39 => @open(@rng.choice(@closed.keys()) else @any_station())
    40..=42 => @reserve_something()
    else => return @watch(@rng.below(160))
  }

  @check_reserves(before)
}

fn Shift.send_something(edit self) {
  (from, to, is_fragile) = (@any_station(), @any_station(), @rng.below(3) == 0)
  urgency = ["stat", "urgent", "routine"][@rng.below(3)]
  suffix = if is_fragile { "fragile" } else { "" }
  reply = ask(edit @network, "SEND {from} any {to} {urgency} {suffix}")
  is_forwarded = @closed.has(to)
  if reply == "ERR no_empties" or (from == to and not is_forwarded) { return }
  if is_forwarded and reply is "ERR station_closed" | "ERR same_station" { return }

  journey = number(reply, "journey")
  @destinations[journey] = if is_forwarded { value_of(reply, "to") } else { to }
  if is_fragile { @fragile[CarrierId(number(reply, "carrier"))] = journey }
}

fn Shift.redirect_something(edit self) {
  row = @rng.choice(rows(edit @network, "JOURNEYS")) else return
  journey = number(row, "journey")
  reply = ask(edit @network, "REDIRECT {journey} {@any_station()}")
  if reply.starts_with("OK") and @destinations.has(journey) {
    @destinations[journey] = value_of(reply, "to")
  }

  check_bookings(@network)
}

fn Shift.close_something(edit self) {
  (station, stand_in) = (@any_station(), if @rng.chance(0.7) { @any_station() } else { "" })
  if stand_in == station or @closed.has(stand_in) { return }

  // The loads that are waiting for a station that this one stands in for are tried too.
  reasons = rows(edit @network, "STATIONS")
    .filter(row => row.ends_with(" forward={station}"))
    .map(row => "reason=closed:{value_of(row, "station")}")
  bound = rows(edit @network, "JOURNEYS")
    .filter(row => value_of(row, "to") == station or row.words().any(word => reasons.has(word)))
  @closed[station] =
    rows(edit @network, "CLOSE {station} {stand_in}").map(row => number(row, "journey"))
  for row in bound {
    journey = number(row, "journey")
    stays =
      stand_in == "" or @closed[station].has(journey) or value_of(row, "at") == "rack:{stand_in}"
    if not stays and @destinations.has(journey) { @destinations[journey] = stand_in }
  }

  check_bookings(@network)
}

fn Shift.open(edit self, station: Str) {
  expect ask(edit @network, "OPEN {station}") == "OK"
  _ = @closed.swap_remove(station)
}

fn Shift.reserve_something(edit self) {
  (station, is_on) = (@any_station(), @rng.chance(0.7))
  reply = ask(edit @network, "RESERVE {station} {if is_on { "on" } else { "off" }}")
  if reply == "ERR bin_too_small" { return }
  expect reply == "OK"
  if is_on { @reserved.add(station) } else { @reserved.swap_remove(station) }
}

// If anything less than stat has just booked a place in a reserved bin, then a place is left there,
// or has just gone to a stat load.
fn Shift.check_reserves(self, before: Network) {
  plant = @network.parts.plant
  for id: DockId, dock in plant.site.docks {
    if not @reserved.has(dock.name) { continue }
    booked = @network.parts.journeys.active.values().filter(journey => {
      carrier = journey.order.carrier
      had_a_place = before.parts.plant.carriers.get(carrier) is some(was) and was.holds(id)
      plant.carriers[carrier].holds(id) and not had_a_place
    })

    stats = booked.count(journey => journey.order.urgency is :stat)
    taken = plant.carriers.count((_, carrier) => carrier.holds(id))
    expect stats == booked.size or taken - stats < dock.places
  }
}

// Each carrier that has left has booked a place in its destination's bin, and there's one for it.
fn check_bookings(network: Network) {
  plant = network.parts.plant
  for id, journey in network.parts.journeys.active {
    expect plant.carriers[id].place is :rack(_) or plant.carriers[id].holds(journey.order.to)
  }

  for id: DockId, dock in plant.site.docks {
    expect plant.carriers.count((_, carrier) => carrier.holds(id)) <= dock.places
  }
}

fn Shift.remove_something(edit self) {
  id = @rng.choice(@carriers.keys()) else return
  missing = rows(edit @network, "MISSING").filter(row => number(row, "carrier") == Int(id))
  journeys = rows(edit @network, "JOURNEYS").filter(row => number(row, "carrier") == Int(id))
  if ask(edit @network, "REMOVE {id}") == "ERR carrier_moving" { return }

  @carriers.swap_remove(id)
  for row in missing { expect @jams.swap_remove(value_of(row, "stretch")) }
  for row in journeys { _ = @destinations.swap_remove(number(row, "journey")) }
}

fn Shift.clear_jams(edit self) {
  for stretch in replace(edit @jams, Set()) { expect ask(edit @network, "CLEAR {stretch}") == "OK" }
}

fn Shift.watch(edit self, steps: Int) {
  var just_moved = Set<CarrierId>()
  for _ in 0..steps {
    before = copy @network
    @network.advance(step)
    for _, journey in before.parts.journeys.active { @check_if_landed(journey) }
    check_diverters(before.parts.plant, @network.parts.plant)
    moved = before.parts.plant.carriers.keys().filter(
      id => before.parts.plant.carriers[id].place != @network.parts.plant.carriers[id].place
    )
    for id in moved { @check_move(id, just_moved.has(id)) }
    if not moved.is_empty() {
      check_places(@network.parts.plant)
      @check_reserves(before)
    }

    just_moved = Set.of(moved.filter(id => @network.parts.plant.carriers[id].place is :tube(_)))
  }
}

// Empties land too, though they don't stay in the bin.
fn Shift.check_if_landed(self, journey: Journey) {
  if @network.parts.journeys.active.get(journey.order.carrier)?.id == journey.id { return }
  listed = @closed.get(@network.parts.plant.site.docks[journey.order.to].name) else return
  expect listed.has(Int(journey.id))
}

fn Shift.check_move(self, id: CarrierId, was_quick: Bool) {
  // Only full speed gets a carrier through a diverter in one step.
  if was_quick and @fragile.get(id) is some(journey) {
    expect @network.parts.journeys.active[id].id != JourneyId(journey)
  }

  :dock(dock) = @network.parts.plant.carriers[id].place else return
  if @network.parts.plant.site.docks[dock].kind is :bay(_, _) { return }
  journey = @destinations.keys().filter(each => field(@network, each, "carrier") == "{id}").max()
  expect @destinations[journey else panic("nobody sent it")]
    == @network.parts.plant.site.docks[dock].name
}

fn check_diverters(before: Plant, after: Plant) {
  for _, carrier in before.carriers {
    :tube(Position { zone, part: :diverter(node), .. }) = carrier.place else continue
    expect after.settings[Diverter { zone, node }] == before.settings[Diverter { zone, node }]
  }
}

fn check_places(plant: Plant) {
  zones =
    plant.carriers.filter_map((_, each) => if each.place is :tube(at) { at.zone } else { none })
  expect Set.of(zones).size == zones.size
  for id: DockId, dock in plant.site.docks {
    expect plant.carriers_at(:dock(id)).size <= dock.places
  }
}

fn Shift.check_carriers(edit self) {
  expect Set.of(@network.parts.plant.carriers.keys()) == @carriers
  for row in rows(edit @network, "MISSING") {
    stretch = value_of(row, "stretch")
    expect @jams.has(stretch)
    expect rows(edit @network, "CARRIERS")
      .has("carrier={value_of(row, "carrier")} at=stretch:{stretch}")
  }
}

// With no jams or closures, only a full bin may keep a carrier waiting, so unloading them ends
// every journey. The reserves stay as they are.
fn Shift.wind_down(edit self) {
  @clear_jams()
  for station in @closed.keys() { @open(station) }
  loop {
    @network.advance(10h)
    expect rows(edit @network, "ZONES").all(row => row.ends_with("state=idle"))
    full = rows(edit @network, "FULL").map(row => value_of(row, "station"))
    for row in rows(edit @network, "JOURNEYS") {
      to = value_of(row, "to")
      expect full.has(to) and value_of(row, "reason") == "no_room:{to}"
    }

    if full.is_empty() { return }
    for station in full { _ = ask(edit @network, "UNLOAD {station}") }
  }
}

test "a random shift breaks no rule, and ends with everything delivered" (
  seed: u64,
  on_ring: Bool,
) {
  play_shift(if on_ring { ring() } else { hospital }, seed)
}

test "a shift in a random layout breaks no rule, and ends with everything delivered" (
  layout_seed: u64,
  seed: u64,
) {
  play_shift(random_layout(layout_seed), seed)
}

fn play_shift(site: Layout, seed: u64) {
  var shift = Shift(site, seed)
  for _ in 0..100 {
    shift.act()
    shift.check_carriers()
  }

  shift.wind_down()
  shift.check_carriers()
  for journey, to in shift.destinations {
    expect field(shift.network, journey, "state") == "delivered"
    expect field(shift.network, journey, "to") == to
  }

  // No station is left short while another has more than it wants.
  spare =
    rows(edit shift.network, "STATIONS").map(row => number(row, "empties") - number(row, "wanted"))
  expect spare.all(count => count >= 0) or spare.all(count => count <= 0)
}

test "the outcome doesn't depend on how often the clock ticks" (seed: u64) {
  var shift = Shift(hospital, seed)
  for _ in 0..30 { shift.act() }

  var at_once = copy shift.network
  at_once.advance(777ms * 100)
  for _ in 0..100 { shift.network.advance(777ms) }
  for poll in ["JOURNEYS", "CARRIERS", "DIVERTERS", "MISSING"] {
    expect ask(edit at_once, poll) == ask(edit shift.network, poll)
  }
}

// Makes a random request of the model, and returns it with the model's reply.
fn ask_model(edit plain: Model, site: Layout, edit rng: random.Rng) -> (Text, Text) {
  (stations, stretches) = (site.stations(), site.stretches())
  (from, to) = (stations[rng.below(stations.size)], stations[rng.below(stations.size)])
  name = site.docks[from].name

  // Most stretches have nothing in them, so favor the carriers in tubes, and their stretches.
  in_tubes = plain.places.keys().filter(id => plain.places[id].starts_with("stretch:"))
  favored = if rng.chance(0.6) { rng.choice(in_tubes) } else { none }
  carrier = favored else CarrierId(rng.between(0, plain.last_carrier))
  stretch: Text = match favored {
    some(id) => plain.places[id].trim_prefix("stretch:")
    none => site.stretch_name(stretches[rng.below(stretches.size)])
  }

  journey = max(plain.last_journey + 1 - rng.below(8), 0)
  under_way = if rng.chance(0.7) { rng.choice(plain.launched()) } else { none }
  redirected = under_way else journey
  opened = rng.choice(plain.closed.keys()) else from
  urgency = Urgency.all[rng.below(3)]
  send = "SEND {name} any {site.docks[to].name} {urgency}"
  match rng.below(36) {
    0..=6 => (send, plain.send(from, to, urgency, :supplies))
    7..=9 => ("{send} fragile", plain.send(from, to, urgency, :fragile))
    10..=14 => ("UNLOAD {name}", plain.unload(from))
    15 | 16 => ("CANCEL {journey}", plain.cancel(journey))
    17 => ("ADD {name}", plain.add(from))
    18 => ("REMOVE {carrier}", plain.remove(carrier))
    19 => ("JAM {stretch}", plain.jam(stretch))
    20..=23 => ("REDIRECT {redirected} {name}", plain.redirect(redirected, from))
    24 => ("CLOSE {name}", plain.close(from, none))
    25 => ("CLOSE {name} {site.docks[to].name}", plain.close(from, to))
    26..=28 => ("OPEN {site.docks[opened].name}", plain.open(opened))
    29 | 30 => ("RESERVE {name} on", plain.reserve(from, "on"))
    31 => ("RESERVE {name} off", plain.reserve(from, "off"))
    else => ("CLEAR {stretch}", plain.clear(stretch))
  }
}

fn compare_polls(edit network: Network, plain: Model) {
  expect rows(edit network, "JOURNEYS") == plain.journey_rows()
  expect rows(edit network, "ZONES") == plain.zone_rows()
  expect rows(edit network, "MISSING") == plain.missing_rows()
  expect rows(edit network, "BAYS") == plain.bay_rows()
  expect rows(edit network, "STATIONS") == plain.station_rows()
  expect rows(edit network, "FULL") == plain.full_rows()
  expect rows(edit network, "CARRIERS")
    == plain.places.keys().sorted().map(id => "carrier={id} at={plain.places[id]}")
}

fn compare_with_model(site: Layout, seed: u64, scale: Int = 1) {
  var network = Network(site), plain = Model(site), rng = random.new(seed)
  longest_wait = rng.between(8, 160) * scale
  for _ in 0..120 {
    (request, reply) = ask_model(edit plain, site, edit rng)
    expect ask(edit network, request) == reply
    if rng.chance(0.5) {
      time = step * rng.below(longest_wait)
      network.advance(time)
      plain.advance(time)
    }

    compare_polls(edit network, plain)
  }

  for journey, ending in plain.endings { expect state_of(network, journey) == ending }
}

test "launches, times and reasons agree with a plain model" (seed: u64, on_ring: Bool) {
  compare_with_model(if on_ring { ring() } else { hospital }, seed)
}

// A shift's own CLOSEs seldom find much under way, so this piles up traffic and tries every one.
test "the plain model agrees on what a busy station's CLOSE forwards" (seed: u64, on_ring: Bool) {
  var rng = random.new(seed)
  site = if on_ring { ring(rng.between(3, 7), rng.between(1, 3)) } else { random_layout(seed) }
  var network = Network(site), plain = Model(site)
  for _ in 0..60 {
    (request, reply) = ask_model(edit plain, site, edit rng)
    expect ask(edit network, request) == reply
    time = step * rng.below(12)
    network.advance(time)
    plain.advance(time)
  }

  for station in site.stations() {
    for stand_in in site.stations() {
      var closing = copy network, expected = copy plain
      request = "CLOSE {site.docks[station].name} {site.docks[stand_in].name}"
      expect ask(edit closing, request) == expected.close(station, stand_in)
      expect rows(edit closing, "JOURNEYS") == expected.journey_rows()
    }
  }
}

test "the plain model agrees in a random layout too" (layout_seed: u64, seed: u64) {
  compare_with_model(random_layout(layout_seed), seed)
}

// Here loads often wait 300 s, and stations are out of empties for longer.
test "the plain model agrees where each leg takes minutes" (layout_seed: u64, seed: u64) {
  compare_with_model(random_layout(layout_seed, scale: 100), seed, scale: 20)
}
