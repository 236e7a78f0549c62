// Plays random shifts against the network, and watches for anything that breaks a rule in NOTES.md.
import random
import ./fixtures { ask, field, hospital, random_layout, ring, rows, value_of }
import ./plant { Diverter, Position }

// Everything in the simulation takes a multiple of this, so no move goes unseen.
const step = 125ms

// What the requests and replies alone say about the network.
type Shift {
  network: Network,
  rng: random.Rng,
  carriers: Set<CarrierId>,
  destinations: Map<Int, Text> = Map(),  // By journey, for those that should still arrive.
  fragile: Map<CarrierId, Int> = Map(),  // The journey on which each last had a fragile load.
  jams: Set<Text> = Set(),
}

fn Shift.new(site: Layout, seed: u64) -> Shift {
  network = Network(site)
  Shift { carriers: Set.of(network.plant.carriers.keys()), network, rng: random.new(seed) }
}

fn number(reply: Str, key: Str) -> Int { value_of(reply, key).to_int() else panic("not a number") }

fn Shift.any_station(edit self) -> Text {
  stations = @network.plant.site.stations()
  @network.plant.site.docks[stations[@rng.below(stations.size)]].name
}

fn Shift.act(edit self) {
  match @rng.below(40) {
    0..=15 => @send_something()
    16..=21 => _ = ask(edit @network, "UNLOAD {@any_station()}")
    22 | 23 =>
      @carriers.add(CarrierId(number(ask(edit @network, "ADD {@any_station()}"), "carrier")))
    24 | 25 => @remove_something()
    26 | 27 => {
      journey = @destinations.keys().last() else return
      if ask(edit @network, "CANCEL {journey}") == "OK" { _ = @destinations.swap_remove(journey) }
    }
    28 => {
      stretches = rows(edit @network, "STRETCHES")
      stretch = value_of(stretches[@rng.below(stretches.size)], "stretch")
      expect ask(edit @network, "JAM {stretch}") == "OK"
      @jams.add(stretch)
    }
    29 => @clear_jams()
    else => @watch(@rng.below(160))
  }
}

fn Shift.send_something(edit self) {
  (from, to, is_fragile) = (@any_station(), @any_station(), @rng.below(3) == 0)
  urgency = ["stat", "urgent", "routine"][@rng.below(3)]
  suffix = if is_fragile { "fragile" } else { "" }
  reply = ask(edit @network, "SEND {from} any {to} {urgency} {suffix}")
  if reply == "ERR no_empties" or from == to { return }

  journey = number(reply, "journey")
  @destinations[journey] = to
  if is_fragile { @fragile[CarrierId(number(reply, "carrier"))] = journey }
}

fn Shift.remove_something(edit self) {
  id = @rng.choice(@carriers.keys()) else return
  missing = rows(edit @network, "MISSING").filter(row => number(row, "carrier") == Int(id))
  journeys = rows(edit @network, "JOURNEYS").filter(row => number(row, "carrier") == Int(id))
  if ask(edit @network, "REMOVE {id}") == "ERR carrier_moving" { return }

  @carriers.swap_remove(id)
  for row in missing { expect @jams.swap_remove(value_of(row, "stretch")) }
  for row in journeys { _ = @destinations.swap_remove(number(row, "journey")) }
}

fn Shift.clear_jams(edit self) {
  for stretch in replace(edit @jams, Set()) { expect ask(edit @network, "CLEAR {stretch}") == "OK" }
}

fn Shift.watch(edit self, steps: Int) {
  var just_moved = Set<CarrierId>()
  for _ in 0..steps {
    before = copy @network.plant
    @network.advance(step)
    check_diverters(before, @network.plant)
    moved = before.carriers.keys()
      .filter(id => before.carriers[id].place != @network.plant.carriers[id].place)
    for id in moved { @check_move(id, just_moved.has(id)) }
    if not moved.is_empty() { check_places(@network.plant) }
    just_moved = Set.of(moved.filter(id => @network.plant.carriers[id].place is :tube(_)))
  }
}

fn Shift.check_move(self, id: CarrierId, was_quick: Bool) {
  // Only full speed gets a carrier through a diverter in one step.
  if was_quick and @fragile.get(id) is some(journey) {
    expect @network.journeys.active[id].id != JourneyId(journey)
  }

  :dock(dock) = @network.plant.carriers[id].place else return
  if @network.plant.site.docks[dock].kind is :bay(_, _) { return }
  journey = @destinations.keys().filter(each => field(@network, each, "carrier") == "{id}").max()
  expect @destinations[journey else panic("nobody sent it")] == @network.plant.site.docks[dock].name
}

fn check_diverters(before: Plant, after: Plant) {
  for _, carrier in before.carriers {
    :tube(Position { zone, part: :diverter(node), .. }) = carrier.place else continue
    expect after.settings[Diverter { zone, node }] == before.settings[Diverter { zone, node }]
  }
}

fn check_places(plant: Plant) {
  zones =
    plant.carriers.filter_map((_, each) => if each.place is :tube(at) { at.zone } else { none })
  expect Set.of(zones).size == zones.size
  for id: DockId, dock in plant.site.docks {
    expect plant.carriers_at(:dock(id)).size <= dock.places
  }
}

fn Shift.check_carriers(edit self) {
  expect Set.of(@network.plant.carriers.keys()) == @carriers
  for row in rows(edit @network, "MISSING") {
    stretch = value_of(row, "stretch")
    expect @jams.has(stretch)
    expect rows(edit @network, "CARRIERS")
      .has("carrier={value_of(row, "carrier")} at=stretch:{stretch}")
  }
}

// With no jams, only a full bin may keep a carrier waiting, so unloading them ends every journey.
fn Shift.wind_down(edit self) {
  @clear_jams()
  loop {
    @network.advance(10h)
    expect rows(edit @network, "ZONES").all(row => row.ends_with("state=idle"))
    full = rows(edit @network, "FULL").map(row => value_of(row, "station"))
    for row in rows(edit @network, "JOURNEYS") {
      expect full.has(value_of(row, "to")) and row.ends_with("reason=no_room:{value_of(row, "to")}")
    }

    if full.is_empty() { return }
    for station in full { _ = ask(edit @network, "UNLOAD {station}") }
  }
}

test "a random shift breaks no rule, and ends with everything delivered" (
  seed: u64,
  on_ring: Bool,
) {
  play_shift(if on_ring { ring() } else { hospital }, seed)
}

test "a shift in a random layout breaks no rule, and ends with everything delivered" (
  layout_seed: u64,
  seed: u64,
) {
  play_shift(random_layout(layout_seed), seed)
}

fn play_shift(site: Layout, seed: u64) {
  var shift = Shift(site, seed)
  for _ in 0..100 {
    shift.act()
    shift.check_carriers()
  }

  shift.wind_down()
  shift.check_carriers()
  for journey, _ in shift.destinations {
    expect field(shift.network, journey, "state") == "delivered"
  }

  // No station is left short while another has more than it wants.
  spare =
    rows(edit shift.network, "STATIONS").map(row => number(row, "empties") - number(row, "wanted"))
  expect spare.all(count => count >= 0) or spare.all(count => count <= 0)
}

test "the outcome doesn't depend on how often the clock ticks" (seed: u64) {
  var shift = Shift(hospital, seed)
  for _ in 0..30 { shift.act() }

  var at_once = copy shift.network
  at_once.advance(777ms * 100)
  for _ in 0..100 { shift.network.advance(777ms) }
  for poll in ["JOURNEYS", "CARRIERS", "DIVERTERS", "MISSING"] {
    expect ask(edit at_once, poll) == ask(edit shift.network, poll)
  }
}
