// Layouts and helpers that several modules' tests use.
import random
import ./commands
import ./journeys { JourneyId }
import ./layout { DockId, Layout }
import ./layout_file
import ./network { Network }
import ./polls
import ./protocol

pub const hospital: Layout = layout_file.parse(layout_file.hospital)

// Zones in a circle, with small bins and bays. A careless dispatcher deadlocks here.
pub fn ring(zones: Int = 5, bay_places: Int = 1) -> Layout {
  var text = ""
  for i in 0..zones {
    text.add("zone z{i}\ndiverter d{i} on z{i} 4m\n")
    text.add("station s{i} on d{i} 8m bin 1 empties 2\nstation t{i} on d{i} 8m bin 2 empties 3\n")
  }

  for i in 0..zones {
    text.add("bay b{i} on d{i} 8m and d{(i + 1) % zones} 8m places {bay_places}\n")
  }

  layout_file.parse(text)
}

// Up to six zones, with trees of any shape. Bays join them all, and may form rings or be doubled.
// Bins and bays are small, so that carriers get in each other's way. The tubes to stations and bays
// are `scale` times as long as usual.
pub fn random_layout(seed: u64, scale: Int = 1) -> Layout {
  var rng = random.new(seed), text = ""
  sizes = List.filled_by(rng.between(1, 6), _ => rng.between(1, 4))
  for zone, size in sizes {
    text.add("zone z{zone}\ndiverter d{zone}-0 on z{zone} {rng.between(4, 12)}m\n")
    for i in 1..size {
      text.add("diverter d{zone}-{i} on {any_branch(edit rng, zone, i)}\n")
    }
  }

  var docks = List<Text>()
  for i in 0..rng.between(2, 8) {
    zone = rng.below(sizes.size)
    branch = any_branch(edit rng, zone, sizes[zone], scale)
    docks.push("station s{i} on {branch} bin {rng.between(1, 3)} empties {rng.below(6)}")
  }

  for zone in 1..sizes.size {
    for i in 0..rng.between(1, 2) {
      ends = [zone, rng.below(zone)].map(end => any_branch(edit rng, end, sizes[end], scale))
      docks.push("bay b{zone}-{i} on {ends.join(" and ")} places {rng.between(1, 3)}")
    }
  }

  rng.shuffle(edit docks)
  layout_file.parse(text + docks.join("\n"))
}

// Names one of a zone's first few diverters, and a length of tube from it.
fn any_branch(edit rng: random.Rng, zone: Int, diverters: Int, scale: Int = 1) -> Text {
  "d{zone}-{rng.below(diverters)} {rng.between(4, 20) * scale}m"
}

pub fn dock(name: Str, site: Layout = hospital) -> DockId {
  DockId(site.docks.find_where(each => each.name == name) else panic("no such dock"))
}

// Answers a request as the server would, but with no connection.
pub fn ask(edit network: Network, line: Str) -> Text {
  respond(edit network, line) catch refusal { "ERR {refusal.name}" }
}

fn respond(edit network: Network, line: Str) -> Text {
  match protocol.parse(network.parts.plant.site.value, line) {
    :command(command) => commands.run(edit network, command)
    :poll(poll) => polls.answer(network, poll)
  }
}

// Returns the rows of a listing.
pub fn rows(edit network: Network, line: Str) -> List<Text> {
  reply = ask(edit network, line)
  lines = reply.lines()
  expect lines[0] == "OK {lines.size - 1}"
  lines[1..].map(row => "{row}")
}

// Lists the bins and then the bays that have places booked, with how many.
pub fn incoming(edit network: Network) -> Text {
  docks = rows(edit network, "STATIONS") + rows(edit network, "BAYS")
  docks
    .filter(row => value_of(row, "incoming") != "0")
    .map(row => "{row.cut(' ').0.cut('=').1 else panic("no name")}={value_of(row, "incoming")}")
    .join(" ")
}

// Sends a carrier, and returns its journey's number.
pub fn send(edit network: Network, arguments: Str) -> ignorable Int {
  value_of(ask(edit network, "SEND {arguments}"), "journey").to_int() else panic("not a number")
}

// In an idle hospital, sends routine loads from the storeroom, and waits 100 s for each to land.
pub fn land_loads(edit network: Network, station: Str, count: Int = 1) {
  journeys = List.filled_by(count, _ => send(edit network, "storeroom any {station} routine"))
  network.advance(100s * count)
  for id in journeys { expect field(network, id, "state") == "delivered" }
}

pub fn value_of(row: Str, key: Str) -> Text {
  for word in row.words() {
    if word.strip_prefix("{key}=") is some(value) { return value }
  }

  panic("the reply has no such field")
}

fn journey_row(network: Network, journey: Int) -> Text {
  polls.answer(network, :journey(JourneyId(journey))) catch _ { panic("no such journey") }
}

pub fn field(network: Network, journey: Int, key: Str) -> Text {
  value_of(journey_row(network, journey), key)
}

pub fn time_of(network: Network, journey: Int, key: Str) -> F64 {
  field(network, journey, key).to_float() else panic("not a time")
}

// Returns the part of a journey's row that changes.
pub fn state_of(network: Network, journey: Int) -> Text {
  row = journey_row(network, journey)
  row[(row.find_bytes("state=") else panic("a journey has a state"))..]
}
