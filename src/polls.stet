// Answers the requests that change nothing.
import ./blowers { Run }
import ./journeys { Hold, Journey }
import ./layout { DockId, Layout, Stretch, ZoneId }
import ./network { Network }
import ./plant { Diverter, Place, Plant, Position, has_a_route, is_in_its_zone }
import ./protocol { Poll }
import ./refusal { Refusal }
import ./vacancies { count_usable_places, has_a_place }

pub fn answer(network: Network, poll: Poll) -> Text {
  plant = network.parts.plant
  site = plant.site.value
  match poll {
    :journey(id) => {
      journey = network.parts.journeys.find(id) else fail Refusal.unknown_journey
      "OK {journey_row(network, journey)}"
    }
    :journeys =>
      listing(network.parts.journeys.oldest_first().map(each => journey_row(network, each)))
    :stations => listing(site.stations().map(station => station_row(network, station)))
    :full_bins => listing(full_bins(network).map(station => station_row(network, station)))
    :missing => listing(missing_runs(network).map(run => missing_row(network, run)))
    :bays => listing(site.bays().map(bay => "bay={site.docks[bay].name} {occupancy(plant, bay)}"))
    :zones => listing(List.filled_by(site.zones.size, index => zone_row(network, ZoneId(index))))
    :diverters => listing(site.stretches().filter_map(stretch => diverter_row(plant, stretch)))
    :carriers => listing(carrier_rows(plant))
    :stretches => listing(site.stretches().map(stretch => stretch_row(site, stretch)))
    :status => {
      "OK time={seconds(network.parts.blowers.now)} carriers={plant.carriers.size}"
        + " journeys={network.parts.journeys.active.size}"
    }
  }
}

pub fn listing(rows: [Text]) -> Text {
  var reply = "OK {rows.size}"
  for row in rows { reply.add("\n{row}") }
  reply
}

fn journey_row(network: Network, journey: Journey) -> Text {
  proved require is_current(network, journey)

  site = network.parts.plant.site.value
  order = journey.order
  asked = if journey.asked == order.to { "" } else { " asked={site.docks[journey.asked].name}" }
  "journey={journey.id} carrier={order.carrier} from={site.docks[order.from].name}"
    + " to={site.docks[order.to].name} urgency={order.urgency.name} load={order.load.name}"
    + " sent={seconds(journey.sent)} {progress(network, journey)}{asked}"
}

spec fn is_current(network: Network, journey: Journey) -> Bool {
  journey.ending is not none or network.parts.journeys.active.has(journey.order.carrier)
}

fn progress(network: Network, journey: Journey) -> Text {
  proved require is_current(network, journey)
  claim never panics  // A waiting carrier has a reason, and one in a tube has a run.

  if journey.ending is some(ending) {
    return "state={ending.outcome.name} ended={seconds(ending.at)}"
  }

  site = network.parts.plant.site.value
  carrier = journey.order.carrier
  proof has_a_route(network.parts.plant, carrier)
  proof is_in_its_zone(network.parts.plant, carrier)
  prove every zone, run in network.parts.blowers.runs { Int(zone) < site.zones.size } by {
    is_in_its_zone(network.parts.plant, run.carrier)
  }

  place = network.parts.plant.carriers[carrier].place
  at = place_name(site, place)
  :tube(position) =
    place else return "state=waiting at={at} reason={hold_name(site, network.parts.holds[carrier])}"

  if network.parts.blowers.runs[position.zone].is_missing { return "state=missing at={at}" }
  "state=moving at={at} phase={position.phase.name}"
}

fn missing_runs(network: Network) -> List<Run> {
  claim every run in result {
    run.is_missing and any _, each in network.parts.blowers.runs { identical(each, run) }
  }

  claim every _, run in network.parts.blowers.runs {
    not run.is_missing or any each in result { identical(each, run) }
  }

  network.parts.blowers.runs.values().filter(run => run.is_missing).sorted_by(run => run.carrier)
}

fn missing_row(network: Network, run: Run) -> Text {
  proved require run.is_missing
    and any _, each in network.parts.blowers.runs { identical(each, run) }
  claim never panics

  // A carrier that's reported missing is in the stretch that the report names.
  claim network.parts.plant.carriers[run.carrier].place
      is :tube(Position { zone, part: :stretch(node), .. })
    and result
      == "carrier={run.carrier} journey={network.parts.journeys.active[run.carrier].id}"
        + " zone={network.parts.plant.site.zones[zone].name}"
        + " stretch={network.parts.plant.site.stretch_name(Stretch { zone, node })}"
        + " overdue={seconds(network.parts.blowers.now - run.due)}"

  proof is_in_its_zone(network.parts.plant, run.carrier)
  site = network.parts.plant.site.value
  stretch = run.stretch else panic("a carrier only goes missing in a stretch")
  "carrier={run.carrier} journey={network.parts.journeys.active[run.carrier].id}"
    + " zone={site.zones[stretch.zone].name} stretch={site.stretch_name(stretch)}"
    + " overdue={seconds(network.parts.blowers.now - run.due)}"
}

fn station_row(network: Network, station: DockId) -> Text {
  site = network.parts.plant.site.value
  empties = network.empties_at(station).size
  wanted = network.parts.closures.wanted_at(site, station)
  reserved = if network.parts.reserved.has(station) { " reserved=1" } else { "" }
  row = "station={site.docks[station].name} zone={site.zones[site.zone_of(station)].name}"
    + " empties={empties} wanted={wanted} {occupancy(network.parts.plant, station)}{reserved}"
  closure = network.parts.closures.closed.get(station) else return row
  forward: Str = if closure.stand_in is some(other) { site.docks[other].name } else { "-" }
  "{row} state=closed forward={forward}"
}

// A bin needs unloading even if it has places left, if they're reserved, or booked by carriers that
// a jam keeps from reaching it.
fn full_bins(network: Network) -> List<DockId> {
  plant = network.parts.plant
  usable_places = count_usable_places(plant, network.parts.blowers.blocked_zones())
  plant.site.stations().filter(station => {
    holding = plant.carriers_at(:dock(station)).size
    left = usable_places[station] - holding
    holding > 0 and not has_a_place(station, left, :urgent, network.parts.reserved)
  })
}

fn occupancy(plant: Plant, dock: DockId) -> Text {
  holding = plant.carriers_at(:dock(dock)).size
  incoming = plant.carriers.count((_, carrier) => carrier.holds(dock)) - holding
  "holding={holding} incoming={incoming} places={plant.site.docks[dock].places}"
}

fn zone_row(network: Network, zone: ZoneId) -> Text {
  proved require Int(zone) < network.parts.plant.site.zones.size
  claim never panics  // Each run's carrier has a journey.

  name = network.parts.plant.site.zones[zone].name
  run = network.parts.blowers.runs.get(zone) else return "zone={name} state=idle"
  "zone={name} carrier={run.carrier} {progress(network, network.parts.journeys.active[run.carrier])}"
}

// Describes the diverter at the outer end of a stretch, if there is one.
fn diverter_row(plant: Plant, stretch: Stretch) -> Text? {
  tree = plant.site.zones[stretch.zone]
  node = tree.nodes[stretch.node]
  if node.dock is not none { return none }
  setting = plant.settings.get(Diverter { zone: stretch.zone, node: stretch.node })
  toward: Str = if setting is some(branch) { tree.nodes[branch].name } else { "-" }
  "diverter={node.name} zone={tree.name} toward={toward}"
}

fn carrier_rows(plant: Plant) -> List<Text> {
  plant.carriers.keys()
    .sorted()
    .map(id => "carrier={id} at={place_name(plant.site.value, plant.carriers[id].place)}")
}

fn stretch_row(site: Layout, stretch: Stretch) -> Text {
  "stretch={site.stretch_name(stretch)} meters={site.node(stretch).meters}"
}

fn place_name(site: Layout, place: Place) -> Text {
  match place {
    :rack(station) => "rack:{site.docks[station].name}"
    :dock(dock) => match site.docks[dock].kind {
      :station(_, _) => "bin:{site.docks[dock].name}"
      :bay(_, _) => "bay:{site.docks[dock].name}"
    }
    :tube(Position { zone, part, .. }) => match part {
      :stretch(node) => "stretch:{site.stretch_name(Stretch { zone, node })}"
      :diverter(node) => "diverter:{site.zones[zone].nodes[node].name}"
    }
  }
}

fn hold_name(site: Layout, hold: Hold) -> Text {
  match hold {
    :zone_busy(zone) => "zone_busy:{site.zones[zone].name}"
    :zone_blocked(zone) => "zone_blocked:{site.zones[zone].name}"
    :no_room(dock) => "no_room:{site.docks[dock].name}"
    :closed(station) => "closed:{site.docks[station].name}"
  }
}

fn seconds(time: Duration) -> Text { "{time.ms() / 1000}.{(time.ms() % 1000).zero_pad(3)}" }
