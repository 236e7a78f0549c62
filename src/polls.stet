// Answers the requests that change nothing.
import ./dispatch { Hold }
import ./journeys { Journey }
import ./layout { DockId, Layout, Stretch }
import ./network { Network }
import ./plant { Place, Plant, Position }
import ./protocol { Poll }
import ./refusal { Refusal }

pub fn answer(network: Network, poll: Poll) -> Text {
  plant = network.plant
  site = plant.site.value
  match poll {
    :journey(id) => {
      journey = network.journeys.find(id) else fail Refusal.unknown_journey
      "OK {journey_row(network, journey)}"
    }
    :journeys => listing(journey_rows(network))
    :stations => listing(site.stations().map(station => station_row(network, station)))
    :carriers => listing(carrier_rows(plant))
    :stretches => listing(site.stretches().map(stretch => stretch_row(site, stretch)))
  }
}

pub fn listing(rows: [Text]) -> Text {
  var reply = "OK {rows.size}"
  for row in rows { reply.add("\n{row}") }
  reply
}

fn journey_rows(network: Network) -> List<Text> {
  network.journeys.active.values()
    .sorted_by(journey => journey.id)
    .map(journey => journey_row(network, journey))
}

fn journey_row(network: Network, journey: Journey) -> Text {
  site = network.plant.site.value
  order = journey.order
  "journey={journey.id} carrier={order.carrier} from={site.docks[order.from].name}"
    + " to={site.docks[order.to].name} urgency={order.urgency.name} load={order.load.name}"
    + " sent={seconds(journey.sent)} {progress(network, journey)}"
}

fn progress(network: Network, journey: Journey) -> Text {
  if journey.ending is some(ending) {
    return "state={ending.outcome.name} ended={seconds(ending.at)}"
  }

  site = network.plant.site.value
  carrier = journey.order.carrier
  place = network.plant.carriers[carrier].place
  at = place_name(site, place)
  :tube(position) =
    place else return "state=waiting at={at} reason={hold_name(site, network.holds[carrier])}"

  "state=moving at={at} phase={position.phase.name}"
}

fn station_row(network: Network, station: DockId) -> Text {
  site = network.plant.site.value
  empties = network.empties_at(station).size
  "station={site.docks[station].name} zone={site.zones[site.zone_of(station)].name}"
    + " empties={empties} wanted={site.stock_of(station)}"
}

fn carrier_rows(plant: Plant) -> List<Text> {
  plant.carriers.keys()
    .sorted()
    .map(id => "carrier={id} at={place_name(plant.site.value, plant.carriers[id].place)}")
}

fn stretch_row(site: Layout, stretch: Stretch) -> Text {
  "stretch={site.stretch_name(stretch)} meters={site.node(stretch).meters}"
}

fn place_name(site: Layout, place: Place) -> Text {
  match place {
    :rack(station) => "rack:{site.docks[station].name}"
    :dock(dock) => match site.docks[dock].kind {
      :station(_, _) => "bin:{site.docks[dock].name}"
      :bay(_, _) => "bay:{site.docks[dock].name}"
    }
    :tube(Position { zone, part, .. }) => match part {
      :stretch(node) => "stretch:{site.stretch_name(Stretch { zone, node })}"
      :diverter(node) => "diverter:{site.zones[zone].nodes[node].name}"
    }
  }
}

fn hold_name(site: Layout, hold: Hold) -> Text {
  match hold {
    :zone_busy(zone) => "zone_busy:{site.zones[zone].name}"
    :no_room(dock) => "no_room:{site.docks[dock].name}"
  }
}

fn seconds(time: Duration) -> Text { "{time.ms() / 1000}.{(time.ms() % 1000).zero_pad(3)}" }
