// Answers the requests that change nothing.
import ./layout { DockId, Layout, Stretch }
import ./network { Network }
import ./plant { Place, Plant, Position }
import ./protocol { Poll }

pub fn answer(network: Network, poll: Poll) -> Text {
  plant = network.plant
  site = plant.site.value
  match poll {
    :stations => listing(site.stations().map(station => station_row(network, station)))
    :carriers => listing(carrier_rows(plant))
    :stretches => listing(site.stretches().map(stretch => stretch_row(site, stretch)))
  }
}

pub fn listing(rows: [Text]) -> Text {
  var reply = "OK {rows.size}"
  for row in rows { reply.add("\n{row}") }
  reply
}

fn station_row(network: Network, station: DockId) -> Text {
  site = network.plant.site.value
  empties = network.plant.carriers_at(:rack(station)).size
  "station={site.docks[station].name} zone={site.zones[site.zone_of(station)].name}"
    + " empties={empties} wanted={site.stock_of(station)}"
}

fn carrier_rows(plant: Plant) -> List<Text> {
  plant.carriers.keys()
    .sorted()
    .map(id => "carrier={id} at={place_name(plant.site.value, plant.carriers[id].place)}")
}

fn stretch_row(site: Layout, stretch: Stretch) -> Text {
  "stretch={site.stretch_name(stretch)} meters={site.node(stretch).meters}"
}

fn place_name(site: Layout, place: Place) -> Text {
  match place {
    :rack(station) => "rack:{site.docks[station].name}"
    :dock(dock) => match site.docks[dock].kind {
      :station(_, _) => "bin:{site.docks[dock].name}"
      :bay(_, _) => "bay:{site.docks[dock].name}"
    }
    :tube(Position { zone, part, .. }) => match part {
      :stretch(node) => "stretch:{site.stretch_name(Stretch { zone, node })}"
      :diverter(node) => "diverter:{site.zones[zone].nodes[node].name}"
    }
  }
}
