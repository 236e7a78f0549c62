// Finds the way from one station to another.
import ./layout { DockId, Exit, Layout, NodeId, Zone, ZoneId }

// The part of a route that one blower handles.
pub data Leg { zone: ZoneId, from: DockId, to: DockId }

// Returns the legs between two stations, through as few bays as possible.
pub fn between(site: Layout, from: DockId, to: DockId) -> List<Leg> {
  last_zone = site.zone_of(to)
  var legs = List<Leg>(), zone = site.zone_of(from), dock = from
  while zone != last_zone {
    exit = site.zones[zone].exits[last_zone]
    legs.push(Leg { zone, from: dock, to: exit.bay })
    zone = exit.into
    dock = exit.bay
  }

  legs.push(Leg { zone, from: dock, to })
  legs
}

// Returns the diverter at which the tubes from a leg's two docks meet.
pub fn junction(site: Layout, leg: Leg) -> NodeId {
  zone = site.zones[leg.zone]
  var one = zone.mouths[leg.from], other = zone.mouths[leg.to]

  // A node comes after its parent, so the later of two nodes can't be their junction.
  while one != other {
    if one > other { one = zone.parent_of(one) } else { other = zone.parent_of(other) }
  }

  one
}

// Fills in each zone's exits, by a breadth-first search outward from each destination.
pub fn find_exits(edit site: Layout) {
  for index in 0..site.zones.size {
    destination = ZoneId(index)
    var frontier = Deque<ZoneId>()
    frontier.push_back(destination)
    while frontier.pop_front() is some(into) {
      bays_in_all = site.bays_between(into, destination) + 1
      for (bay, neighbor) in neighbors(site, into) {
        edit exits = site.zones[neighbor].exits
        if neighbor == destination or exits.has(destination) { continue }
        exits[destination] = Exit { bay, into, bays_in_all }
        frontier.push_back(neighbor)
      }
    }
  }
}

fn neighbors(site: Layout, zone: ZoneId) -> List<(DockId, ZoneId)> {
  var found = List<(DockId, ZoneId)>()
  for bay: DockId, dock in site.docks {
    :bay(one, other) = dock.kind else continue
    if one == zone { found.push((bay, other)) }
    if other == zone { found.push((bay, one)) }
  }

  found
}
