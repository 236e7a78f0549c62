// Finds the way to a station, from another or from a bay.
import ./layout { DockId, Exit, Layout, NodeId, Zone, ZoneId }

part proofs/routes

// The part of a route that one blower handles.
pub data Leg { zone: ZoneId, from: DockId, to: DockId }

// Whether these legs join up at bays and end at a station, and each one's zone has both its docks.
pub spec fn is_route(site: Layout, legs: [Leg]) -> Bool {
  opaque
  every leg in legs { is_leg(site, leg) }
    and every i in 1..legs.size { legs[i - 1].to == legs[i].from and site.is_bay(legs[i].from) }
    and has_no_repeats(legs)
    and (legs.size == 0 or site.is_station(legs[legs.size - 1].to))
}

pub spec fn has_no_repeats(legs: [Leg]) -> Bool {
  every j in 0..legs.size {
    every i in 0..j { legs[i].to != legs[j].to }
  }
}

pub spec fn is_leg(site: Layout, leg: Leg) -> Bool {
  Int(leg.from) < site.docks.size
    and Int(leg.to) < site.docks.size
    and site.opens_into(leg.from, leg.zone)
    and site.opens_into(leg.to, leg.zone)
}

// Returns the legs between two stations, through as few bays as possible.
pub fn between(site: Layout, from: DockId, to: DockId) -> List<Leg> {
  proved require site.is_sound(), site.is_station(from), site.is_station(to)
  claim never panics
  claim terminates
  claim is_route(site, result), result.size > 0
  claim result[0].from == from and result[result.size - 1].to == to
  claim site.kind_of(from) is some(:station(home, _)) and result[0].zone == home

  starting_in(site, site.zone_of(from), from, to)
}

// Returns the legs from a bay to a station, through as few more bays as possible. If both ways out
// are equally short, it's the way through `planned`.
pub fn from_bay(site: Layout, bay: DockId, planned: ZoneId, to: DockId) -> List<Leg> {
  proved require site.is_sound(), site.is_bay(bay), site.is_station(to)
  claim never panics
  claim is_route(site, result), result.size > 0
  claim result[0].from == bay and result[result.size - 1].to == to
  claim every leg in result { leg.to != bay }

  :bay(one, other) = site.docks[bay].kind else panic("expected a bay")
  last_zone = site.zone_of(to)
  (by_one, by_other) = (site.bays_between(one, last_zone), site.bays_between(other, last_zone))
  is_by_one = if by_one == by_other { one == planned } else { by_one < by_other }
  starting_in(site, if is_by_one { one } else { other }, bay, to)
}

fn starting_in(site: Layout, first_zone: ZoneId, from: DockId, to: DockId) -> List<Leg> {
  proved require site.is_sound(), site.is_station(to)
  proved require Int(from) < site.docks.size, site.opens_into(from, first_zone)
  claim never panics
  claim terminates
  claim is_route(site, result), result.size > 0
  claim result[0].from == from and result[0].zone == first_zone and result[result.size - 1].to == to

  // Each bay on the way leads nearer.
  spec start = site.distance(first_zone, site.zone_of(to))
  claim every leg in result {
    leg.to == to or near_side(site, leg.to, site.zone_of(to)) < start
  }

  last_zone = site.zone_of(to)
  var legs = List<Leg>(), zone = first_zone, dock = from
  while zone != last_zone {
    decreases site.distance(zone, last_zone)
    invariant Int(dock) < site.docks.size and site.opens_into(dock, zone)
    invariant every leg in legs { is_leg(site, leg) and site.is_bay(leg.to) }
    invariant has_no_repeats(legs), site.distance(zone, last_zone) <= start
    invariant every leg in legs { near_side(site, leg.to, last_zone) < start }
    invariant every leg in legs {
      far_side(site, leg.to, last_zone) > site.distance(zone, last_zone)
    }

    exit = site.zones[zone].exits[last_zone]
    legs.push(Leg { zone, from: dock, to: exit.bay })
    zone = exit.into
    dock = exit.bay
  }

  legs.push(Leg { zone, from: dock, to })
  legs
}

// Returns the diverter at which the tubes from a leg's two docks meet.
pub fn junction(site: Layout, leg: Leg) -> NodeId {
  proved require site.has_trees(), is_leg(site, leg)
  spec tree = site.zones[leg.zone]
  claim never panics
  claim terminates
  claim tree.passes(tree.mouths[leg.from], result) and tree.passes(tree.mouths[leg.to], result)

  zone = site.zones[leg.zone]
  var one = zone.mouths[leg.from], other = zone.mouths[leg.to]

  // A node comes after its parent, so the later of two nodes can't be their junction.
  while one != other {
    decreases Int(one) + Int(other)

    // Each of the two is on the way from its own mouth to the blower.
    invariant tree.passes(tree.mouths[leg.from], one) and tree.passes(tree.mouths[leg.to], other)

    // That stays true whichever of them moves.
    proof {
      layout.passes_parent(tree, tree.mouths[leg.from], one)
      layout.passes_parent(tree, tree.mouths[leg.to], other)
    }

    if one > other { one = zone.parent_of(one) } else { other = zone.parent_of(other) }
  }

  one
}

// Fills in each zone's exits.
pub fn find_exits(edit site: Layout) {
  proved require site.has_trees(), site.has_mouths()
  proved require every zone in site.zones { zone.exits.is_empty() }
  claim site.has_trees(), site.has_mouths(), site.has_right_exits()
  claim every to: ZoneId { Int(to) >= site.zones.size or is_searched(site, to) }

  for index in 0..site.zones.size {
    invariant site.zones.size == old site.zones.size
    invariant site.has_trees(), site.has_mouths(), site.has_right_exits()
    invariant every to: ZoneId { Int(to) >= index or is_searched(site, to) }
    invariant every zone in site.zones {
      every to, _ in zone.exits { Int(to) < index }
    }

    find_exits_toward(edit site, ZoneId(index))
  }
}

// This is a breadth-first search outward from the destination.
fn find_exits_toward(edit site: Layout, destination: ZoneId) {
  proved require Int(destination) < site.zones.size
  proved require site.has_mouths(), site.has_right_exits()
  proved require every zone in site.zones { not zone.exits.has(destination) }
  claim only_gained_exits(old site, site, destination)
  claim site.has_right_exits(), is_searched(site, destination)

  var frontier = Deque<ZoneId>()
  frontier.push_back(destination)
  while frontier.pop_front() is some(into) {
    invariant only_gained_exits(old site, site, destination), site.has_right_exits()
    invariant every zone: ZoneId {
      if site.reaches(zone, destination) {
        frontier.items().has(zone) or neighbors_reach(site, zone, destination)
      }
    }

    bays_in_all = site.bays_between(into, destination) + 1
    around = neighbors(site, into)
    for done, (bay, neighbor) in around {
      invariant only_gained_exits(old site, site, destination), site.has_right_exits()
      invariant site.reaches(into, destination), site.distance(into, destination) + 1 == bays_in_all
      invariant every at in 0..done { site.reaches(around[at].1, destination) }
      invariant every zone: ZoneId {
        if zone != into and site.reaches(zone, destination) {
          frontier.items().has(zone) or neighbors_reach(site, zone, destination)
        }
      }

      edit exits = site.zones[neighbor].exits
      if neighbor == destination or exits.has(destination) { continue }
      exits[destination] = Exit { bay, into, bays_in_all }
      frontier.push_back(neighbor)
    }

    prove neighbors_reach(site, into, destination)
  }
}

fn neighbors(site: Layout, zone: ZoneId) -> List<(DockId, ZoneId)> {
  claim every pair in result { site.joins(pair.0, pair.1, zone) }
  claim every bay: DockId {
    if across(site, bay, zone) is some(neighbor) { result.has((bay, neighbor)) }
  }

  var found = List<(DockId, ZoneId)>()
  for bay: DockId, dock in site.docks {
    :bay(one, other) = dock.kind else continue
    if one == zone { found.push((bay, other)) }
    if other == zone { found.push((bay, one)) }
  }

  found
}
