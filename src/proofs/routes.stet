// Why a route has no bay twice, and why the search for exits misses no zone.
part of routes

// How far it is to a destination from the further of a bay's two zones.
spec fn far_side(site: Layout, bay: DockId, destination: ZoneId) -> Int {
  some(:bay(one, other)) = site.kind_of(bay) else return 0
  max(site.distance(one, destination), site.distance(other, destination))
}

spec fn near_side(site: Layout, bay: DockId, destination: ZoneId) -> Int {
  some(:bay(one, other)) = site.kind_of(bay) else return 0
  min(site.distance(one, destination), site.distance(other, destination))
}

// Whether each neighbor of a zone that reaches the destination does so too.
pub spec fn is_searched(site: Layout, destination: ZoneId) -> Bool {
  every bay: DockId {
    if site.kind_of(bay) is some(:bay(one, other)) {
      site.reaches(one, destination) == site.reaches(other, destination)
    }
  }
}

// A zone that reaches the first one reaches the same zones as that does.
pub proof fn reaches_by_first(site: Layout, from: ZoneId, to: ZoneId) {
  require site.has_right_exits(), is_searched(site, to), site.reaches(from, ZoneId(0))
  decreases site.distance(from, ZoneId(0))
  claim site.reaches(from, to) == site.reaches(ZoneId(0), to)

  if from != ZoneId(0) {
    reaches_by_first(site, site.zones[from].exits[ZoneId(0)].into, to)
  }
}

spec fn neighbors_reach(site: Layout, zone: ZoneId, destination: ZoneId) -> Bool {
  every bay: DockId {
    if across(site, bay, zone) is some(neighbor) { site.reaches(neighbor, destination) }
  }
}

spec fn across(site: Layout, bay: DockId, zone: ZoneId) -> ZoneId? {
  some(:bay(one, other)) = site.kind_of(bay) else return none
  if one == zone { other } else if other == zone { one } else { none }
}

spec fn only_gained_exits(before: Layout, after: Layout, destination: ZoneId) -> Bool {
  after.docks == before.docks
    and after.zones.size == before.zones.size
    and every index, zone in after.zones {
      zone.nodes == before.zones[index].nodes
        and identical(zone.mouths, before.zones[index].mouths)
        and every to: ZoneId {
          to == destination or zone.exits.get(to) == before.zones[index].exits.get(to)
        }
    }
}
