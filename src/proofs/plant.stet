// What it means for a carrier to be on its route, and what follows from that.
part of plant

spec fn is_on_route(site: Layout, settings: Map<Diverter, NodeId>, carrier: Carrier) -> Bool {
  routes.is_route(site, carrier.legs) and match (carrier.place, carrier.legs.first()) {
    (:rack(station) | :dock(station), none) => site.is_station(station)
    (:dock(bay), some(leg)) =>
      bay == leg.from and site.is_bay(bay) and carrier.legs.all(each => each.to != bay)
    (:tube(position), some(leg)) =>
      position.zone == leg.zone and is_on_leg(site, settings, position, leg)
    (:rack(_), some(_)) | (:tube(_), none) => false
  }
}

// Whether these legs begin with the one that a carrier is on, or else at the bay that it's in.
pub spec fn can_switch_to(site: Layout, carrier: Carrier, legs: [Leg]) -> Bool {
  routes.is_route(site, legs) and legs.size > 0 and carrier.legs.size > 0 and match carrier.place {
    :tube(_) => legs[0] == carrier.legs[0]
    :dock(bay) => legs[0].from == bay and every leg in legs { leg.to != bay }
    :rack(_) => false
  }
}

// A carrier is between its first dock and the junction, and then on the way to its second dock.
spec fn is_on_leg(
  site: Layout,
  settings: Map<Diverter, NodeId>,
  position: Position,
  leg: Leg,
) -> Bool {
  opaque
  if not routes.is_leg(site, leg) or not site.has_trees() { return false }
  tree = site.zones[leg.zone]
  is_inbound = position.phase is :aligning | :sucking
  mouth = tree.mouths[if is_inbound { leg.from } else { leg.to }]
  tree.passes(mouth, position.node())
    and (position.part is :stretch(_) or position.node() != mouth)
    and is_aligned(tree, settings, leg.zone, mouth)
    and (not is_inbound or tree.passes(position.node(), routes.junction(site, leg)))
}

spec fn is_aligned(
  tree: Zone,
  settings: Map<Diverter, NodeId>,
  zone: ZoneId,
  mouth: NodeId,
) -> Bool {
  every node: NodeId {
    if tree.passes(mouth, node)
        and Int(node) < tree.nodes.size
        and tree.nodes[node].parent is some(parent) {
      settings.get(Diverter { zone, node: parent }) == node
    }
  }
}

// Turning one zone's diverters doesn't send the carriers in other zones astray.
proof fn stays_on_route(
  site: Layout,
  before: Map<Diverter, NodeId>,
  after: Map<Diverter, NodeId>,
  zone: ZoneId,
  carrier: Carrier,
) {
  require every diverter: Diverter {
    diverter.zone == zone or after.get(diverter) == before.get(diverter)
  }

  require is_on_route(site, before, carrier), not carrier.is_moving_in(zone)
  claim is_on_route(site, after, carrier)
}

// A carrier with no legs left is at a station. Any other is in a tube or at the start of its next.
pub proof fn has_a_route(plant: Plant, id: CarrierId) {
  require plant.carriers.has(id)

  spec carrier = plant.carriers[id]
  spec site = plant.site.value
  claim routes.is_route(site, carrier.legs), routes.has_no_repeats(carrier.legs)
  claim every leg in carrier.legs {
    Int(leg.to) < site.docks.size and carrier.place != :dock(leg.to)
  }

  claim match (carrier.place, carrier.legs.first()) {
    (:rack(station) | :dock(station), none) => site.is_station(station)
    (:dock(bay), some(leg)) => bay == leg.from and site.is_bay(bay)
    (place, leg) => place is :tube(_) and leg is not none
  }
}

// What other modules need to know of a carrier that's in a tube.
pub proof fn is_in_its_zone(plant: Plant, id: CarrierId) {
  require plant.carriers.has(id)
  claim if plant.carriers[id].place is :tube(position) {
    leg = plant.carriers[id].legs[0]
    routes.is_leg(plant.site.value, leg)
      and position.zone == leg.zone
      and Int(position.node()) < plant.site.zones[leg.zone].nodes.size
  }
}

spec fn only_shelved(
  before: Map<CarrierId, Carrier>,
  after: Map<CarrierId, Carrier>,
  station: DockId,
) -> Bool {
  every id: CarrierId {
    after.get(id) == before.get(id)
      or (before.get(id) is some(was)
        and was.place == :dock(station)
        and was.legs.is_empty()
        and after.get(id) is some(now)
        and now.place == :rack(station)
        and now.legs.is_empty())
  }
}
