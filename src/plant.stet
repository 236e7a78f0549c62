// The equipment: where each carrier is, which places it has booked, and where each diverter points.
//
// Only this module can change any of those, so the claims on Plant hold whatever the dispatcher
// decides. It knows nothing of time, loads or urgency.
import ./layout { DockId, Layout, NodeId, Stretch, Zone, ZoneId }
import ./routes { Leg }

part proofs/plant

pub type CarrierId = distinct Int

pub data Diverter { zone: ZoneId, node: NodeId }

pub type Part = stretch(NodeId) | diverter(NodeId)

// The steps of a leg. The carrier is at rest while diverters are aligning or reversing.
pub type Phase = aligning | sucking | reversing | pushing

pub data Position { zone: ZoneId, part: Part, phase: Phase }

// Returns the stretch that the carrier is being blown along. It's none if it's at rest or in a
// diverter.
pub fn Position.traveled_stretch(self) -> Stretch? {
  :stretch(node) = @part else return none
  if @phase is :sucking | :pushing { Stretch { zone: @zone, node } } else { none }
}

pub spec fn Position.node(self) -> NodeId {
  match @part {
    :stretch(node) | :diverter(node) => node
  }
}

// A limit on the steps that are left of a leg. Nodes are numbered outward from the blower.
pub spec fn Position.steps_left(self, nodes: Int) -> Int {
  depth = 2 * Int(@node()) + if @part is :diverter(_) { 1 } else { 0 }
  match @phase {
    :aligning => 2 * nodes + depth + 3
    :sucking => 2 * nodes + depth + 2
    :reversing => 2 * nodes - depth + 1
    :pushing => 2 * nodes - depth
  }
}

// A rack is the shelf at a station, which has no limit. A dock is a receiving bin or a holding bay.
pub type Place = rack(DockId) | dock(DockId) | tube(Position)

pub data Carrier {
  place: Place,
  legs: List<Leg> = [],  // The legs that it hasn't finished. It has a place at the end of each.
}

// Whether a carrier that has a journey has left its station.
pub fn Carrier.has_left(self) -> Bool { not @legs.is_empty() }

// Whether the carrier is in this dock, or has booked a place in it.
pub fn Carrier.holds(self, dock: DockId) -> Bool {
  @place == :dock(dock) or @legs.any(leg => leg.to == dock)
}

pub spec fn Carrier.places_in(self, dock: DockId) -> Int {
  if @holds(dock) { 1 } else { 0 }
}

pub fn Carrier.is_moving_in(self, zone: ZoneId) -> Bool {
  @place is :tube(position) and position.zone == zone
}

pub type Plant {
  pub readonly site: Frozen<Layout>,
  pub readonly carriers: Map<CarrierId, Carrier> = Map(),
  // A diverter is closed until it's first used.
  pub readonly settings: Map<Diverter, NodeId> = Map(),
  next_id: Int = 1,
}
  // A zone never has two carriers moving.
  claim every id, carrier in @carriers {
    every other_id, other in @carriers {
      if id != other_id and carrier.place is :tube(here) and other.place is :tube(there) {
        here.zone != there.zone
      }
    }
  }
  // A diverter never turns with a carrier inside, or as one enters or leaves it.
  claim every method {
    turns_none_around(old @carriers, old @settings, @settings)
      and turns_none_around(@carriers, old @settings, @settings)
  }
  // A carrier in a tube has booked somewhere to land, and no dock is overbooked.
  claim every _, carrier in @carriers { carrier.place is not :tube(_) or carrier.legs.size > 0 }
  claim every dock: DockId {
    if Int(dock) < @site.docks.size {
      inside_or_coming(@carriers, dock) <= @site.docks[dock].places
    }
  }
  // Only `add` and `remove` change which carriers there are.
  claim every method except [add, remove] {
    @carriers.size == old @carriers.size
      and every id: CarrierId { @carriers.has(id) == (old @carriers).has(id) }
  }
  claim every id, _ in @carriers { Int(id) < @next_id }
  claim @site.is_sound()
  claim every method { identical(@site, old @site) }
  // Each carrier is on the route that it has booked, and the diverters will keep it there.
  claim every _, carrier in @carriers { is_on_route(@site.value, @settings, carrier) }

spec fn turns_none_around(
  carriers: Map<CarrierId, Carrier>,
  before: Map<Diverter, NodeId>,
  after: Map<Diverter, NodeId>,
) -> Bool {
  every _, carrier in carriers {
    if carrier.place is :tube(Position { zone, part: :diverter(node), .. }) {
      after.get(Diverter { zone, node }) == before.get(Diverter { zone, node })
    }
  }
}

// This is kept apart from `places_taken`, so that a slip in the interlock can't also be in its
// claim.
pub spec fn inside_or_coming(carriers: Map<CarrierId, Carrier>, dock: DockId) -> Int {
  carriers.count((_, each) => each.place == :dock(dock) or each.legs.any(leg => leg.to == dock))
}

pub proof fn no_dock_overflows(plant: Plant, dock: DockId) {
  require Int(dock) < plant.site.docks.size
  claim plant.carriers.count((_, each) => each.place == :dock(dock))
    <= plant.site.docks[dock].places
}

fn places_taken(carriers: Map<CarrierId, Carrier>, dock: DockId) -> Int {
  carriers.count((_, carrier) => carrier.holds(dock))
}

pub fn Plant.new(take site: Layout) -> Plant {
  proved require site.is_sound()

  Plant { site: Frozen.of(site) }
}

pub fn Plant.carriers_at(self, place: Place) -> List<CarrierId> {
  claim every id: CarrierId {
    result.has(id) == (@carriers.get(id) is some(carrier) and carrier.place == place)
  }

  @carriers.filter_map((id, carrier) => if carrier.place == place { id } else { none }).sorted()
}

// Puts a new carrier on a station's rack.
pub fn Plant.add(edit self, station: DockId) -> CarrierId {
  proved require @site.is_station(station)
  claim not (old @carriers).has(result) and @carriers.size == old @carriers.size + 1
  claim every id: CarrierId {
    @carriers.has(id) == (id == result or (old @carriers).has(id))
  }

  claim @carriers[result].place == :rack(station) and @carriers[result].legs.is_empty()
  claim every other: CarrierId {
    other == result or @carriers.get(other) == (old @carriers).get(other)
  }

  added = CarrierId(@next_id)
  @next_id += 1
  @carriers[added] = Carrier { place: :rack(station) }
  added
}

// Takes a carrier out of the network, which frees the places that it had booked.
pub fn Plant.remove(edit self, removed: CarrierId) {
  require @carriers.has(removed)
  claim @carriers.size == old @carriers.size - 1
  claim every id: CarrierId {
    @carriers.get(id) == if id == removed { none } else { (old @carriers).get(id) }
  }

  _ = @carriers.swap_remove(removed)
}

// Moves a carrier that has arrived from its station's bin to the rack.
pub fn Plant.shelve(edit self, id: CarrierId) {
  claim (old @carriers)[id].place is :dock(bin) and @carriers[id].place == :rack(bin)
  claim @carriers[id].legs.is_empty() and (old @carriers)[id].legs.is_empty()
  claim every other: CarrierId {
    other == id or @carriers.get(other) == (old @carriers).get(other)
  }

  :dock(station) = @carriers[id].place else panic("only a carrier in a bin can be shelved")
  if not @carriers[id].legs.is_empty() { panic("a carrier can't be shelved at a bay") }
  @carriers[id] = Carrier { place: :rack(station) }
}

// Shelves all the carriers in a station's bin, and returns them.
pub fn Plant.unload(edit self, station: DockId) -> List<CarrierId> {
  claim only_shelved(old @carriers, @carriers, station)
  claim every _, carrier in @carriers { carrier.place != :dock(station) }

  arrivals = @carriers_at(:dock(station))
  for done, id in arrivals {
    invariant only_shelved(old @carriers, @carriers, station), @carriers.size == old @carriers.size
    invariant identical(@site, old @site), identical(@settings, old @settings)
    invariant every at in 0..done {
      @carriers.get(arrivals[at]) is some(Carrier { place: :rack(_), .. })
    }

    @shelve(id)
  }

  arrivals
}

// This is the interlock on every launch.
pub fn Plant.can_launch(self, id: CarrierId, route: [Leg]) -> Bool {
  // A carrier that's waiting in a bay can go on as soon as its next zone is idle.
  claim if @carriers.get(id) is some(waiting) and route.first() is some(next) {
    if waiting.legs == route and waiting.place == :dock(next.from) {
      result == every _, other in @carriers { not other.is_moving_in(next.zone) }
    }
  }

  // One at a station can set out once its zone is idle and each dock on its route has room.
  claim if @carriers.get(id) is some(waiting) and route.first() is some(next) {
    if waiting.place == :rack(next.from) {
      result
        == (every _, other in @carriers { not other.is_moving_in(next.zone) }
          and every leg in route {
            Int(leg.to) < @site.docks.size
              and inside_or_coming(@carriers, leg.to) < @site.docks[leg.to].places
          })
    }
  }

  carrier = @carriers.get(id) else return false
  first = route.first() else return false
  (carrier.place == :rack(first.from) or carrier.place == :dock(first.from))
    and not @carriers.any((_, other) => other.is_moving_in(first.zone))
    and route.all(leg => carrier.holds(leg.to) or @has_room(leg.to))
}

fn Plant.has_room(self, dock: DockId) -> Bool {
  @site.docks.get(Int(dock)) is some(found) and places_taken(@carriers, dock) < found.places
}

// Books a place at the end of each leg, and puts the carrier in the mouth of the first leg's tube.
//
// Booking the whole route at once is what rules out a deadlock. A carrier in a bay only ever waits
// for a blower, and never for another carrier to give up a place.
pub fn Plant.launch(edit self, id: CarrierId, take route: List<Leg>) {
  require @can_launch(id, route)
  proved require routes.is_route(@site.value, route)
  claim never panics
  claim @carriers[id].is_moving_in((old route)[0].zone) and @carriers[id].legs == old route
  claim every dock: DockId {
    inside_or_coming(@carriers, dock) - inside_or_coming(old @carriers, dock)
      == @carriers[id].places_in(dock) - (old @carriers)[id].places_in(dock)
  }

  claim every other: CarrierId {
    other == id or @carriers.get(other) == (old @carriers).get(other)
  }

  prove every leg in route {
    @carriers[id].holds(leg.to) or inside_or_coming(@carriers, leg.to) < @site.docks[leg.to].places
  }

  Leg { zone, from, .. } = route[0]
  mouth = @site.zones[zone].mouths[from]
  align(edit @settings, @site.value, zone, mouth)
  position = Position { zone, part: :stretch(mouth), phase: :aligning }
  prove every _, other in @carriers { is_on_route(@site.value, @settings, other) } by {
    stays_on_route(@site.value, old @settings, @settings, zone, other)
  }

  prove is_on_leg(@site.value, @settings, position, route[0]) by {
    unfold is_on_leg(@site.value, @settings, position, route[0])
  }

  @carriers[id] = Carrier { place: :tube(position), legs: route }
}

// Gives a carrier that's under way other legs to finish, and so other places.
pub fn Plant.rebook(edit self, id: CarrierId, take legs: List<Leg>) {
  proved require @carriers.get(id) is some(carrier) and can_switch_to(@site.value, carrier, legs)
  proved require every leg in legs {
    @carriers[id].holds(leg.to) or inside_or_coming(@carriers, leg.to) < @site.docks[leg.to].places
  }

  claim never panics
  claim @carriers[id] == Carrier { ..(old @carriers)[id], legs: old legs }
  claim every other: CarrierId {
    other == id or @carriers.get(other) == (old @carriers).get(other)
  }

  claim every dock: DockId {
    inside_or_coming(@carriers, dock) - inside_or_coming(old @carriers, dock)
      == @carriers[id].places_in(dock) - (old @carriers)[id].places_in(dock)
  }

  @carriers[id] = Carrier { place: @carriers[id].place, legs }
}

// Takes a carrier in a tube to its next part or phase, or lands it.
pub fn Plant.step(edit self, id: CarrierId) {
  proved require @carriers.get(id) is some(Carrier { place: :tube(_), .. })
  spec before = old @carriers[id]

  // A carrier never hits a closed port. Each step takes it nearer to the end of its leg, where it
  // lands in the dock that it booked.
  claim never panics
  claim match (before.place, @carriers[id].place) {
    (:tube(from), :tube(to)) => {
      nodes = @site.zones[from.zone].nodes.size
      to.zone == from.zone
        and @carriers[id].legs == before.legs
        and 0 < to.steps_left(nodes) < from.steps_left(nodes)
    }
    (_, :dock(dock)) => dock == before.legs[0].to and @carriers[id].legs == before.legs[1..]
    else => false
  }

  claim every other: CarrierId {
    other == id or @carriers.get(other) == (old @carriers).get(other)
  }

  var carrier = copy @carriers[id]
  :tube(position) = carrier.place else panic("only a carrier in a tube can move")
  leg = carrier.legs[0]
  carrier.place = @place_after(position, leg)
  match carrier.place {
    :dock(dock) => {
      if dock != leg.to { panic("the diverters led to a dock that wasn't booked") }
      _ = carrier.legs.remove(0)
    }
    :tube(Position { zone, phase: :reversing, .. }) => {
      align(edit @settings, @site.value, zone, @site.zones[zone].mouths[leg.to])
    }
    :tube(_) | :rack(_) => {}
  }

  prove every other_id, other in @carriers {
    if other_id != id { is_on_route(@site.value, @settings, other) }
  } by {
    stays_on_route(@site.value, old @settings, @settings, position.zone, other)
  }

  prove if carrier.place is :tube(next) { is_on_leg(@site.value, @settings, next, leg) }
  prove is_on_route(@site.value, @settings, carrier)
  @carriers[id] = carrier
}

// A carrier follows the diverters as they're set, and not its route, so a wrong setting would show.
fn Plant.place_after(self, position: Position, leg: Leg) -> Place {
  proved require routes.is_leg(@site.value, leg), position.zone == leg.zone
  proved require is_on_leg(@site.value, @settings, position, leg)
  spec nodes = @site.zones[leg.zone].nodes.size
  claim never panics
  claim match result {
    :tube(next) => next.zone == leg.zone and 0 < next.steps_left(nodes) < position.steps_left(nodes)
    :dock(dock) => dock == leg.to
    :rack(_) => false
  }

  claim if result is :tube(next) {
    if next.phase is :reversing {
      next.part is :stretch(node)
        and @site.zones[leg.zone].passes(@site.zones[leg.zone].mouths[leg.to], node)
    } else {
      is_on_leg(@site.value, @settings, next, leg)
    }
  }

  zone = position.zone
  tree = @site.zones[zone]
  proof {
    unfold is_on_leg(@site.value, @settings, position, leg)
    prove tree.is_tree()
    if position.phase is :sucking {
      layout.passes_parent(tree, tree.mouths[leg.from], position.node())
    }

    if position.phase is :pushing and position.node() != tree.mouths[leg.to] {
      branch = tree.branch_toward(position.node(), tree.mouths[leg.to])
      prove tree.nodes[branch].parent == position.node()
      prove @settings.get(Diverter { zone, node: position.node() }) == branch
    }
  }

  match (position.phase, position.part) {
    (:aligning, _) => :tube(Position { ..position, phase: :sucking })
    (:sucking, :stretch(node)) if node == routes.junction(@site.value, leg) => {
      :tube(Position { ..position, phase: :reversing })
    }
    (:sucking, :stretch(node)) => {
      parent = tree.parent_of(node)
      if @settings[Diverter { zone, node: parent }] != node { panic("a carrier hit a closed port") }
      :tube(Position { ..position, part: :diverter(parent) })
    }
    (:sucking, :diverter(node)) => :tube(Position { ..position, part: :stretch(node) })
    (:reversing, _) => :tube(Position { ..position, phase: :pushing })
    (:pushing, :stretch(node)) => {
      if tree.nodes[node].dock is some(dock) { return :dock(dock) }
      :tube(Position { ..position, part: :diverter(node) })
    }
    (:pushing, :diverter(node)) => {
      :tube(Position { ..position, part: :stretch(@settings[Diverter { zone, node }]) })
    }
  }
}

// Points every diverter between a zone's blower and a mouth toward that mouth.
fn align(edit settings: Map<Diverter, NodeId>, site: Layout, zone: ZoneId, mouth: NodeId) {
  proved require Int(zone) < site.zones.size
  spec tree = site.zones[zone]
  proved require tree.is_tree(), Int(mouth) < tree.nodes.size
  claim never panics
  claim is_aligned(tree, settings, zone, mouth)
  claim every diverter: Diverter {
    diverter.zone == zone or settings.get(diverter) == (old settings).get(diverter)
  }

  var node = mouth
  while site.zones[zone].nodes[node].parent is some(parent) {
    invariant every outer: NodeId {
      if tree.passes(mouth, outer) and not tree.passes(node, outer) {
        tree.nodes[outer].parent is some(turned)
          and turned >= node
          and settings.get(Diverter { zone, node: turned }) == outer
      }
    }

    settings[Diverter { zone, node: parent }] = node
    node = parent
  }
}
