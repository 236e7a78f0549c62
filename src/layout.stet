// The fixed shape of a tube network.
//
// Each zone is a tree, with its blower above the root. The forks are diverters and the leaves are
// docks, where a carrier can come to rest. A station's receiving bin is a dock in one zone, and a
// holding bay is a dock that two zones share.

part proofs/layout

// How far a carrier is sucked past its junction, so that the diverter is clear to turn.
pub const overrun_meters = 4

pub const max_carriers = 2_000

pub type Meters = Int where overrun_meters <= it <= 10_000
pub type Places = Int where 1 <= it <= 1_000
pub type Stock = Int where 0 <= it <= 1_000

pub type ZoneId = index of Layout.zones
pub type DockId = index of Layout.docks
pub type NodeId = index of Zone.nodes

pub data Layout { zones: List<Zone> = [], docks: List<Dock> = [] }

pub data Zone {
  name: Text,
  nodes: List<Node> = [],               // Each node comes after its parent.
  mouths: Map<DockId, NodeId> = Map(),  // The node at which each dock opens into this zone.
  exits: Map<ZoneId, Exit> = Map(),     // The first step toward each other zone.
}

pub data Exit { bay: DockId, into: ZoneId, bays_in_all: Int }

// A diverter or a dock's mouth, with the stretch of tube that leads from it toward the blower.
pub data Node {
  name: Text,
  parent: NodeId?,  // This is none for the diverter next to the blower.
  meters: Meters,
  dock: DockId?,  // This is none for a diverter.
}

pub data Dock { name: Text, places: Places, kind: DockKind }

// A station's stock is the number of empties that it starts with, and would like to have.
pub type DockKind = station(zone: ZoneId, stock: Stock) | bay(ZoneId, ZoneId)

// The tube between a node and its parent.
pub data Stretch { zone: ZoneId, node: NodeId }

pub fn Zone.parent_of(self, node: NodeId) -> NodeId {
  @nodes[node].parent else panic("nothing goes beyond the diverter next to the blower")
}

pub fn Layout.zone_of(self, station: DockId) -> ZoneId {
  :station(zone, _) = @docks[station].kind else panic("expected a station")
  zone
}

pub fn Layout.bays_between(self, from: ZoneId, to: ZoneId) -> Int {
  if from == to { 0 } else { @zones[from].exits[to].bays_in_all }
}

pub fn Layout.stock_of(self, station: DockId) -> Stock {
  :station(_, stock) = @docks[station].kind else panic("expected a station")
  stock
}

pub fn Layout.is_station(self, dock: DockId) -> Bool {
  Int(dock) < @docks.size and @docks[dock].kind is :station(_, _)
}

pub spec fn Layout.has_a_station(self) -> Bool {
  any dock in @docks { dock.kind is :station(_, _) }
}

pub fn Layout.stations(self) -> List<DockId> {
  claim every dock: DockId { result.has(dock) == @is_station(dock) }

  @dock_ids().filter(dock => @is_station(dock))
}

pub fn Layout.bays(self) -> List<DockId> {
  @dock_ids().filter(dock => @docks[dock].kind is :bay(_, _))
}

fn Layout.dock_ids(self) -> List<DockId> { List.filled_by(@docks.size, index => DockId(index)) }

pub fn Layout.find_station(self, name: Str) -> DockId? {
  @stations().first_where(station => @docks[station].name == name)
}

pub fn Layout.stretches(self) -> List<Stretch> {
  var stretches = List<Stretch>()
  for zone: ZoneId, tree in @zones {
    for node: NodeId, _ in tree.nodes { stretches.push(Stretch { zone, node }) }
  }

  stretches
}

pub fn Layout.node(self, stretch: Stretch) -> read Node { @zones[stretch.zone].nodes[stretch.node] }

// A stretch is named for its ends, with the one nearer the blower first.
pub fn Layout.stretch_name(self, stretch: Stretch) -> Text {
  zone = @zones[stretch.zone]
  node = @node(stretch)
  inner = if node.parent is some(parent) { zone.nodes[parent].name } else { zone.name }
  "{inner}/{node.name}"
}

pub fn Layout.find_stretch(self, name: Str) -> Stretch? {
  @stretches().first_where(stretch => @stretch_name(stretch) == name)
}
