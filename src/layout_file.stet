// Reads a layout from its text, whose format README.md describes.
import ./layout { Dock, DockId, Layout, Meters, Node, NodeId, Places, Stock, Zone, ZoneId }
import ./routes

const max_zones = 64
const max_names = 2_000
const max_name_size = 40

pub const hospital: Str = embed "hospital.layout"

pub table Problem  | message: Literal {
  bad_line         | "expected a zone, a diverter, a station or a bay, as in README.md"
  bad_name         | "a name has up to 40 lower-case letters, digits and hyphens, and isn't just -"
  repeated_name    | "this name is already in use"
  too_many_names   | "a layout has at most 2,000 names"
  too_many_zones   | "a layout has at most 64 zones"
  too_many_empties | "a layout has at most 2,000 empties in all"
  bad_length       | "a length is from 4m to 10000m"
  bad_places       | "a bin or a bay has from 1 to 1000 places"
  bad_stock        | "a station has from 0 to 1000 empties"
  unknown_diverter | "expected a diverter from an earlier line"
  blower_taken     | "only one diverter can be on a zone's blower"
  bay_in_one_zone  | "a bay has to join two different zones"
  unreachable_zone | "no bays lead from this zone to the first one"
  no_stations      | "there are no stations"
}

// There's no line number if the layout as a whole is at fault.
pub data InvalidLayout { line_number: Int?, problem: Problem }

pub InvalidLayout is Shown {
  fn text(self) -> LogLine {
    number = @line_number else return "the layout: {@problem.message}"
    "line {number} of the layout: {@problem.message}"
  }
}

pub fn parse(text: Str) -> Layout {
  claim if succeeds { result.is_sound() and result.has_a_station() }

  var builder = Builder {}
  for index, line in text.lines() {
    line_number = index + 1
    (content, _) = line.cut('#')
    builder.add_line(content.words().list(), line_number) catch problem {
      fail InvalidLayout { line_number, problem }
    }
  }

  routes.find_exits(edit builder.layout)
  for index, zone in builder.layout.zones {
    if index > 0 and not zone.exits.has(ZoneId(0)) {
      fail InvalidLayout { line_number: builder.zone_lines[index], problem: :unreachable_zone }
    }
  }

  if builder.layout.stations().is_empty() {
    fail InvalidLayout { line_number: none, problem: :no_stations }
  }

  spec site = builder.layout
  prove every from: ZoneId {
    every to: ZoneId {
      if Int(from) < site.zones.size and Int(to) < site.zones.size { site.reaches(from, to) }
    }
  } by {
    // A zone reaches itself, so the first zone reaches it, and so does every other.
    routes.reaches_by_first(site, to, to)
    routes.reaches_by_first(site, from, to)
  }

  builder.layout
}

type Builder {
  layout: Layout = Layout {},
  names: Set<Text> = Set(),
  diverters: Map<Text, (ZoneId, NodeId)> = Map(),
  zone_lines: List<Int> = [],
  total_stock: Int = 0,
}

spec fn Builder.is_sound_so_far(self) -> Bool {
  @layout.has_trees()
    and @layout.has_mouths()
    and every zone in @layout.zones { zone.exits.is_empty() }
    and every _, (zone, node) in @diverters {
      Int(zone) < @layout.zones.size
        and Int(node) < @layout.zones[zone].nodes.size
        and @layout.zones[zone].nodes[node].dock is none
    }
}

fn Builder.add_line(edit self, words: [Str], line_number: Int) {
  proved require @is_sound_so_far()
  claim if succeeds { @is_sound_so_far() }

  match words {
    [] => {}
    ["zone", name] => @add_zone(name, line_number)
    ["diverter", name, "on", parent, length] => @add_diverter(name, parent, length)
    ["station", name, "on", parent, length, "bin", places, "empties", stock] => {
      zone = @add_mouth(name, parent, length)
      @add_dock(name, places, :station(zone, @add_stock(stock)))
    }
    ["bay", name, "on", parent, length, "and", other_parent, other_length, "places", places] => {
      zone = @add_mouth(name, parent, length)
      other_zone = @add_mouth(name, other_parent, other_length)
      if zone == other_zone { fail Problem.bay_in_one_zone }
      @add_dock(name, places, :bay(zone, other_zone))
    }
    else => fail Problem.bad_line
  }
}

fn Builder.add_name(edit self, name: Str) {
  is_plain = name.bytes.all(byte => byte is 'a'..='z' | '0'..='9' | '-')
  if not is_plain or name.size > max_name_size { fail Problem.bad_name }
  if name == "-" { fail Problem.bad_name }  // DIVERTERS shows this for one that points nowhere.
  if not @names.add(name) { fail Problem.repeated_name }
  if @names.size > max_names { fail Problem.too_many_names }
}

fn Builder.add_zone(edit self, name: Str, line_number: Int) {
  proved require @is_sound_so_far()
  claim @is_sound_so_far()

  @add_name(name)
  if @layout.zones.size >= max_zones { fail Problem.too_many_zones }
  @layout.zones.push(Zone { name })
  @zone_lines.push(line_number)
}

fn Builder.add_diverter(edit self, name: Str, parent_name: Str, length: Str) {
  proved require @is_sound_so_far()
  claim @is_sound_so_far()

  @add_name(name)
  (zone, parent) = @find_blower_or_diverter(parent_name)
  meters = parse_meters(length) else fail Problem.bad_length
  edit nodes = @layout.zones[zone].nodes
  @diverters[name] = (zone, NodeId(nodes.size))
  nodes.push(Node { name, parent, meters, dock: none })
}

fn Builder.find_blower_or_diverter(self, name: Str) -> (ZoneId, NodeId?) {
  if @diverters.get(name) is some((zone, node)) { return (zone, node) }
  at = @layout.zones.find_where(zone => zone.name == name) else fail Problem.unknown_diverter
  if not @layout.zones[at].nodes.is_empty() { fail Problem.blower_taken }
  (ZoneId(at), none)
}

// Adds a tube to the dock that will be added next, and returns that tube's zone.
fn Builder.add_mouth(edit self, name: Str, parent_name: Str, length: Str) -> ZoneId {
  proved require @is_sound_so_far()
  claim @is_sound_so_far(), @layout.docks == old @layout.docks
  claim if succeeds { @layout.docks.size < 1 << 32 }
  claim every next: DockId {
    every each: ZoneId {
      if succeeds and Int(next) == @layout.docks.size {
        @layout.opens_into(next, each) == (each == result or (old @layout).opens_into(next, each))
      }
    }
  }

  (zone, parent) = @diverters.get(parent_name) else fail Problem.unknown_diverter
  meters = parse_meters(length) else fail Problem.bad_length
  dock = DockId(@layout.docks.size)
  edit tree = @layout.zones[zone]
  tree.mouths[dock] = NodeId(tree.nodes.size)
  tree.nodes.push(Node { name, parent, meters, dock })
  zone
}

fn Builder.add_stock(edit self, word: Str) -> Stock {
  stock = parse_stock(word) else fail Problem.bad_stock
  @total_stock += stock
  if @total_stock > layout.max_carriers { fail Problem.too_many_empties }
  stock
}

fn Builder.add_dock(edit self, name: Str, places: Str, kind: layout.DockKind) {
  @add_name(name)
  @layout.docks.push(Dock { name, places: parse_places(places) else fail Problem.bad_places, kind })
}

fn parse_meters(word: Str) -> Meters? {
  Meters.of(try (try word.strip_suffix("m")).parse_digits(10))
}

fn parse_places(word: Str) -> Places? { Places.of(try word.parse_digits(10)) }
fn parse_stock(word: Str) -> Stock? { Stock.of(try word.parse_digits(10)) }
