import ./fixtures { dock, hospital, random_layout, ring }
import ./layout_file

fn describe(site: Layout, from: Str, to: Str) -> List<Text> {
  between(site, dock(from, site), dock(to, site)).map(
    leg => "{site.zones[leg.zone].name}: {site.docks[leg.from].name} {site.docks[leg.to].name}"
  )
}

test "a route has a leg for each zone that it crosses" {
  expect describe(hospital, "storeroom", "lab") == ["stores: storeroom lab"]
  expect describe(hospital, "storeroom", "icu")
    == ["stores: storeroom stores-bay", "trunk: stores-bay acute-bay", "acute: acute-bay icu"]
}

test "a route takes the shorter way around a ring" {
  expect describe(ring(), "s0", "s2") == ["z0: s0 b0", "z1: b0 b1", "z2: b1 s2"]
  expect describe(ring(), "s0", "s3") == ["z0: s0 b4", "z4: b4 b3", "z3: b3 s3"]
}

test "a second bay between the same two zones is never used" {
  text = """
    zone a
    diverter da on a 4m
    station sa on da 4m bin 1 empties 0
    zone b
    diverter db on b 4m
    station sb on db 4m bin 1 empties 0
    bay first on da 90m and db 90m places 1
    bay second on db 4m and da 4m places 9
    """
  site = layout_file.parse(text)
  expect describe(site, "sa", "sb") == ["a: sa first", "b: first sb"]
  expect describe(site, "sb", "sa") == ["b: sb first", "a: first sa"]
}

// Counts the fewest bays between two zones, from the list of bays alone.
fn fewest_bays(site: Layout, from: ZoneId, to: ZoneId) -> Int {
  var reached = Set.of([from]), bays = 0
  while not reached.has(to) {
    nearer = copy reached
    for each in site.docks {
      :bay(one, other) = each.kind else continue
      if nearer.has(one) or nearer.has(other) { reached.extend([one, other]) }
    }

    bays += 1
  }

  bays
}

test "in any layout, a route joins its two stations through as few bays as possible" (seed: u64) {
  site = random_layout(seed)
  for from in site.stations() {
    for to in site.stations() {
      legs = between(site, from, to)
      expect [from] + legs.map(leg => leg.to) == legs.map(leg => leg.from) + [to]
      expect legs.all(leg => [leg.from, leg.to].all(end => site.zones[leg.zone].mouths.has(end)))
      expect legs.size == fewest_bays(site, site.zone_of(from), site.zone_of(to)) + 1
    }
  }
}

test "from a bay, a route takes the shorter way out, or else the one that was planned" (seed: u64) {
  site = random_layout(seed)
  for bay in site.bays() {
    :bay(one, other) = site.docks[bay].kind else panic("expected a bay")
    for (planned, back) in [(one, other), (other, one)] {
      for to in site.stations() {
        legs = from_bay(site, bay, planned, to)
        expect [bay] + legs.map(leg => leg.to) == legs.map(leg => leg.from) + [to]
        expect legs.all(leg => [leg.from, leg.to].all(end => site.zones[leg.zone].mouths.has(end)))
        ahead = fewest_bays(site, planned, site.zone_of(to))
        behind = fewest_bays(site, back, site.zone_of(to))
        expect legs.size == min(ahead, behind) + 1
        expect legs[0].zone == if behind < ahead { back } else { planned }
      }
    }
  }
}

fn junction_name(from: Str, to: Str) -> Text {
  leg = between(hospital, dock(from), dock(to))[0]
  hospital.zones[leg.zone].nodes[junction(hospital, leg)].name
}

test "the junction is the outermost diverter that both docks are behind" {
  expect junction_name("pharmacy", "lab") == "stores-2"
  expect junction_name("lab", "storeroom") == "stores-1"
  expect junction_name("storeroom", "lab") == "stores-1"
}
