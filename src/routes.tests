import ./fixtures { dock, hospital, ring }

fn describe(site: Layout, from: Str, to: Str) -> List<Text> {
  between(site, dock(from, site), dock(to, site)).map(
    leg => "{site.zones[leg.zone].name}: {site.docks[leg.from].name} {site.docks[leg.to].name}"
  )
}

test "a route has a leg for each zone that it crosses" {
  expect describe(hospital, "storeroom", "lab") == ["stores: storeroom lab"]
  expect describe(hospital, "storeroom", "icu")
    == ["stores: storeroom stores-bay", "trunk: stores-bay acute-bay", "acute: acute-bay icu"]
}

test "a route takes the shorter way around a ring" {
  expect describe(ring(), "s0", "s2") == ["z0: s0 b0", "z1: b0 b1", "z2: b1 s2"]
  expect describe(ring(), "s0", "s3") == ["z0: s0 b4", "z4: b4 b3", "z3: b3 s3"]
}

fn junction_name(from: Str, to: Str) -> Text {
  leg = between(hospital, dock(from), dock(to))[0]
  hospital.zones[leg.zone].nodes[junction(hospital, leg)].name
}

test "the junction is the outermost diverter that both docks are behind" {
  expect junction_name("pharmacy", "lab") == "stores-2"
  expect junction_name("lab", "storeroom") == "stores-1"
  expect junction_name("storeroom", "lab") == "stores-1"
}
