import ./fixtures { dock, hospital }

type Rig { plant: Plant = Plant(hospital), blowers: Blowers = Blowers {} }

fn Rig.start(edit self, from: Str, to: Str, load: Load = :supplies) -> CarrierId {
  id = @plant.add(dock(from))
  @blowers.launch(edit @plant, id, routes.between(hospital, dock(from), dock(to)), load)
  id
}

fn Rig.run_until(edit self, limit: Duration) -> Event? { @blowers.run_until(edit @plant, limit) }

// From the storeroom to the lab is 24 + 1 + 4 m back, and 4 + 1 + 32 + 1 + 40 m out, or 107 m.
test "a leg takes its length at 8 m/s, and 2 s for each turn of the diverters" {
  var rig = Rig {}
  id = rig.start("storeroom", "lab", each(:supplies, :empty))
  expect rig.run_until(17s) is none and rig.blowers.now == 17s
  expect rig.run_until(1h) == :landed(id)
  expect rig.blowers.now == 4s + 107s / 8
}

test "a fragile load travels at 4 m/s" {
  var rig = Rig {}
  id = rig.start("storeroom", "lab", :fragile)
  expect rig.run_until(1h) == :landed(id)
  expect rig.blowers.now == 4s + 107s / 4
}

test "zones run side by side, and carriers land in order of time" {
  var rig = Rig {}
  (slow, quick) = (rig.start("storeroom", "lab"), rig.start("icu", "surgery"))
  expect rig.run_until(1h) == :landed(quick)
  expect rig.run_until(1h) == :landed(slow) and rig.blowers.now == 4s + 107s / 8
  expect rig.run_until(1h) is none and rig.blowers.runs.is_empty()
}
