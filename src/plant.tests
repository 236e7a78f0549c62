import ./fixtures { dock, hospital }

fn route(from: Str, to: Str) -> List<Leg> { routes.between(hospital, dock(from), dock(to)) }

// Adds a carrier and launches it.
fn Plant.start(edit self, from: Str, to: Str) -> CarrierId {
  id = @add(dock(from))
  @launch(id, route(from, to))
  id
}

// Runs a carrier until it lands, and returns each position that it had.
fn Plant.finish_leg(edit self, id: CarrierId) -> ignorable List<Text> {
  var positions = List<Text>()
  while @carriers[id].place is :tube(Position { zone, part, phase }) {
    name = match part {
      :stretch(node) => hospital.stretch_name(Stretch { zone, node })
      :diverter(node) => hospital.zones[zone].nodes[node].name
    }

    positions.push("{phase} {name}")
    @step(id)
  }

  positions
}

test "a carrier is sucked back past its junction, and then pushed outward" {
  var plant = Plant(hospital)
  id = plant.start("storeroom", "lab")
  expect plant.finish_leg(id) == [
    "aligning stores-1/storeroom",
    "sucking stores-1/storeroom",
    "sucking stores-1",
    "sucking stores/stores-1",
    "reversing stores/stores-1",
    "pushing stores/stores-1",
    "pushing stores-1",
    "pushing stores-1/stores-2",
    "pushing stores-2",
    "pushing stores-2/lab",
  ]
  expect plant.carriers[id] == Carrier { place: :dock(dock("lab")) }
}

test "a carrier goes no nearer the blower than it has to" {
  var plant = Plant(hospital)
  positions = plant.finish_leg(plant.start("pharmacy", "lab"))
  expect positions.size == 8 and positions[4] == "reversing stores-1/stores-2"
}

test "a carrier gets from every station to every other" {
  (from, to) = (DockId(each(0..9)), DockId(each(0..9)))
  if from == to { return }

  var plant = Plant(hospital)
  id = plant.add(from)
  legs = routes.between(hospital, from, to)
  for done in 0..legs.size {
    plant.launch(id, legs[done..])
    plant.finish_leg(id)
  }

  expect plant.carriers[id] == Carrier { place: :dock(to) }
}

test "a busy zone refuses a second carrier, while other zones carry on" {
  var plant = Plant(hospital)
  first = plant.start("storeroom", "lab")
  (second, elsewhere) = (plant.add(dock("pharmacy")), plant.add(dock("icu")))
  expect not plant.can_launch(second, route("pharmacy", "storeroom"))
  expect plant.can_launch(elsewhere, route("icu", "surgery"))
  expect not plant.can_launch(elsewhere, route("emergency", "surgery"))

  plant.finish_leg(first)
  expect plant.can_launch(second, route("pharmacy", "storeroom"))
}

test "a launch needs a place in every bay on the way, and in the bin at the end" {
  var plant = Plant(hospital)
  for _ in 0..2 { plant.finish_leg(plant.start("storeroom", "oncology")) }

  // Those two are still in the first bay, but have booked all of wards-bay and of oncology's bin.
  (far, near) = (plant.add(dock("storeroom")), plant.add(dock("maternity")))
  expect not plant.can_launch(far, route("storeroom", "maternity"))
  expect not plant.can_launch(near, route("maternity", "oncology"))
  expect plant.can_launch(far, route("storeroom", "icu"))

  plant.remove(CarrierId(1))
  expect plant.can_launch(far, route("storeroom", "oncology"))
}

test "a full bin has room again once a carrier is shelved" {
  var plant = Plant(hospital)
  for _ in 0..2 { plant.finish_leg(plant.start("maternity", "oncology")) }
  id = plant.add(dock("maternity"))
  expect not plant.can_launch(id, route("maternity", "oncology"))

  plant.shelve(CarrierId(1))
  expect plant.can_launch(id, route("maternity", "oncology"))
}
