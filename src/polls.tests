import ./fixtures { ask, field, hospital, land_loads, rows, send, state_of, value_of }
import ./network { Network }
import ./rush { Rush }

// Lands one load in a station's bin, and sends it another that a jam will catch.
fn land_one_and_jam_one(edit network: Network, station: Str) {
  land_loads(edit network, station)
  expect ask(edit network, "JAM stores-1/storeroom") == "OK"
  send(edit network, "storeroom any {station} routine")
  expect ask(edit network, "FULL") == "OK 0"  // No carrier is missing yet.
  network.advance(30s)
}

test "FULL lists a bin whose other place is booked by a missing carrier" {
  var network = Network(hospital)
  land_one_and_jam_one(edit network, "oncology")
  expect send(edit network, "maternity any oncology stat") == 3
  expect field(network, 3, "reason") == "no_room:oncology"
  expect rows(edit network, "FULL")
    == ["station=oncology zone=wards empties=1 wanted=1 holding=1 incoming=1 places=2"]

  expect rows(edit network, "UNLOAD oncology") == ["carrier=1"]
  expect field(network, 3, "state") == "moving"
  expect ask(edit network, "FULL") == "OK 0"
}

test "FULL lists a bin that a missing carrier leaves with only its reserved place" {
  var network = Network(hospital)
  expect ask(edit network, "RESERVE icu on") == "OK"
  land_one_and_jam_one(edit network, "icu")
  expect rows(edit network, "FULL")
    == ["station=icu zone=acute empties=2 wanted=2 holding=1 incoming=1 places=3 reserved=1"]

  expect rows(edit network, "UNLOAD icu") == ["carrier=1"]
  expect ask(edit network, "FULL") == "OK 0"
}

test "FULL lists a bin whose other place is booked from a bay, until that carrier is removed" {
  var network = Network(hospital)
  land_loads(edit network, "oncology")
  expect ask(edit network, "JAM wards-1/maternity") == "OK"
  expect send(edit network, "storeroom any oncology routine") == 2
  send(edit network, "maternity any pediatrics routine")
  network.advance(100s)
  expect state_of(network, 2) == "state=waiting at=bay:wards-bay reason=zone_blocked:wards"
  expect rows(edit network, "FULL")
    == ["station=oncology zone=wards empties=1 wanted=1 holding=1 incoming=1 places=2"]

  expect ask(edit network, "REMOVE 2") == "OK"
  expect state_of(network, 2) == "state=removed ended=200.000"
  expect ask(edit network, "FULL") == "OK 0"
  expect rows(edit network, "BAYS").all(row => row.contains("holding=0 incoming=0"))
}

test "behind a jam, FULL lists each bin whose unloading a load is waiting for, and no empty one" (
  seed: u64,
) {
  var rush = Rush(seed)
  if rush.rng.chance(0.5) { _ = rush.reserve_all() }
  rush.warm_up()
  rush.block_a_zone()
  for to in rush.stations() {
    for _ in 0..3 {
      rush.load(rush.other_station(to, is_near: true), to, :urgent)
    }
  }

  rush.network.advance(1h)
  full = rows(edit rush.network, "FULL")
  for row in rows(edit rush.network, "STATIONS") {
    reason = "reason=no_room:{value_of(row, "station")}"
    if value_of(row, "holding") == "0" {
      expect not full.has(row)
    } else if rows(edit rush.network, "JOURNEYS").any(journey => journey.ends_with(reason)) {
      expect full.has(row)
    }
  }
}
