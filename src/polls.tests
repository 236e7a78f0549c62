import ./fixtures { ask, field, hospital, rows, send, state_of }
import ./network { Network }

// Lands one load in a station's bin, and sends it another that a jam will catch.
fn land_one_and_jam_one(edit network: Network, station: Str) {
  send(edit network, "storeroom any {station} routine")
  network.advance(100s)
  expect ask(edit network, "JAM stores-1/storeroom") == "OK"
  send(edit network, "storeroom any {station} routine")
  expect ask(edit network, "FULL") == "OK 0"  // No carrier is missing yet.
  network.advance(30s)
}

test "FULL lists a bin whose other place is booked by a missing carrier" {
  var network = Network(hospital)
  land_one_and_jam_one(edit network, "oncology")
  expect send(edit network, "maternity any oncology stat") == 3
  expect field(network, 3, "reason") == "no_room:oncology"
  expect rows(edit network, "FULL")
    == ["station=oncology zone=wards empties=1 wanted=1 holding=1 incoming=1 places=2"]

  expect rows(edit network, "UNLOAD oncology") == ["carrier=1"]
  expect field(network, 3, "state") == "moving"
  expect ask(edit network, "FULL") == "OK 0"
}

test "FULL lists a bin that a missing carrier leaves with only its reserved place" {
  var network = Network(hospital)
  expect ask(edit network, "RESERVE icu on") == "OK"
  land_one_and_jam_one(edit network, "icu")
  expect rows(edit network, "FULL")
    == ["station=icu zone=acute empties=2 wanted=2 holding=1 incoming=1 places=3 reserved=1"]

  expect rows(edit network, "UNLOAD icu") == ["carrier=1"]
  expect ask(edit network, "FULL") == "OK 0"
}

test "FULL lists a bin whose other place is booked from a bay, until that carrier is removed" {
  var network = Network(hospital)
  send(edit network, "storeroom any oncology routine")
  network.advance(100s)
  expect ask(edit network, "JAM wards-1/maternity") == "OK"
  expect send(edit network, "storeroom any oncology routine") == 2
  send(edit network, "maternity any pediatrics routine")
  network.advance(100s)
  expect state_of(network, 2) == "state=waiting at=bay:wards-bay reason=zone_blocked:wards"
  expect rows(edit network, "FULL")
    == ["station=oncology zone=wards empties=1 wanted=1 holding=1 incoming=1 places=2"]

  expect ask(edit network, "REMOVE 2") == "OK"
  expect state_of(network, 2) == "state=removed ended=200.000"
  expect ask(edit network, "FULL") == "OK 0"
  expect rows(edit network, "BAYS").all(row => row.contains("holding=0 incoming=0"))
}
