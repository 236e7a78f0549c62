import ./fixtures { ask, field, hospital, land_loads, ring, rows, send, state_of, value_of }
import ./network { Network }

test "a closed station's reserve can be set, and CLOSE and OPEN leave it as it is" {
  var network = Network(hospital)
  expect ask(edit network, "RESERVE icu off") == "OK"
  requests = ["CLOSE icu surgery", "RESERVE icu on"]
  for at in each([0, 1], [1, 0]) { expect ask(edit network, requests[at]) == ["OK 0", "OK"][at] }
  expect rows(edit network, "STATIONS")[4]
    == "station=icu zone=acute empties=2 wanted=0 holding=0 incoming=0 places=3 reserved=1"
      + " state=closed forward=surgery"

  expect ask(edit network, "OPEN icu") == "OK"
  expect rows(edit network, "STATIONS")[4]
    == "station=icu zone=acute empties=2 wanted=2 holding=0 incoming=0 places=3 reserved=1"
  expect ask(edit network, "STATIONS").count("reserved") == 1
}

test "FULL lists a bin that has only its reserved place left, or none" {
  var network = Network(hospital)
  expect ask(edit network, "RESERVE icu on") == "OK"
  for listed in ["", "2", "3"] {
    send(edit network, "storeroom any icu stat")
    network.advance(100s)
    expect rows(edit network, "FULL").map(row => value_of(row, "holding")).join(" ") == listed
  }
}

test "a bin with one place can't have a reserve, so a routine load still gets in" {
  var network = Network(ring())
  expect ask(edit network, "RESERVE s0 on") == "ERR bin_too_small"
  expect not ask(edit network, "STATIONS").contains("reserved")
  load = send(edit network, "t0 any s0 routine")
  network.advance(100s)
  expect field(network, load, "state") == "delivered"
  expect ask(edit network, "RESERVE s0 off") == "OK"
}

test "a bin's last place is kept for a stat load" {
  var network = Network(hospital)
  expect ask(edit network, "RESERVE oncology on") == "OK"
  for urgency in ["routine", "urgent"] { send(edit network, "storeroom any oncology {urgency}") }
  expect ask(edit network, "FULL") == "OK 0"
  network.advance(100s)
  expect state_of(network, 2) == "state=waiting at=rack:storeroom reason=no_room:oncology"
  expect rows(edit network, "FULL")
    == ["station=oncology zone=wards empties=1 wanted=1 holding=1 incoming=0 places=2 reserved=1"]

  expect send(edit network, "pharmacy any oncology stat") == 3
  network.advance(55s)
  expect state_of(network, 3) == "state=delivered ended=155.000"
  expect field(network, 2, "reason") == "no_room:oncology"
  expect rows(edit network, "UNLOAD oncology") == ["carrier=1", "carrier=13"]
  expect field(network, 2, "state") == "moving"
}

test "a long wait doesn't win the last place, but turning the reserve off gives it up at once" {
  var network = Network(hospital)
  expect ask(edit network, "RESERVE maternity on") == "OK"
  for _ in 0..2 { send(edit network, "storeroom any maternity routine") }
  network.advance(400s)
  expect ask(edit network, "RESERVE maternity on") == "OK"
  expect state_of(network, 2) == "state=waiting at=rack:storeroom reason=no_room:maternity"

  expect ask(edit network, "RESERVE maternity off") == "OK"
  expect rows(edit network, "STATIONS")[6]
    == "station=maternity zone=wards empties=2 wanted=2 holding=1 incoming=1 places=2"
  expect ask(edit network, "FULL") == "OK 0"
  network.advance(100s)
  expect state_of(network, 2) == "state=delivered ended=448.750"
}

test "journeys that have left keep their places when the reserve is turned on" {
  var network = Network(hospital)
  for from in ["storeroom", "maternity"] { send(edit network, "{from} any oncology routine") }
  expect ask(edit network, "RESERVE oncology on") == "OK"
  send(edit network, "pharmacy any oncology stat")
  network.advance(200s)
  expect state_of(network, 2) == "state=delivered ended=16.375"
  expect state_of(network, 1) == "state=delivered ended=51.875"
  expect state_of(network, 3) == "state=waiting at=rack:pharmacy reason=no_room:oncology"
}

fn with_only_the_reserved_place_at_oncology() -> Network {
  var network = Network(hospital)
  expect ask(edit network, "RESERVE oncology on") == "OK"
  land_loads(edit network, "oncology")
  network
}

test "only a stat load is redirected or forwarded into the last place" {
  var network = with_only_the_reserved_place_at_oncology()
  send(edit network, "storeroom any icu urgent")
  send(edit network, "maternity any icu stat")
  expect ask(edit network, "REDIRECT 2 oncology") == "ERR no_room"
  if each(false, true) {
    expect ask(edit network, "REDIRECT 3 oncology") == "OK to=oncology"
  }

  expect rows(edit network, "CLOSE icu oncology") == ["journey=2"]

  network.advance(100s)
  expect state_of(network, 3) == "state=delivered ended=125.625 asked=icu"
  expect state_of(network, 2) == "state=delivered ended=144.875"
  expect field(network, 3, "to") == "oncology" and field(network, 2, "to") == "icu"
}

test "CLOSE forwards loads until only the stand-in's reserved place is left" {
  var network = Network(hospital)
  expect ask(edit network, "RESERVE oncology on") == "OK"
  for from in ["storeroom", "maternity"] { send(edit network, "{from} any icu urgent") }
  expect rows(edit network, "CLOSE icu oncology") == ["journey=2"]
}

test "no empty is sent into the last place" {
  var network = with_only_the_reserved_place_at_oncology()
  expect ask(edit network, "REMOVE 30") == "OK"
  expect ask(edit network, "JOURNEYS") == "OK 0"
  network.advance(100s)
  expect ask(edit network, "JOURNEYS") == "OK 0"
  expect ask(edit network, "RESERVE oncology off") == "OK"
  expect ask(edit network, "JOURNEY 2")
    .contains("carrier=29 from=pediatrics to=oncology urgency=urgent load=empty")
}

test "an empty that can't get past a reserve goes to another station that's short" {
  var network = with_only_the_reserved_place_at_oncology()
  for line in ["REMOVE 30", "REMOVE 22", "ADD lab"] { _ = ask(edit network, line) }
  expect field(network, 2, "to") == "icu"
}

test "a place on which one ahead in line has first call isn't free, so the next is the last" {
  var network = Network(hospital)
  expect ask(edit network, "RESERVE oncology on") == "OK"
  under_way = send(edit network, "storeroom any icu routine")
  first = send(edit network, "storeroom any oncology {each("stat", "urgent")}")
  next = send(edit network, "maternity any oncology routine")
  expect field(network, first, "reason") == "zone_busy:stores"
  expect field(network, next, "reason") == "no_room:oncology"
  expect ask(edit network, "REDIRECT {under_way} oncology") == "ERR no_room"
  expect ask(edit network, "CANCEL {first}") == "OK"
  expect field(network, next, "state") == "moving"
}

test "a load that a reserve holds keeps no bay for itself" {
  var network = Network(ring())
  expect ask(edit network, "RESERVE t1 on") == "OK"
  send(edit network, "s1 any t1 routine")
  network.advance(100s)
  held = send(edit network, "t0 any t1 urgent")
  other = send(edit network, "t0 any s1 routine")
  expect field(network, held, "reason") == "no_room:t1"
  expect field(network, other, "state") == "moving"
}
