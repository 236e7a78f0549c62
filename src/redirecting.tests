import ./fixtures { ask, field, hospital, incoming, land_loads, ring, rows, send, state_of }
import ./layout_file
import ./network { Network }

test "a carrier that's redirected to its sender turns back at its first bay" {
  var network = Network(hospital)
  send(edit network, "storeroom any icu stat fragile")
  expect ask(edit network, "REDIRECT 1 storeroom") == "OK to=storeroom"
  expect incoming(edit network) == "storeroom=1 stores-bay=1"

  network.advance(100s)
  expect ask(edit network, "JOURNEY 1")
    == "OK journey=1 carrier=1 from=storeroom to=storeroom urgency=stat load=fragile sent=0.000"
      + " state=delivered ended=33.000 asked=icu"
  expect rows(edit network, "UNLOAD storeroom") == ["carrier=1"]
  expect ask(edit network, "REDIRECT 1 icu") == "ERR already_ended"
}

test "a carrier that's waiting behind a jam can be sent elsewhere, but not back into it" {
  var network = Network(hospital)
  expect ask(edit network, "JAM acute-2/icu") == "OK"
  send(edit network, "emergency any icu routine")
  send(edit network, "storeroom any surgery stat")
  network.advance(100s)
  expect field(network, 1, "state") == "missing" and field(network, 2, "at") == "bay:acute-bay"
  expect ask(edit network, "REDIRECT 1 surgery") == "ERR too_late"
  expect ask(edit network, "REDIRECT 2 emergency") == "OK to=emergency"
  expect ask(edit network, "REDIRECT 2 maternity") == "OK to=maternity"
  expect ask(edit network, "REDIRECT 2 surgery") == "ERR zone_blocked"

  network.advance(100s)
  expect state_of(network, 2) == "state=delivered ended=135.500 asked=surgery"
  expect field(network, 2, "to") == "maternity" and field(network, 1, "state") == "missing"
}

test "a redirected carrier can't take a place on which one ahead of it has first call" {
  var network = Network(hospital)
  land_loads(edit network, "oncology")
  send(edit network, "storeroom any icu routine")
  send(edit network, "storeroom any oncology stat")
  expect field(network, 3, "reason") == "zone_busy:stores"
  expect ask(edit network, "REDIRECT 2 oncology") == "ERR no_room"
  expect ask(edit network, "REDIRECT 3 storeroom") == "ERR same_station"
  expect ask(edit network, "REDIRECT 3 lab") == "OK to=lab"
  expect ask(edit network, "REDIRECT 2 oncology") == "OK to=oncology"

  network.advance(100s)
  expect state_of(network, 3) == "state=delivered ended=127.625 asked=oncology"
  expect state_of(network, 2) == "state=delivered ended=151.875 asked=icu"
  expect field(network, 3, "to") == "lab" and field(network, 2, "to") == "oncology"
}

const triangle = """
  zone a
  diverter da on a 8m
  station lab on da 8m bin 2 empties 2
  zone b
  diverter db on b 8m
  station icu on db 8m bin 2 empties 0
  zone c
  diverter dc on c 8m
  station ward on dc 8m bin 2 empties 0
  bay ab on da 8m and db 8m places 1
  bay bc on db 8m and dc 8m places 1
  bay ca on dc 8m and da 8m places 1
  """

test "if both ways out of its bay are equally short, a carrier keeps on" {
  var network = Network(layout_file.parse(triangle))
  send(edit network, "lab any icu routine")
  expect ask(edit network, "REDIRECT 1 ward") == "OK to=ward"
  expect incoming(edit network) == "ward=1 ab=1 bc=1"
  network.advance(100s)
  expect state_of(network, 1) == "state=delivered ended=21.750 asked=icu"
}

test "naming a journey's present destination changes nothing, even on its last leg" {
  var network = Network(hospital)
  for _ in 0..2 { send(edit network, "storeroom any lab routine") }
  before = ask(edit network, "JOURNEYS")
  expect ask(edit network, "REDIRECT {each(1, 2)} lab") == "OK to=lab"
  expect ask(edit network, "JOURNEYS") == before
}

test "a row shows what was first asked for, unless that's where it's going, and ZONES never does" {
  var network = Network(hospital)
  send(edit network, "storeroom any icu routine")
  zones = ask(edit network, "ZONES")
  for to in ["surgery", "lab"] { expect ask(edit network, "REDIRECT 1 {to}") == "OK to={to}" }
  expect state_of(network, 1).ends_with("phase=aligning asked=icu")
  expect ask(edit network, "ZONES") == zones
  expect ask(edit network, "REDIRECT 1 icu") == "OK to=icu"
  expect state_of(network, 1).ends_with("phase=aligning")
}

test "a carrier that turns back needs a new place in the bay that it has just left" {
  var network = Network(ring())
  send(edit network, "s0 any s2 routine")
  network.advance(8s)
  is_taken = each(false, true)
  if is_taken { send(edit network, "t0 any t1 routine") }
  expect ask(edit network, "REDIRECT 1 s0") == if is_taken { "ERR no_room" } else { "OK to=s0" }
}

test "a missing carrier can be turned back through the zone that it's blocking" {
  var network = Network(hospital)
  expect ask(edit network, "JAM stores-1/stores-bay") == "OK"
  send(edit network, "storeroom any icu routine")
  network.advance(100s)
  expect ask(edit network, "REDIRECT 1 lab") == "OK to=lab"
  expect field(network, 1, "state") == "missing"
  expect ask(edit network, "CLEAR stores-1/stores-bay") == "OK"
  network.advance(100s)
  expect rows(edit network, "UNLOAD lab") == ["carrier=1"]
}

test "the places that a redirected carrier gives up go to the next in line at once" {
  var network = Network(ring())
  send(edit network, "s0 any s1 routine")
  next = send(edit network, "t1 any s1 routine")
  expect field(network, next, "reason") == "no_room:s1"
  expect ask(edit network, "REDIRECT 1 t1") == "OK to=t1"
  expect field(network, next, "state") == "moving"
}

test "an empty can be redirected, and its station is sent another" {
  var network = Network(hospital)
  for line in ["REMOVE 24", "ADD storeroom"] { _ = ask(edit network, line) }
  expect ask(edit network, "REDIRECT 1 maternity") == "OK to=maternity"
  network.advance(10m)
  expect field(network, 1, "state") == "delivered" and field(network, 1, "asked") == "surgery"
  expect field(network, 2, "from") == "maternity" and field(network, 2, "to") == "surgery"
}

test "only a more urgent load can take the place that a station with no empties is waiting to use" {
  var network = Network(hospital)
  land_loads(edit network, "oncology")
  (urgency, reply) = each(("routine", "ERR no_room"), ("stat", "OK to=oncology"))
  load = send(edit network, "maternity any icu {urgency}")
  expect ask(edit network, "REMOVE 30") == "OK"
  expect ask(edit network, "REDIRECT {load} oncology") == reply
}
