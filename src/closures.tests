import ./fixtures {
  ask, field, hospital, land_loads, ring, rows, send, state_of, time_of, value_of,
}
import ./network { Network }
import ./rush { Rush }

test "a closed station gives up all its empties, and wants them again once it's open" {
  var network = Network(hospital)
  expect ask(edit network, "CLOSE oncology") == "OK 0"
  expect ask(edit network, "REMOVE 28") == "OK"
  expect ask(edit network, "JOURNEY 1").contains("carrier=30 from=oncology to=pediatrics")
  network.advance(100s)
  expect ask(edit network, "JOURNEYS") == "OK 0"
  expect rows(edit network, "STATIONS")[8]
    == "station=oncology zone=wards empties=0 wanted=0 holding=0 incoming=0 places=2"
      + " state=closed forward=-"

  expect ask(edit network, "OPEN oncology") == "OK"
  expect ask(edit network, "JOURNEY 2").contains("to=oncology urgency=urgent load=empty")
  network.advance(100s)
  expect rows(edit network, "STATIONS")[8]
    == "station=oncology zone=wards empties=1 wanted=1 holding=0 incoming=0 places=2"
}

test "CLOSE lists the journeys that have left, which land, and the rest wait until OPEN" {
  var network = Network(hospital)
  for from in ["storeroom", "maternity", "pharmacy"] { send(edit network, "{from} any icu stat") }
  expect rows(edit network, "CLOSE icu") == ["journey=1", "journey=2"]
  expect field(network, 3, "reason") == "closed:icu"
  network.advance(10m)
  for id in [1, 2] { expect field(network, id, "state") == "delivered" }
  expect state_of(network, 3) == "state=waiting at=rack:pharmacy reason=closed:icu"

  expect ask(edit network, "OPEN icu") == "OK"
  network.advance(10m)
  expect field(network, 3, "state") == "delivered"
}

test "a closed station can still send, and be unloaded" {
  var network = Network(hospital)
  for _ in 0..2 { send(edit network, "storeroom any oncology routine") }
  for _ in 0..2 { _ = ask(edit network, "ADD storeroom") }  // Or it would get oncology's empty.
  network.advance(10m)
  expect ask(edit network, "CLOSE oncology") == "OK 0"
  load = send(edit network, "oncology any lab routine")
  network.advance(10m)
  expect field(network, load, "state") == "delivered"
  expect rows(edit network, "FULL")[0]
    .ends_with("wanted=0 holding=2 incoming=0 places=2 state=closed forward=-")
  expect rows(edit network, "UNLOAD oncology") == ["carrier=1", "carrier=2"]
}

test "a journey for a closed station shows that reason, even behind a jam" {
  var network = Network(hospital)
  expect ask(edit network, "JAM acute-2/surgery") == "OK"
  send(edit network, "icu any surgery routine")
  network.advance(1m)
  held = send(edit network, "lab any icu stat")
  expect ask(edit network, "CLOSE icu") == "OK 0"
  expect field(network, held, "reason") == "closed:icu"
  expect ask(edit network, "OPEN icu") == "OK"
  expect field(network, held, "reason") == "zone_blocked:acute"
}

test "a journey for a closed station has first call on no place" {
  var network = Network(ring())
  send(edit network, "t0 any s0 routine")
  send(edit network, "t0 any s1 stat")
  routine = send(edit network, "t1 any t0 routine")
  expect field(network, routine, "reason") == "no_room:b0"
  expect ask(edit network, "CLOSE s1") == "OK 0"
  expect field(network, routine, "state") == "moving"
}

test "only a bad request, station or journey is refused before a closed station is" {
  var network = Network(hospital)
  for _ in 0..2 { send(edit network, "icu any surgery routine") }
  send(edit network, "emergency any icu routine")
  expect ask(edit network, "CANCEL 3") == "OK"
  expect ask(edit network, "CLOSE icu") == "OK 0"
  expect ask(edit network, "CLOSE surgery") == "OK 1\njourney=1"
  for (line, refusal) in [
    ("SEND lab any icu soon", "bad_arguments"),
    ("SEND morgue any icu stat", "unknown_station"),
    ("REDIRECT 99 icu", "unknown_journey"),
    ("REDIRECT 3 icu", "already_ended"),
    ("SEND icu any surgery stat", "station_closed"),  // It has no empties.
    ("SEND icu 1 icu stat", "station_closed"),
    ("SEND lab 99 icu stat", "station_closed"),
    ("REDIRECT 1 icu", "station_closed"),      // It's on its last leg.
    ("REDIRECT 2 icu", "station_closed"),      // That's its own station.
    ("REDIRECT 2 surgery", "station_closed"),  // That's its present destination.
  ] {
    expect ask(edit network, line) == "ERR {refusal}"
  }
}

test "a SEND follows the chain of stand-ins to the first that's open" {
  var network = Network(hospital)
  to_oncology = "SEND storeroom any oncology routine"
  for (line, reply) in [
    ("CLOSE oncology oncology", "ERR same_station"),
    ("CLOSE oncology wards-bay", "ERR unknown_station"),
    ("CLOSE oncology pediatrics", "OK 0"),
    ("CLOSE pediatrics oncology", "ERR station_closed"),
    ("CLOSE pediatrics maternity", "OK 0"),
    (to_oncology, "OK journey=1 carrier=1 to=maternity"),
    ("CLOSE maternity", "OK 1\njourney=1"),
    (to_oncology, "ERR station_closed"),
    ("OPEN pediatrics", "OK"),
    ("OPEN pediatrics", "OK"),
  ] {
    expect ask(edit network, line) == reply
  }

  expect state_of(network, 1).ends_with(" asked=oncology")
  reply = ask(edit network, to_oncology)
  expect reply.starts_with("OK") and reply.ends_with(" to=pediatrics")
}

test "a REDIRECT goes to the stand-in too, and same_station goes by that" {
  var network = Network(hospital)
  expect ask(edit network, "CLOSE icu surgery") == "OK 0"
  for _ in 0..2 { send(edit network, "surgery any lab routine") }
  expect ask(edit network, "REDIRECT 2 icu") == "ERR same_station"
  expect ask(edit network, "REDIRECT 1 icu") == "OK to=surgery"
  expect field(network, 1, "asked") == "lab"
  expect ask(edit network, "SEND icu 22 icu stat") == "OK journey=3 carrier=22 to=surgery"
}

test "closing a closed station starts afresh, unless it's refused" {
  var network = Network(hospital)
  for (line, reply, forward) in [
    ("CLOSE icu surgery", "OK 0", "surgery"),
    ("CLOSE icu icu", "ERR station_closed", "surgery"),
    ("CLOSE icu lab", "OK 0", "lab"),
    ("CLOSE icu", "OK 0", "-"),
  ] {
    expect ask(edit network, line) == reply
    expect rows(edit network, "STATIONS")[4].ends_with(" state=closed forward={forward}")
  }
}

test "CLOSE forwards each journey that it can, and one that starts at the stand-in waits" {
  var network = Network(hospital)
  for from in ["emergency", "storeroom", "pharmacy", "surgery"] {
    send(edit network, "{from} any icu {if from == "storeroom" { "urgent" } else { "routine" }}")
  }

  expect rows(edit network, "CLOSE icu surgery") == ["journey=1"]
  expect ask(edit network, "SEND lab any icu stat") == "OK journey=5 carrier=17 to=surgery"
  expect ask(edit network, "SEND surgery any icu stat") == "ERR same_station"
  expect rows(edit network, "STATIONS")[4]
    == "station=icu zone=acute empties=2 wanted=0 holding=0 incoming=1 places=3"
      + " state=closed forward=surgery"

  network.advance(400s)
  expect field(network, 1, "state") == "delivered" and field(network, 1, "to") == "icu"
  forwarded = [2, 5, 3]
  for id in forwarded {
    expect field(network, id, "state") == "delivered" and field(network, id, "to") == "surgery"
    expect state_of(network, id).ends_with(" asked=icu")
  }

  expect forwarded.map(id => time_of(network, id, "ended")).is_sorted()
  expect field(network, 4, "reason") == "closed:icu"
  expect ask(edit network, "OPEN icu") == "OK"
  network.advance(100s)
  expect state_of(network, 4) == "state=delivered ended=411.250"
    and field(network, 4, "to") == "icu"
}

test "a stand-in's last place goes to the first in line, and stays theirs after OPEN" {
  var network = Network(hospital)
  land_loads(edit network, "oncology")
  send(edit network, "storeroom any icu routine")
  send(edit network, "maternity any icu stat")
  expect rows(edit network, "CLOSE icu oncology") == ["journey=2"]
  if each(false, true) { expect ask(edit network, "OPEN icu") == "OK" }

  network.advance(100s)
  expect state_of(network, 3) == "state=delivered ended=125.625 asked=icu"
  expect state_of(network, 2) == "state=delivered ended=144.875"
  expect field(network, 3, "to") == "oncology" and field(network, 2, "to") == "icu"
}

test "a stat load that's forwarded before it leaves has first call on the stand-in's last place" {
  var network = Network(hospital)
  land_loads(edit network, "oncology")
  for urgency in ["routine", "stat"] { send(edit network, "storeroom any icu {urgency}") }
  expect rows(edit network, "CLOSE icu oncology") == ["journey=2"]
  network.advance(100s)
  expect field(network, 3, "state") == "delivered" and field(network, 3, "to") == "oncology"
}

test "a place that one forwarded carrier gives up is kept for a stat load, and not for the next" {
  var network = Network(ring(7))
  is_jammed = each(false, true)
  if is_jammed { expect ask(edit network, "JAM d0/s0") == "OK" }

  // The first load has booked b1, and the second is coming around the other way.
  send(edit network, "s0 any t3 urgent")
  send(edit network, "s5 any t3 routine")
  if is_jammed { network.advance(8s) }  // The first is now missing.
  stat = send(edit network, "s2 any s1 stat")
  expect field(network, stat, "reason") == "no_room:b1"

  // Now the first has no use for b1. The second would need it, to get to t1.
  expect rows(edit network, "CLOSE t3 t1") == ["journey=2"]
  expect field(network, stat, "state") == "moving"
}

test "a load that's waiting for a closed station is forwarded once its own station has a stand-in" {
  var network = Network(hospital)
  send(edit network, "emergency any icu routine")
  send(edit network, "surgery any icu stat")
  expect rows(edit network, "CLOSE icu surgery") == ["journey=1"]
  if each(true, false) { expect ask(edit network, "CLOSE surgery") == "OK 0" }
  expect state_of(network, 2) == "state=waiting at=rack:surgery reason=closed:icu"

  expect ask(edit network, "CLOSE surgery emergency") == "OK 0"
  expect field(network, 2, "to") == "emergency" and field(network, 2, "asked") == "icu"
  network.advance(100s)
  expect state_of(network, 1) == "state=delivered ended=16.375" and field(network, 1, "to") == "icu"
  expect state_of(network, 2) == "state=delivered ended=34.750 asked=icu"
  expect field(network, 2, "to") == "emergency"
}

type Ward = emergency | icu | surgery | lab
type Step = send(Ward, Ward) | redirect(Ward) | close(Ward, Ward?) | open(Ward) | wait

fn take_step(edit network: Network, step: Step) {
  request = match step {
    :send(from, to) => "SEND {from} any {to} urgent"
    :redirect(to) => "REDIRECT {network.parts.journeys.oldest_first().last()?.id else return} {to}"
    :close(station, some(stand_in)) => "CLOSE {station} {stand_in}"
    :close(station, none) => "CLOSE {station}"
    :open(station) => "OPEN {station}"
    :wait => return network.advance(10s)
  }

  _ = ask(edit network, request)
}

test "no load waits for a closed station while a new SEND between the two would be forwarded" (
  steps: List<Step>,
) {
  var network = Network(hospital)
  for from in Ward.all {
    for _ in 0..20 { _ = ask(edit network, "ADD {from}") }
    for to in Ward.all { take_step(edit network, :send(from, to)) }
  }

  for step in steps {
    take_step(edit network, step)
    for row in rows(edit network, "JOURNEYS").filter(row => row.contains("reason=closed:")) {
      var trial = copy network
      reply = ask(edit trial, "SEND {value_of(row, "from")} any {value_of(row, "to")} stat")
      expect not reply.starts_with("OK")
    }
  }
}

test "a journey that has left for another closed station isn't tried again" {
  var network = Network(hospital)
  land_loads(edit network, "oncology", count: 2)
  under_way = send(edit network, "storeroom any icu routine")
  expect rows(edit network, "CLOSE icu oncology") == ["journey={under_way}"]
  expect ask(edit network, "CLOSE oncology pediatrics") == "OK 0"
  expect field(network, under_way, "to") == "icu"
}

test "a load that's tried again has first call on the stand-in's last place, in its turn" {
  var network = Network(hospital)
  land_loads(edit network, "oncology")
  under_way = send(edit network, "storeroom any surgery urgent")
  send(edit network, "emergency any icu routine")
  (urgency, listed) = each<(Text, List<Text>)>(("stat", ["journey={under_way}"]), ("routine", []))
  waiting = send(edit network, "surgery any icu {urgency}")
  _ = rows(edit network, "CLOSE icu surgery")
  expect rows(edit network, "CLOSE surgery oncology") == listed
  expect field(network, waiting, "to") == "oncology"
}

test "a stand-in's last place goes to a load, though an empty is ahead of it in line" {
  var network = Network(hospital)
  send(edit network, "maternity any pediatrics routine")
  for station in ["maternity", "storeroom"] { _ = ask(edit network, "ADD {station}") }
  network.advance(100s)
  expect ask(edit network, "REMOVE 30") == "OK"
  expect ask(edit network, "JOURNEY 2").contains("from=storeroom to=oncology urgency=urgent")
  expect send(edit network, "emergency any oncology routine") == 3
  expect rows(edit network, "CLOSE oncology pediatrics") == ["journey=2"]

  network.advance(100s)
  expect state_of(network, 2) == "state=delivered ended=151.875"
  expect state_of(network, 3) == "state=delivered ended=178.625 asked=oncology"
  expect field(network, 2, "to") == "oncology" and field(network, 3, "to") == "pediatrics"
}

test "CLOSE forwards both an empty and a fragile load if the stand-in has room" {
  var network = Network(hospital)
  for line in ["ADD storeroom", "REMOVE 30"] { expect ask(edit network, line).starts_with("OK") }
  expect send(edit network, "emergency any oncology routine fragile") == 2
  expect ask(edit network, "CLOSE oncology pediatrics") == "OK 0"

  network.advance(200s)
  expect field(network, 1, "load") == "empty"
  for id in [1, 2] { expect field(network, id, "to") == "pediatrics" }
  expect state_of(network, 1) == "state=delivered ended=49.875 asked=oncology"
  expect state_of(network, 2) == "state=delivered ended=102.750 asked=oncology"
}

test "however many empties are on their way, CLOSE forwards a lone load that REDIRECT would" (
  seed: u64,
) {
  var rush = Rush(seed)
  stations = rush.stations()
  for ward in stations {
    var trial = copy rush
    store = rush.other_station(ward, is_near: false)
    for _ in 0..4 { _ = ask(edit trial.network, "ADD {trial.name(store)}") }
    _ = trial.clear_out(ward)
    trial.network.advance(125ms * rush.rng.below(80))
    load = trial.load(rush.other_station(ward, is_near: false), ward, :routine)
    trial.network.advance(125ms * rush.rng.below(40))
    for stand_in in stations.filter(station => station != ward) {
      var redirected = copy trial.network, closed = copy trial.network
      if ask(edit redirected, "REDIRECT {load} {trial.name(stand_in)}").starts_with("OK") {
        _ = rows(edit closed, "CLOSE {trial.name(ward)} {trial.name(stand_in)}")
        expect field(closed, load, "to") == trial.name(stand_in)
      }
    }
  }
}
