import ./fixtures { ask, field, hospital, rows, send, state_of, value_of }
import ./layout_file
import ./protocol

test "each station starts with its stock of empties" {
  var network = Network(hospital)
  expect rows(edit network, "STATIONS")[0]
    .starts_with("station=storeroom zone=stores empties=12 wanted=12")
  carriers = rows(edit network, "CARRIERS")
  expect carriers.size == 30 and carriers[29] == "carrier=30 at=rack:oncology"
}

test "carriers can be added, up to a limit" {
  var network = Network(hospital)
  for id in 31..=2_000 { expect ask(edit network, "ADD icu") == "OK carrier={id}" }
  expect ask(edit network, "ADD icu") == "ERR too_many_carriers"
  expect rows(edit network, "CARRIERS")[30] == "carrier=31 at=rack:icu"
}

test "a refused request is told why" {
  var network = Network(hospital)
  for (line, refusal) in [
    ("", "unknown_command"),
    ("add icu", "unknown_command"),
    ("ADD", "bad_arguments"),
    ("STATIONS now", "bad_arguments"),
    ("SEND storeroom any icu", "bad_arguments"),
    ("SEND storeroom any icu soon", "bad_arguments"),
    ("SEND storeroom any icu stat frgaile", "bad_arguments"),
    ("SEND storeroom -1 icu stat", "bad_arguments"),
    ("SEND storeroom any acute-bay stat", "unknown_station"),
    ("SEND icu any icu stat", "same_station"),
    ("SEND icu 99 lab stat", "unknown_carrier"),
    ("SEND icu 1 lab stat", "carrier_unavailable"),
    ("JOURNEY 1", "unknown_journey"),
    ("JOURNEY 99999999999999999999", "bad_arguments"),
    ("JAM lab/stores-2", "unknown_stretch"),
    ("CANCEL 1", "unknown_journey"),
    ("REDIRECT 1", "bad_arguments"),
    ("REDIRECT first icu", "bad_arguments"),
    ("REDIRECT 1 acute-bay", "unknown_station"),
    ("REDIRECT 1 icu", "unknown_journey"),
    ("CLOSE", "bad_arguments"),
    ("CLOSE icu lab surgery", "bad_arguments"),
    ("CLOSE acute-bay", "unknown_station"),
    ("OPEN icu lab", "bad_arguments"),
    ("OPEN morgue", "unknown_station"),
    ("RESERVE icu", "bad_arguments"),
    ("RESERVE icu yes", "bad_arguments"),
    ("RESERVE icu on off", "bad_arguments"),
    ("RESERVE morgue yes", "bad_arguments"),
    ("RESERVE acute-bay on", "unknown_station"),
    ("RESERVE morgue off", "unknown_station"),
    ("REMOVE 31", "unknown_carrier"),
    ("ADD morgue", "unknown_station"),
    ("ADD stores-bay", "unknown_station"),
  ] {
    expect ask(edit network, line) == "ERR {refusal}"
  }
}

test "the session in README.md runs as shown" {
  var network = Network(hospital)
  network.advance(5s)
  expect ask(edit network, "SEND storeroom any lab stat") == "OK journey=1 carrier=1"
  load = "OK journey=1 carrier=1 from=storeroom to=lab urgency=stat load=supplies sent=5.000"
  expect ask(edit network, "JOURNEY 1")
    == "{load} state=moving at=stretch:stores-1/storeroom phase=aligning"

  network.advance(20s)
  expect ask(edit network, "JOURNEY 1") == "{load} state=delivered ended=22.375"
  expect rows(edit network, "UNLOAD lab") == ["carrier=1"]
  expect rows(edit network, "JOURNEYS") == [
    "journey=2 carrier=18 from=lab to=storeroom urgency=routine load=empty sent=25.000"
      + " state=moving at=stretch:stores-2/lab phase=aligning",
  ]
}

test "polls follow a journey through three zones" {
  var network = Network(hospital)
  expect ask(edit network, "SEND storeroom 5 icu stat fragile") == "OK journey=1 carrier=5"
  expect rows(edit network, "JOURNEYS") == [
    "journey=1 carrier=5 from=storeroom to=icu urgency=stat load=fragile sent=0.000"
      + " state=moving at=stretch:stores-1/storeroom phase=aligning",
  ]

  network.advance(30s)
  expect state_of(network, 1) == "state=moving at=stretch:trunk-1/stores-bay phase=sucking"

  // The legs are 50, 146 and 67 m, all at 4 m/s, and each spends 4 s turning diverters.
  network.advance(1m)
  expect state_of(network, 1) == "state=delivered ended=77.750"
  expect rows(edit network, "CARRIERS")[4] == "carrier=5 at=bin:icu"
  expect ask(edit network, "JOURNEYS") == "OK 0"
}

test "a carrier that's loaded can't be sent again" {
  var network = Network(hospital)
  expect ask(edit network, "SEND icu any lab stat") == "OK journey=1 carrier=22"
  expect ask(edit network, "SEND icu any lab stat") == "OK journey=2 carrier=23"
  expect ask(edit network, "SEND icu {each(22, 23)} surgery stat") == "ERR carrier_unavailable"
  expect ask(edit network, "SEND icu any lab stat") == "ERR no_empties"
}

test "a full bin shows in a poll, and unloading it lets the next carrier go" {
  var network = Network(hospital)
  for _ in 0..3 { send(edit network, "storeroom any oncology routine") }
  expect ask(edit network, "FULL") == "OK 0"

  network.advance(10m)
  expect rows(edit network, "FULL")
    == ["station=oncology zone=wards empties=1 wanted=1 holding=2 incoming=0 places=2"]
  expect field(network, 3, "state") == "waiting"

  expect rows(edit network, "UNLOAD oncology") == ["carrier=1", "carrier=2"]
  expect field(network, 3, "state") == "moving"
  expect ask(edit network, "FULL") == "OK 0"
  expect ask(edit network, "UNLOAD oncology") == "OK 0"
}

test "polls show the blowers, the diverters and the bays" {
  var network = Network(hospital)
  send(edit network, "storeroom any icu routine")
  expect rows(edit network, "DIVERTERS")[..2]
    == ["diverter=stores-1 zone=stores toward=storeroom", "diverter=stores-2 zone=stores toward=-"]

  network.advance(15s)
  expect ask(edit network, "STATUS") == "OK time=15.000 carriers=30 journeys=1"
  expect rows(edit network, "DIVERTERS")[0] == "diverter=stores-1 zone=stores toward=stores-bay"
  expect rows(edit network, "ZONES")[2..] == [
    "zone=wards state=idle",
    "zone=trunk carrier=1 state=moving at=stretch:trunk-1/stores-bay phase=sucking",
  ]
  expect rows(edit network, "BAYS") == [
    "bay=stores-bay holding=0 incoming=0 places=3",
    "bay=acute-bay holding=0 incoming=1 places=2",
    "bay=wards-bay holding=0 incoming=0 places=2",
  ]
}

test "whatever a layout's names are, DIVERTERS shows when a diverter has been set" {
  characters = List.filled_by(94, i => "{Char(u8(33 + i))}")
  for name in characters + characters.map(one => one.repeat(2)) + ["none", "closed", "nowhere"] {
    text = "zone main\ndiverter hall on main 4m\nstation desk on hall 4m bin 1 empties 0"
      + "\nstation {name} on hall 4m bin 1 empties 1"
    var network = Network(layout_file.parse(text) catch _ { continue })
    closed = ask(edit network, "DIVERTERS")
    send(edit network, "{name} any desk routine")
    expect ask(edit network, "DIVERTERS") != closed
  }
}

test "a carrier is missing once it's 5 s late, and goes on when its stretch is cleared" {
  var network = Network(hospital)
  expect ask(edit network, "JAM stores-2/lab") == "OK"
  send(edit network, "storeroom any lab stat")
  network.advance(22.374s)
  expect ask(edit network, "MISSING") == "OK 0"

  network.advance(1ms)
  expect ask(edit network, "CLEAR stores-2/pharmacy") == "OK"
  expect rows(edit network, "MISSING")
    == ["carrier=1 journey=1 zone=stores stretch=stores-2/lab overdue=5.000"]
  expect state_of(network, 1) == "state=missing at=stretch:stores-2/lab"

  expect ask(edit network, "CLEAR stores-2/lab") == "OK"
  expect ask(edit network, "MISSING") == "OK 0"
  network.advance(1m)
  expect state_of(network, 1) == "state=delivered ended=27.375"
}

test "a fragile carrier that's freed runs its stretch again at half speed" {
  var network = Network(hospital)
  expect ask(edit network, "JAM stores-2/lab") == "OK"
  send(edit network, "storeroom any lab stat fragile")

  // It's due at 30.75 s, so it's either late or missing. The stretch is 40 m long.
  seconds = each(32, 60)
  network.advance(1s * seconds)
  expect ask(edit network, "CLEAR stores-2/lab") == "OK"
  network.advance(1m)
  expect state_of(network, 1) == "state=delivered ended={seconds + 10}.000"
}

test "CLEAR doesn't set back a carrier that isn't due yet" {
  var network = Network(hospital)
  if each(false, true) { expect ask(edit network, "JAM stores-2/lab") == "OK" }
  send(edit network, "storeroom any lab stat")
  network.advance(17.374s)
  expect ask(edit network, "CLEAR stores-2/lab") == "OK"
  network.advance(1m)
  expect state_of(network, 1) == "state=delivered ended=17.375"
}

test "a carrier that a jam holds at the moment when it's due starts its stretch again" {
  var network = Network(hospital)
  expect ask(edit network, "JAM stores-2/lab") == "OK"
  send(edit network, "storeroom any lab stat")
  network.advance(17.375s)
  expect ask(edit network, "CLEAR stores-2/lab") == "OK"
  network.advance(1m)
  expect state_of(network, 1) == "state=delivered ended=22.375"
}

test "a jam in any stretch of a route is found there, and one elsewhere has no effect" {
  on_route = [
    "stores-1/storeroom", "stores/stores-1", "stores-1/stores-bay",
    "trunk-1/stores-bay", "trunk/trunk-1", "trunk-1/acute-bay",
    "acute-1/acute-bay", "acute/acute-1", "acute-1/acute-2", "acute-2/icu",
  ]
  jammed = hospital.stretch_name(hospital.stretches()[each(0..22)])
  var network = Network(hospital)
  expect ask(edit network, "JAM {jammed}") == "OK"
  send(edit network, "storeroom any icu stat")
  network.advance(10m)
  if on_route.has(jammed) {
    expect rows(edit network, "MISSING").map(row => value_of(row, "stretch")) == [jammed]
  } else {
    expect field(network, 1, "state") == "delivered"
  }
}

test "a journey can be canceled until it's launched" {
  var network = Network(hospital)
  for _ in 0..2 { send(edit network, "storeroom any lab routine") }
  expect ask(edit network, "CANCEL 1") == "ERR already_launched"
  expect ask(edit network, "CANCEL 2") == "OK"
  expect state_of(network, 2) == "state=canceled ended=0.000"

  // Canceling it again mustn't touch its carrier's next journey.
  again = send(edit network, "storeroom 2 lab routine")
  expect ask(edit network, "CANCEL 2") == "ERR already_ended"
  expect field(network, again, "state") == "waiting"
}

test "removing a carrier frees its place, and its number isn't used again" {
  var network = Network(hospital)
  for _ in 0..3 { send(edit network, "storeroom any oncology routine") }
  network.advance(10m)
  for id in [1, 30] { expect ask(edit network, "REMOVE {id}") == "OK" }
  expect field(network, 3, "state") == "moving"
  expect ask(edit network, "ADD lab") == "OK carrier=31"
  expect rows(edit network, "CARRIERS").size == 29
}

test "a carrier in a tube can be removed only once it's missing, which reopens its zone" {
  var network = Network(hospital)
  expect ask(edit network, "JAM stores-2/lab") == "OK"
  for _ in 0..2 { send(edit network, "storeroom any lab routine") }
  expect ask(edit network, "REMOVE 1") == "ERR carrier_moving"

  network.advance(1m)
  expect ask(edit network, "REMOVE 1") == "OK"
  network.advance(1m)
  expect state_of(network, 1) == "state=removed ended=60.000"
  expect field(network, 2, "state") == "delivered"
}

test "any line is answered, and one that's refused changes nothing" (picks: List<u8>, noise: Text) {
  words: List<Text> = [
    "icu",
    "lab",
    "any",
    "1",
    "22",
    "stat",
    "fragile",
    "on",
    "off",
    "acute-2/icu",
    noise,
  ]
  arguments = picks.map(pick => words[pick % words.size]).join(" ")
  for verb in protocol.verbs.words() {
    var network = Network(hospital)
    send(edit network, "storeroom any lab routine")
    before = overview(edit network)
    if ask(edit network, "{verb} {arguments}").starts_with("ERR") {
      expect overview(edit network) == before
    }
  }
}

fn overview(edit network: Network) -> List<Text> {
  ["JOURNEYS", "CARRIERS", "STATIONS"].map(poll => ask(edit network, poll))
}
