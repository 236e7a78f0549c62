import ./fixtures { ask, field, hospital, land_loads, ring, rows, send, state_of, value_of }
import ./layout_file
import ./network { Network }

fn empties(edit network: Network) -> Text {
  rows(edit network, "STATIONS").map(row => value_of(row, "empties")).join(" ")
}

test "a carrier goes back to the storeroom once it's unloaded" {
  var network = Network(hospital)
  send(edit network, "storeroom any icu routine fragile")
  network.advance(10m)
  expect empties(edit network) == "11 4 2 3 2 2 2 2 1"

  expect rows(edit network, "UNLOAD icu").size == 1
  expect rows(edit network, "JOURNEYS")[0]
    .contains("from=icu to=storeroom urgency=routine load=empty")
  network.advance(10m)
  expect empties(edit network) == "12 4 2 3 2 2 2 2 1"
}

test "the nearest surplus is used, and only as much as is needed" {
  var network = Network(hospital)
  for station in ["lab", "lab", "surgery"] { _ = ask(edit network, "ADD {station}") }
  expect ask(edit network, "REMOVE 22") == "OK"
  network.advance(10m)
  expect empties(edit network) == "12 4 4 3 2 2 2 2 1"
}

test "a new carrier goes to a station that's short" {
  var network = Network(hospital)
  expect ask(edit network, "REMOVE 1") == "OK"
  expect ask(edit network, "ADD oncology") == "OK carrier=31"
  network.advance(10m)
  expect empties(edit network) == "12 4 2 3 2 2 2 2 1"
}

test "the station with the fewest empties is served first, wherever it is in the layout" {
  var network = Network(hospital)
  (taken_from_pharmacy, neediest) = each((1, "emergency"), (3, "pharmacy"))
  for id in 13..13 + taken_from_pharmacy { expect ask(edit network, "REMOVE {id}") == "OK" }
  expect ask(edit network, "REMOVE 19") == "OK"  // That leaves emergency with two.
  expect ask(edit network, "ADD oncology") == "OK carrier=31"
  expect field(network, 1, "to") == neediest
}

test "a station that has run out borrows one empty, ahead of routine traffic" {
  var network = Network(hospital)
  routine = List.filled_by(3, _ => send(edit network, "storeroom any pharmacy routine"))
  for id in [17, 18] { expect ask(edit network, "REMOVE {id}") == "OK" }
  network.advance(15s)
  expect field(network, routine[1], "state") == "waiting"
  expect rows(edit network, "JOURNEYS")[2].contains("to=lab urgency=urgent load=empty")
  network.advance(10m)
  expect empties(edit network) == "9 3 1 3 2 2 2 2 1"
}

// Leaves each station with only its first empty, which it won't give up.
fn with_none_to_spare() -> Network {
  var network = Network(hospital)
  for station in hospital.stations() {
    on_rack = network.empties_at(station)
    for id in on_rack[1..] { expect ask(edit network, "REMOVE {id}") == "OK" }
  }

  network
}

test "no station gives up its last empty" {
  var network = with_none_to_spare()
  expect ask(edit network, "REMOVE 30") == "OK"  // That's oncology's.
  expect ask(edit network, "JOURNEYS") == "OK 0"
  expect empties(edit network) == "1 1 1 1 1 1 1 1 0"
}

test "an empty that's waiting to leave can still be used where it is" {
  var network = Network(hospital)
  send(edit network, "maternity any pediatrics routine")
  expect ask(edit network, "ADD oncology") == "OK carrier=31"
  expect ask(edit network, "SEND oncology 31 lab routine") == "OK journey=2 carrier=31"
}

test "empties come from further away if the nearest are behind a jam" {
  var network = Network(ring())
  expect ask(edit network, "JAM d1/t1") == "OK"
  send(edit network, "t1 any s1 routine")
  network.advance(1m)
  for station in ["s1", "s3"] { _ = ask(edit network, "ADD {station}") }
  expect ask(edit network, "REMOVE 1") == "OK"
  expect rows(edit network, "JOURNEYS")[1].contains("from=s3 to=s0")
}

test "a station doesn't wait for an empty that's stuck" {
  var network = Network(hospital)
  for line in ["JAM acute-2/icu", "ADD icu", "REMOVE 30"] { _ = ask(edit network, line) }
  network.advance(10m)
  expect field(network, 1, "state") == "missing"
  expect empties(edit network).ends_with(" 1")
}

const one_lab = """
  zone z
  diverter d on z 8m
  station store on d 40m bin 2 empties 1
  station ward on d 40m bin 2 empties 1
  station lab on d 40m bin 2 empties 0
  """

test "two stations take turns with the only carrier" {
  var network = Network(layout_file.parse(one_lab)), from_store = 0, from_ward = 0
  expect ask(edit network, "REMOVE 2") == "OK"
  for _ in 0..720 {
    _ = ask(edit network, "UNLOAD lab")
    if ask(edit network, "SEND store any lab routine").starts_with("OK") { from_store += 1 }
    if ask(edit network, "SEND ward any lab stat").starts_with("OK") { from_ward += 1 }
    network.advance(5s)
  }

  expect from_store >= 40 and from_ward >= 40
}

test "the station that has been out the longest is served first" {
  var network = Network(layout_file.parse(one_lab))
  expect ask(edit network, "REMOVE 2") == "OK"
  network.advance(10s)
  send(edit network, "store any lab routine")
  network.advance(100s)
  expect rows(edit network, "UNLOAD lab") == ["carrier=1"]
  expect ask(edit network, "JOURNEY 2")
    .contains("carrier=1 from=lab to=ward urgency=urgent load=empty sent=110.000 state=moving")
  network.advance(100s)
  expect state_of(network, 2) == "state=delivered ended=125.250"
}

test "stations that run out in the same moment are served in the layout's order" {
  var network = Network(layout_file.parse(one_lab))
  for id in [2, 1] { expect ask(edit network, "REMOVE {id}") == "OK" }
  network.advance(10s)
  for id in [3, 4] { expect ask(edit network, "ADD lab") == "OK carrier={id}" }
  network.advance(100s)
  expect ask(edit network, "JOURNEY 1").contains("carrier=3 from=lab to=store")
  expect state_of(network, 1) == "state=delivered ended=25.250"
  expect ask(edit network, "JOURNEY 2").contains("carrier=4 from=lab to=ward")
  expect field(network, 2, "sent") == "25.250"
  expect state_of(network, 2) == "state=delivered ended=40.500"
}

test "every station of the hospital gets its share while they all send to the lab" {
  var network = Network(hospital), sent_to = Map<Text, Int>()
  senders =
    hospital.stations().map(station => hospital.docks[station].name).filter(name => name != "lab")
  for _ in 0..1_440 {
    _ = ask(edit network, "UNLOAD lab")
    for from in senders { _ = ask(edit network, "SEND {from} any lab routine") }
    network.advance(5s)
  }

  var journey = 1
  while ask(edit network, "JOURNEY {journey}") != "ERR unknown_journey" {
    if field(network, journey, "load") == "empty" {
      sent_to.increment(field(network, journey, "to"))
    }

    journey += 1
  }

  expect senders.filter(station => (sent_to.get(station) else 0) < 15) == []
}

test "any break in being out puts a station behind one that has had none" {
  var network = with_none_to_spare()
  for id in [22, 30] {  // These are icu's and oncology's.
    expect ask(edit network, "REMOVE {id}") == "OK"
    network.advance(10s)
  }

  (requests, first) = each<(List<Text>, Text)>(
    ([], "icu"),
    (["ADD icu", "REMOVE 31"], "oncology"),
    (["CLOSE icu", "OPEN icu"], "oncology"),
    (["ADD lab", "REDIRECT 1 surgery"], "oncology"),
  )
  for line in requests + ["ADD maternity"] { expect ask(edit network, line).starts_with("OK") }
  from_maternity = rows(edit network, "JOURNEYS").filter(row => row.contains("from=maternity"))
  expect from_maternity.map(row => value_of(row, "to")) == [first]
}

test "a backlog doesn't keep an empty from a station that has run out" {
  var network = Network(hospital)
  for step in 0..260 {
    _ = ask(edit network, "UNLOAD lab")
    while ask(edit network, "JOURNEYS").count("from=storeroom") < 20 {
      carrier = value_of(ask(edit network, "ADD storeroom"), "carrier")
      send(edit network, "storeroom {carrier} lab routine")
    }

    if step == 140 {  // That's at 700 s.
      for _ in 0..4 { send(edit network, "pharmacy any lab routine") }
    }

    network.advance(5s)
  }

  expect value_of(rows(edit network, "STATIONS")[1], "empties") != "0"
  expect ask(edit network, "SEND pharmacy any icu stat").starts_with("OK")
}

test "an empty goes in line as an urgent journey that was sent when its station ran out" {
  var network = Network(hospital)
  for _ in 0..5 { _ = ask(edit network, "ADD maternity") }
  send(edit network, "maternity any pediatrics routine")
  send(edit network, "maternity any oncology urgent")
  expect ask(edit network, "REMOVE 30") == "OK"
  network.advance(10s)
  send(edit network, "maternity any pediatrics urgent")
  send(edit network, "maternity any emergency stat")

  var departures = List<Text>()
  for _ in 0..100 {
    for row in rows(edit network, "JOURNEYS") {
      if not row.contains("at=rack:") { _ = departures.push_unique(value_of(row, "journey")) }
    }

    network.advance(1s)
  }

  expect departures == ["1", "4", "2", "5", "3"]
  expect ask(edit network, "JOURNEY 5")
    .ends_with("to=oncology urgency=urgent load=empty sent=42.000 state=delivered ended=58.375")
  expect state_of(network, 3) == "state=delivered ended=72.750"
}

test "an empty has first call on its bin before a later urgent load, but never before a stat one" {
  var network = Network(hospital)
  land_loads(edit network, "oncology")

  // The nearest empty to borrow is in the wards, whose blower is busy.
  send(edit network, "maternity any pediatrics routine")
  expect ask(edit network, "REMOVE 30") == "OK"
  network.advance(1s)
  (urgency, state) = each(("urgent", "reason=no_room:oncology"), ("stat", "state=moving"))
  load = send(edit network, "pharmacy any oncology {urgency}")
  expect state_of(network, load).contains(state)
}

test "an empty lends its turn ahead of an urgent load that was sent after its station ran out" {
  var network = Network(ring())
  holder = send(edit network, "s0 any s2 routine")
  network.advance(1s)
  send(edit network, "t1 any s1 urgent")

  // The only surplus is at s0, so an empty for t1 needs the place in b0 that the holder has.
  for _ in 0..2 { _ = ask(edit network, "ADD s0") }
  has_run_out = each(false, true)
  expect ask(edit network, "REMOVE 9") == "OK"
  if has_run_out { expect ask(edit network, "REMOVE 10") == "OK" }
  network.advance(1s)
  urgent = send(edit network, "s1 any t1 urgent")

  // By now the holder is in b0, and z1 has just finished its first run.
  network.advance(7s)
  expect field(network, if has_run_out { holder } else { urgent }, "state") == "moving"
}

const four_in_a_row = """
  zone a
  diverter da on a 4m
  station store on da 8m bin 1 empties 0
  zone b
  diverter db on b 4m
  zone c
  diverter dc on c 4m
  station lab on dc 8m bin 1 empties 0
  station office on dc 8m bin 1 empties 0
  zone d
  diverter dd on d 4m
  station clinic on dd 8m bin 2 empties 1
  station ward on dd 8m bin 2 empties 1
  station depot on dd 8m bin 1 empties 0
  bay ab on da 8m and db 8m places 1
  bay bc on db 8m and dc 8m places 1
  bay cd on dc 8m and dd 8m places 1
  """

test "a station is out from the time that a jam cuts off its empty, though that one still moves" {
  var network = Network(layout_file.parse(four_in_a_row))
  for line in ["JAM dc/lab", "ADD lab", "SEND lab 3 office routine"] {
    expect ask(edit network, line).starts_with("OK")
  }

  network.advance(4s)
  for line in ["REMOVE 2", "ADD store"] { expect ask(edit network, line).starts_with("OK") }

  // Zone c is blocked at 8 s, and the ward's empty goes on from its first bay at 11.25 s.
  network.advance(5s)
  expect ask(edit network, "REMOVE 1") == "OK"
  network.advance(1m)
  expect state_of(network, 2) == "state=waiting at=bay:bc reason=zone_blocked:c"
  expect ask(edit network, "ADD depot") == "OK carrier=5"
  expect field(network, 3, "to") == "ward"
}
