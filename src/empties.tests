import ./fixtures { ask, field, hospital, ring, rows, send, value_of }
import ./network { Network }

fn empties(edit network: Network) -> Text {
  rows(edit network, "STATIONS").map(row => value_of(row, "empties")).join(" ")
}

test "a carrier goes back to the storeroom once it's unloaded" {
  var network = Network(hospital)
  send(edit network, "storeroom any icu routine fragile")
  network.advance(10m)
  expect empties(edit network) == "11 4 2 3 2 2 2 2 1"

  expect rows(edit network, "UNLOAD icu").size == 1
  expect rows(edit network, "JOURNEYS")[0]
    .contains("from=icu to=storeroom urgency=routine load=empty")
  network.advance(10m)
  expect empties(edit network) == "12 4 2 3 2 2 2 2 1"
}

test "the nearest surplus is used, and only as much as is needed" {
  var network = Network(hospital)
  for station in ["lab", "lab", "surgery"] { _ = ask(edit network, "ADD {station}") }
  expect ask(edit network, "REMOVE 22") == "OK"
  network.advance(10m)
  expect empties(edit network) == "12 4 4 3 2 2 2 2 1"
}

test "a new carrier goes to a station that's short" {
  var network = Network(hospital)
  expect ask(edit network, "REMOVE 1") == "OK"
  expect ask(edit network, "ADD oncology") == "OK carrier=31"
  network.advance(10m)
  expect empties(edit network) == "12 4 2 3 2 2 2 2 1"
}

test "the station with the fewest empties is served first, wherever it is in the layout" {
  var network = Network(hospital)
  (taken_from_pharmacy, neediest) = each((1, "emergency"), (3, "pharmacy"))
  for id in 13..13 + taken_from_pharmacy { expect ask(edit network, "REMOVE {id}") == "OK" }
  expect ask(edit network, "REMOVE 19") == "OK"  // That leaves emergency with two.
  expect ask(edit network, "ADD oncology") == "OK carrier=31"
  expect field(network, 1, "to") == neediest
}

test "a station that has run out borrows one empty, ahead of routine traffic" {
  var network = Network(hospital)
  routine = List.filled_by(3, _ => send(edit network, "storeroom any pharmacy routine"))
  for id in [17, 18] { expect ask(edit network, "REMOVE {id}") == "OK" }
  network.advance(15s)
  expect field(network, routine[1], "state") == "waiting"
  expect rows(edit network, "JOURNEYS")[2].contains("to=lab urgency=urgent load=empty")
  network.advance(10m)
  expect empties(edit network) == "9 3 1 3 2 2 2 2 1"
}

test "no station gives up its last empty" {
  var network = Network(hospital)
  kept = [1, 13, 17, 19, 22, 24, 26, 28]
  for id in 1..=30 {
    if not kept.has(id) { expect ask(edit network, "REMOVE {id}") == "OK" }
  }

  expect ask(edit network, "JOURNEYS") == "OK 0"
  expect empties(edit network) == "1 1 1 1 1 1 1 1 0"
}

test "an empty that's waiting to leave can still be used where it is" {
  var network = Network(hospital)
  send(edit network, "maternity any pediatrics routine")
  expect ask(edit network, "ADD oncology") == "OK carrier=31"
  expect ask(edit network, "SEND oncology 31 lab routine") == "OK journey=2 carrier=31"
}

test "empties come from further away if the nearest are behind a jam" {
  var network = Network(ring())
  expect ask(edit network, "JAM d1/t1") == "OK"
  send(edit network, "t1 any s1 routine")
  network.advance(1m)
  for station in ["s1", "s3"] { _ = ask(edit network, "ADD {station}") }
  expect ask(edit network, "REMOVE 1") == "OK"
  expect rows(edit network, "JOURNEYS")[1].contains("from=s3 to=s0")
}

test "a station doesn't wait for an empty that's stuck" {
  var network = Network(hospital)
  for line in ["JAM acute-2/icu", "ADD icu", "REMOVE 30"] { _ = ask(edit network, line) }
  network.advance(10m)
  expect field(network, 1, "state") == "missing"
  expect empties(edit network).ends_with(" 1")
}
