// Jams can hold up more than they have to. These tests show the four limits that README.md gives.
import ./fixtures { ask, field, hospital, rows, send, state_of }
import ./layout_file
import ./network { Network }

test "a reserve and a jam together can keep empties from a station" {
  var network = Network(hospital)
  for line in ["RESERVE oncology on", "JAM stores-1/storeroom"] {
    expect ask(edit network, line) == "OK"
  }

  send(edit network, "storeroom any oncology routine")
  network.advance(30s)
  send(edit network, "oncology any maternity routine")
  network.advance(100s)
  expect ask(edit network, "SEND oncology any icu stat") == "ERR no_empties"
  expect ask(edit network, "FULL") == "OK 0"

  expect ask(edit network, "RESERVE oncology off") == "OK"
  network.advance(100s)
  expect ask(edit network, "JOURNEY 3")
    == "OK journey=3 carrier=29 from=pediatrics to=oncology urgency=urgent load=empty sent=130.000"
      + " state=delivered ended=143.250"
}

test "a stat load that a jam holds keeps no place in its bin" {
  var network = Network(hospital)
  expect ask(edit network, "JAM stores-2/lab") == "OK"
  send(edit network, "storeroom any lab routine")
  network.advance(40s)
  expect send(edit network, "pharmacy any oncology stat") == 2
  for from in ["maternity", "pediatrics"] { send(edit network, "{from} any oncology routine") }
  network.advance(100s)
  expect ask(edit network, "CLEAR stores-2/lab") == "OK"
  network.advance(100s)
  expect state_of(network, 3) == "state=delivered ended=56.375"
  expect state_of(network, 4) == "state=delivered ended=69.625"
  expect state_of(network, 2) == "state=waiting at=rack:pharmacy reason=no_room:oncology"

  expect rows(edit network, "UNLOAD oncology").size == 2
  network.advance(100s)
  expect state_of(network, 2) == "state=delivered ended=295.000"
}

const square = """
  zone a
  diverter da on a 8m
  station sa on da 8m bin 2 empties 2
  zone b
  diverter db on b 8m
  station sb on db 8m bin 2 empties 2
  zone c
  diverter dc on c 8m
  station sc on dc 8m bin 2 empties 2
  zone d
  diverter dd on d 8m
  station sd on dd 8m bin 2 empties 2
  bay a-b on da 8m and db 8m places 1
  bay b-c on db 8m and dc 8m places 1
  bay c-d on dc 8m and dd 8m places 1
  bay d-a on dd 8m and da 8m places 1
  """

test "a route doesn't go around a jam" {
  var network = Network(layout_file.parse(square))
  expect ask(edit network, "JAM db/sb") == "OK"
  send(edit network, "sb any sc routine")
  network.advance(30s)
  expect send(edit network, "sa any sc stat") == 2
  network.advance(100s)
  expect state_of(network, 2) == "state=waiting at=rack:sa reason=zone_blocked:b"
  expect rows(edit network, "ZONES").filter(row => row.ends_with("state=idle"))
    == ["zone=a state=idle", "zone=c state=idle", "zone=d state=idle"]

  expect ask(edit network, "CLEAR db/sb") == "OK"
  network.advance(100s)
  expect state_of(network, 2) == "state=delivered ended=157.000"
}

test "a jammed carrier keeps the bays that it has booked" {
  var network = Network(layout_file.parse(square))
  expect ask(edit network, "JAM da/sa") == "OK"
  send(edit network, "sa any sc routine")
  network.advance(30s)
  expect send(edit network, "sb any sc stat") == 2
  network.advance(100s)
  expect state_of(network, 2) == "state=waiting at=rack:sb reason=no_room:b-c"
  expect rows(edit network, "BAYS").has("bay=b-c holding=0 incoming=1 places=1")

  expect ask(edit network, "REDIRECT 1 sa") == "OK to=sa"
  network.advance(100s)
  expect state_of(network, 2) == "state=delivered ended=144.500"
  expect field(network, 1, "state") == "missing"
}
