import ./fixtures { field, hospital, send, state_of }
import ./network { Network }

test "the most urgent journey goes next, and then the oldest" {
  var network = Network(hospital)
  ids = ["routine", "routine", "urgent", "stat", "urgent"].map(
    urgency => send(edit network, "storeroom any lab {urgency}")
  )
  network.advance(10m)
  expect ids.sorted_by(id => field(network, id, "ended").to_float() else panic("it didn't end"))
    == [ids[0], ids[3], ids[2], ids[4], ids[1]]
}

test "a carrier waits at its station for a full bin, and doesn't hold up others" {
  var network = Network(hospital)
  for _ in 0..2 { send(edit network, "storeroom any oncology routine") }
  network.advance(10m)
  held = send(edit network, "storeroom any oncology stat")
  other = send(edit network, "storeroom any maternity routine")
  network.advance(10m)
  expect state_of(network, held) == "state=waiting at=rack:storeroom reason=no_room:oncology"
  expect field(network, other, "state") == "delivered"
}

test "a carrier waits in a bay for the next zone's blower" {
  var network = Network(hospital)
  send(edit network, "storeroom any icu routine")
  second = send(edit network, "storeroom any maternity routine")
  network.advance(25s)
  expect state_of(network, second) == "state=waiting at=bay:stores-bay reason=zone_busy:trunk"
}
