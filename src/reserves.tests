import ./fixtures { ask, field, hospital, ring, rows, send, value_of }
import ./network { Network }

test "a closed station's reserve can be set, and CLOSE and OPEN leave it as it is" {
  var network = Network(hospital)
  expect ask(edit network, "RESERVE icu off") == "OK"
  requests = ["CLOSE icu surgery", "RESERVE icu on"]
  for at in each([0, 1], [1, 0]) { expect ask(edit network, requests[at]) == ["OK 0", "OK"][at] }
  expect rows(edit network, "STATIONS")[4]
    == "station=icu zone=acute empties=2 wanted=0 holding=0 incoming=0 places=3 reserved=1"
      + " state=closed forward=surgery"

  expect ask(edit network, "OPEN icu") == "OK"
  expect rows(edit network, "STATIONS")[4]
    == "station=icu zone=acute empties=2 wanted=2 holding=0 incoming=0 places=3 reserved=1"
  expect ask(edit network, "STATIONS").count("reserved") == 1
}

test "FULL lists a bin that has only its reserved place left, or none" {
  var network = Network(hospital)
  expect ask(edit network, "RESERVE icu on") == "OK"
  for listed in ["", "2", "3"] {
    send(edit network, "storeroom any icu stat")
    network.advance(100s)
    expect rows(edit network, "FULL").map(row => value_of(row, "holding")).join(" ") == listed
  }
}

test "a bin with one place can't have a reserve, so a routine load still gets in" {
  var network = Network(ring())
  expect ask(edit network, "RESERVE s0 on") == "ERR bin_too_small"
  expect not ask(edit network, "STATIONS").contains("reserved")
  load = send(edit network, "t0 any s0 routine")
  network.advance(100s)
  expect field(network, load, "state") == "delivered"
  expect ask(edit network, "RESERVE s0 off") == "OK"
}
