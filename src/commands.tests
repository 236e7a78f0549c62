import ./fixtures { ask, hospital, rows, state_of }

test "each station starts with its stock of empties" {
  var network = Network(hospital)
  expect rows(edit network, "STATIONS")[0]
    .starts_with("station=storeroom zone=stores empties=12 wanted=12")
  carriers = rows(edit network, "CARRIERS")
  expect carriers.size == 30 and carriers[29] == "carrier=30 at=rack:oncology"
}

test "carriers can be added, up to a limit" {
  var network = Network(hospital)
  for id in 31..=2_000 { expect ask(edit network, "ADD icu") == "OK carrier={id}" }
  expect ask(edit network, "ADD icu") == "ERR too_many_carriers"
  expect rows(edit network, "CARRIERS")[30] == "carrier=31 at=rack:icu"
}

test "a refused request is told why" {
  var network = Network(hospital)
  for (line, refusal) in [
    ("", "unknown_command"),
    ("add icu", "unknown_command"),
    ("ADD", "bad_arguments"),
    ("STATIONS now", "bad_arguments"),
    ("SEND storeroom any icu", "bad_arguments"),
    ("SEND storeroom any icu soon", "bad_arguments"),
    ("SEND storeroom any icu stat frgaile", "bad_arguments"),
    ("SEND storeroom -1 icu stat", "bad_arguments"),
    ("SEND storeroom any acute-bay stat", "unknown_station"),
    ("SEND icu any icu stat", "same_station"),
    ("SEND icu 99 lab stat", "unknown_carrier"),
    ("SEND icu 1 lab stat", "carrier_unavailable"),
    ("JOURNEY 1", "unknown_journey"),
    ("JOURNEY 99999999999999999999", "bad_arguments"),
    ("ADD morgue", "unknown_station"),
    ("ADD stores-bay", "unknown_station"),
  ] {
    expect ask(edit network, line) == "ERR {refusal}"
  }
}

test "polls follow a journey through three zones" {
  var network = Network(hospital)
  expect ask(edit network, "SEND storeroom 5 icu stat fragile") == "OK journey=1 carrier=5"
  expect rows(edit network, "JOURNEYS") == [
    "journey=1 carrier=5 from=storeroom to=icu urgency=stat load=fragile sent=0.000"
      + " state=moving at=stretch:stores-1/storeroom phase=aligning",
  ]

  network.advance(30s)
  expect state_of(network, 1) == "state=moving at=stretch:trunk-1/stores-bay phase=sucking"

  // The legs are 50, 146 and 67 m, all at 4 m/s, and each spends 4 s turning diverters.
  network.advance(1m)
  expect state_of(network, 1) == "state=delivered ended=77.750"
  expect rows(edit network, "CARRIERS")[4] == "carrier=5 at=bin:icu"
  expect ask(edit network, "JOURNEYS") == "OK 0"
}

test "a carrier that's loaded can't be sent again" {
  var network = Network(hospital)
  expect ask(edit network, "SEND icu any lab stat") == "OK journey=1 carrier=22"
  expect ask(edit network, "SEND icu any lab stat") == "OK journey=2 carrier=23"
  expect ask(edit network, "SEND icu {each(22, 23)} surgery stat") == "ERR carrier_unavailable"
  expect ask(edit network, "SEND icu any lab stat") == "ERR no_empties"
}
