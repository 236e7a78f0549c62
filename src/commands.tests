import ./fixtures { ask, hospital, rows }

test "each station starts with its stock of empties" {
  var network = Network(hospital)
  expect rows(edit network, "STATIONS")[0]
    .starts_with("station=storeroom zone=stores empties=12 wanted=12")
  carriers = rows(edit network, "CARRIERS")
  expect carriers.size == 30 and carriers[29] == "carrier=30 at=rack:oncology"
}

test "carriers can be added, up to a limit" {
  var network = Network(hospital)
  for id in 31..=2_000 { expect ask(edit network, "ADD icu") == "OK carrier={id}" }
  expect ask(edit network, "ADD icu") == "ERR too_many_carriers"
  expect rows(edit network, "CARRIERS")[30] == "carrier=31 at=rack:icu"
}

test "a refused request is told why" {
  var network = Network(hospital)
  for (line, refusal) in [
    ("", "unknown_command"),
    ("add icu", "unknown_command"),
    ("ADD", "bad_arguments"),
    ("STATIONS now", "bad_arguments"),
    ("ADD morgue", "unknown_station"),
    ("ADD stores-bay", "unknown_station"),
  ] {
    expect ask(edit network, line) == "ERR {refusal}"
  }
}
