test "the built-in hospital has four zones, nine stations and three bays" {
  site = parse(hospital)
  expect site.zones.map(zone => zone.name) == ["stores", "acute", "wards", "trunk"]
  expect site.docks.count(dock => dock.kind is :station(_, _)) == 9
  expect site.docks[0] == Dock { name: "storeroom", places: 8, kind: :station(ZoneId(0), 12) }
  expect site.docks[11] == Dock { name: "wards-bay", places: 2, kind: :bay(ZoneId(2), ZoneId(3)) }
}

fn failure(text: Str) -> InvalidLayout? {
  _ = parse(text) catch e { return e }
  none
}

test "a mistake is reported with its line" {
  cases: List<(Text, Problem)> = [
    ("tube t", :bad_line),
    ("station s on d 8m", :bad_line),
    ("zone Upper", :bad_name),
    ("zone a/b", :bad_name),
    ("zone -", :bad_name),
    ("diverter - on d 8m", :bad_name),
    ("station - on d 8m bin 1 empties 0", :bad_name),
    ("zone {"a".repeat(41)}", :bad_name),
    ("zone d", :repeated_name),
    ("station z on d 8m bin 1 empties 0", :repeated_name),
    ("diverter e on d 3m", :bad_length),
    ("diverter e on d 8", :bad_length),
    ("diverter e on d 99999999999999999999m", :bad_length),
    ("station s on d 10001m bin 1 empties 0", :bad_length),
    ("station s on d 8m bin 1001 empties 0", :bad_places),
    ("station s on d 8m bin 1 empties 1001", :bad_stock),
    ("station s on d 8m bin 0 empties 0", :bad_places),
    ("station s on d 8m bin 1 empties -1", :bad_stock),
    ("diverter e on e 8m", :unknown_diverter),
    ("station s on z 8m bin 1 empties 0", :unknown_diverter),
    ("diverter e on z 8m", :blower_taken),
    ("bay b on d 8m and d 8m places 1", :bay_in_one_zone),
    ("zone island", :unreachable_zone),
  ]
  for (line, problem) in cases {
    expect failure("zone z # a comment\n\ndiverter d on z 8m\n{line}")
      == InvalidLayout { line_number: 4, problem }
  }
}

test "a layout needs a station, and a bay isn't one" {
  two_zones = "zone a\ndiverter d on a 4m\nzone b\ndiverter e on b 4m"
  text = each("", "# a comment\n\n", "zone a", "{two_zones}\nbay c on d 4m and e 4m places 1")
  expect failure(text) == InvalidLayout { line_number: none, problem: :no_stations }
}

test "a bay can't be named with just a hyphen" {
  two_zones = "zone a\ndiverter d on a 4m\nzone b\ndiverter e on b 4m"
  expect failure("{two_zones}\nbay - on d 4m and e 4m places 1")
    == InvalidLayout { line_number: 5, problem: :bad_name }
}

test "any other name may have hyphens" {
  station = "station {each("x-ray", "--", "-a", "a-")} on d 4m bin 1 empties 1"
  expect failure("zone z\ndiverter d on z 4m\n{station}") is none
}

test "the longest name and stretch, and the largest bin and stock, are accepted" {
  station = "station {"a".repeat(40)} on d 10000m bin 1000 empties 1000"
  expect failure("zone z\ndiverter d on z 4m\n{station}") is none
}

test "a layout has a limited number of zones and names" {
  zones = List.filled_by(65, i => "zone z{i}").join("\n")
  expect failure(zones) == InvalidLayout { line_number: 65, problem: :too_many_zones }

  chain = List.filled_by(2_000, i => "diverter d{i + 1} on d{i} 8m").join("\n")
  expect failure("zone d0\n{chain}")
    == InvalidLayout { line_number: 2_001, problem: :too_many_names }
}

test "a layout can't start with more carriers than the network may have" {
  stations = List.filled_by(3, i => "station s{i} on d 8m bin 1 empties 1000").join("\n")
  expect failure("zone z\ndiverter d on z 8m\n{stations}")
    == InvalidLayout { line_number: 5, problem: :too_many_empties }
}
