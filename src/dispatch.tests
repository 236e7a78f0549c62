import ./fixtures { ask, field, hospital, land_loads, ring, rows, send, state_of, time_of }
import ./layout_file
import ./network { Network }

fn in_order_of_delivery(network: Network, journeys: [Int]) -> List<Int> {
  journeys
    .filter(id => field(network, id, "state") == "delivered")
    .sorted_by(id => time_of(network, id, "ended"))
}

test "the most urgent journey goes next, and then the oldest" {
  var network = Network(hospital)
  ids = ["routine", "routine", "urgent", "stat", "urgent"].map(
    urgency => send(edit network, "storeroom any lab {urgency}")
  )
  network.advance(10m)
  expect in_order_of_delivery(network, ids) == [ids[0], ids[3], ids[2], ids[4], ids[1]]
}

test "a carrier waits at its station for a full bin, and doesn't hold up others" {
  var network = Network(hospital)
  land_loads(edit network, "oncology", count: 2)
  held = send(edit network, "storeroom any oncology stat")
  other = send(edit network, "storeroom any maternity routine")
  network.advance(10m)
  expect state_of(network, held) == "state=waiting at=rack:storeroom reason=no_room:oncology"
  expect field(network, other, "state") == "delivered"
}

test "a carrier waits in a bay for the next zone's blower" {
  var network = Network(hospital)
  send(edit network, "storeroom any icu routine")
  second = send(edit network, "storeroom any maternity routine")
  network.advance(25s)
  expect state_of(network, second) == "state=waiting at=bay:stores-bay reason=zone_busy:trunk"
}

test "a place in a bay goes to the first in line as soon as its carrier leaves" {
  var network = Network(ring())
  send(edit network, "t0 any t1 {each("stat", "routine")}")
  stat = send(edit network, "t0 any s1 stat")
  routine = send(edit network, "s0 any t0 routine")

  // The first carrier has just passed through b0, which leaves both that bay and z0 free.
  network.advance(7.25s)
  expect state_of(network, stat) == "state=moving at=stretch:d0/t0 phase=aligning"
  expect field(network, routine, "reason") == "zone_busy:z0"
}

test "a carrier that's heading for a jam gives up its bay as soon as it leaves" {
  var network = Network(ring())
  expect ask(edit network, "JAM d2/t2") == "OK"
  send(edit network, "t2 any s2 routine")
  network.advance(4s)
  send(edit network, "t0 any t2 routine")
  next = send(edit network, "t0 any t1 routine")

  // z2 is blocked at 8 s, and the carrier that's going there passes through b0 at 11.25 s.
  network.advance(7.25s)
  expect state_of(network, next) == "state=moving at=stretch:d0/t0 phase=aligning"
}

test "a place that a stat carrier is waiting for isn't taken by routine traffic from an idle zone" {
  var network = Network(ring())
  send(edit network, "s0 any t0 routine")
  stat = send(edit network, "s0 any s1 stat")
  (arguments, reason) = each(("t1 any s1", "no_room:s1"), ("t1 any t0", "no_room:b0"))
  routine = send(edit network, "{arguments} routine")
  expect field(network, stat, "reason") == "zone_busy:z0"
  expect field(network, routine, "reason") == reason
}

test "the places that a journey had first call on go to the next in line when it's called off" {
  var network = Network(ring())
  send(edit network, "s0 any t0 routine")
  stat = send(edit network, "s0 2 s1 stat")
  routine = send(edit network, "t1 any s1 routine")
  expect field(network, routine, "reason") == "no_room:s1"
  expect ask(edit network, each("CANCEL {stat}", "REMOVE 2")) == "OK"
  expect field(network, routine, "state") == "moving"
}

test "a routine carrier in a bay goes first if a stat carrier needs its place" {
  var network = Network(ring())
  routine = send(edit network, "s0 any s2 routine")
  network.advance(1s)
  send(edit network, "s1 any t1 urgent")
  urgent = send(edit network, "s1 any t1 urgent")
  has_stat = each(false, true)
  if has_stat { send(edit network, "t0 any s1 stat") }

  // By now the routine carrier is in b0, and z1 has just finished its first run.
  network.advance(8s)
  expect field(network, if has_stat { routine } else { urgent }, "state") == "moving"
}

test "a routine carrier in a bay goes first if a stat carrier needs a place that it has booked" {
  var network = Network(ring())
  routine = send(edit network, "s0 any s2 routine")
  network.advance(1s)
  for _ in 0..2 { send(edit network, "s1 any t1 urgent") }
  (to, booked) = each(("s2", "s2"), ("s1", "b1"))
  stat = send(edit network, "t2 any {to} stat")
  expect field(network, stat, "reason") == "no_room:{booked}"

  // By now the routine carrier is in b0, and z1 has just finished its first run.
  network.advance(8s)
  expect field(network, routine, "state") == "moving"
}

test "carriers that chase each other around a ring all arrive" {
  var network = Network(ring())
  ids = List.filled_by(5, i => send(edit network, "s{i} any s{(i + 2) % 5} routine"))
  network.advance(10m)
  for id in ids { expect field(network, id, "state") == "delivered" }
}

test "nothing sets out for a blocked zone, and the rest of the hospital carries on" {
  var network = Network(hospital)
  expect ask(edit network, "JAM acute-2/surgery") == "OK"
  send(edit network, "icu any surgery routine")
  early = send(edit network, "storeroom any icu routine")
  network.advance(1m)
  held = List.filled_by(4, _ => send(edit network, "storeroom any emergency stat"))
  other = send(edit network, "storeroom any maternity routine")
  network.advance(10m)
  expect state_of(network, early) == "state=waiting at=bay:acute-bay reason=zone_blocked:acute"
  expect state_of(network, held[0]) == "state=waiting at=rack:storeroom reason=zone_blocked:acute"
  expect field(network, other, "state") == "delivered"

  expect ask(edit network, "CLEAR acute-2/surgery") == "OK"
  network.advance(10m)
  for id in held + [early] { expect field(network, id, "state") == "delivered" }
}

test "a carrier whose bay is booked by a stuck one doesn't tie up the rest of its route" {
  var network = Network(ring())
  expect ask(edit network, "JAM d0/s0") == "OK"
  send(edit network, "s0 any s2 routine")
  network.advance(1m)
  held = send(edit network, "s1 any s3 stat")
  other = send(edit network, "t2 any t3 routine")
  expect field(network, held, "reason") == "no_room:b1"
  expect field(network, other, "state") == "moving"
}

test "a stat carrier keeps its bin while one that's heading for a jam passes through its bay" {
  var network = Network(ring())
  expect ask(edit network, "JAM d2/t2") == "OK"
  send(edit network, "t2 any s2 routine")
  network.advance(4s)
  send(edit network, "t0 any t2 routine")

  // z2 is blocked at 8 s, and the carrier that's going there passes through b0 at 11.25 s.
  network.advance(5s)
  stat = send(edit network, "t0 any s1 stat")
  routine = send(edit network, "t1 any s1 routine")
  network.advance(10m)
  expect field(network, stat, "state") == "delivered"
  expect field(network, routine, "reason") == "no_room:s1"
}

test "a carrier that's heading for a jam takes a stat carrier's turn, to get out of its way" {
  var network = Network(ring(9))
  expect ask(edit network, "JAM d3/t3") == "OK"
  send(edit network, "t3 any s3 routine")
  routine = send(edit network, "s0 any t3 routine")
  network.advance(1s)
  for _ in 0..2 { send(edit network, "s1 any t1 urgent") }
  send(edit network, "t2 any s1 stat")

  // z3 is blocked at 8 s. The routine carrier is in b0, and has booked b1, which it can still pass.
  network.advance(8s)
  expect field(network, routine, "state") == "moving"
}

test "a stat carrier doesn't lend its blower when a place in its bay can be freed without it" {
  var network = Network(hospital)
  inbound = send(edit network, "storeroom any icu routine")
  network.advance(30s)
  send(edit network, "emergency any maternity {each("urgent", "routine")}")
  stat = send(edit network, "icu any lab stat")
  network.advance(13s)
  expect state_of(network, inbound) == "state=waiting at=bay:acute-bay reason=zone_busy:acute"
  expect field(network, stat, "reason") == "no_room:acute-bay"

  // The outbound carrier passes through acute-bay, which frees both a place and the blower.
  network.advance(0.25s)
  expect state_of(network, stat) == "state=moving at=stretch:acute-2/icu phase=aligning"
}

const two_floors = """
  zone ground
  diverter hall on ground 8m
  station pharmacy on hall 80m bin 4 empties 2
  station lab on hall 80m bin 4 empties 2
  zone upstairs
  diverter landing on upstairs 8m
  station ward on landing 8m bin 1 empties 1
  station store on landing 8m bin 4 empties 3
  bay lift on hall 12m and landing 12m places 2
  """

fn keep_the_ward_sending(edit network: Network, seconds: Int) {
  for _ in 0..seconds {
    for station in ["pharmacy", "lab", "ward", "store"] {
      _ = ask(edit network, "UNLOAD {station}")
    }

    _ = ask(edit network, "SEND ward any lab routine")
    network.advance(1s)
  }
}

test "a routine load gets into the bin of a station that keeps running out of empties" {
  var network = Network(layout_file.parse(two_floors))
  keep_the_ward_sending(edit network, 60)
  load = send(edit network, "pharmacy any ward routine")
  keep_the_ward_sending(edit network, 400)
  expect field(network, load, "state") == "delivered"
}

test "a routine load that has waited 300 s goes ahead of a later urgent one, but not a stat one" {
  var network = Network(hospital)
  land_loads(edit network, "oncology", count: 2)
  routine = send(edit network, "storeroom any oncology routine")
  network.advance(310s)
  urgent = send(edit network, "storeroom any oncology urgent")
  stat = send(edit network, "storeroom any oncology stat")
  _ = ask(edit network, "UNLOAD oncology")
  network.advance(400s)
  expect in_order_of_delivery(network, [routine, urgent, stat]) == [stat, routine]
  expect field(network, routine, "urgency") == "routine"
  expect field(network, urgent, "reason") == "no_room:oncology"
}

test "a routine load that has waited less stays behind a later urgent one" {
  var network = Network(hospital)
  land_loads(edit network, "oncology", count: 2)
  routine = send(edit network, "storeroom any oncology routine")
  network.advance(200s)
  urgent = send(edit network, "storeroom any oncology urgent")
  stat = send(edit network, "storeroom any oncology stat")
  _ = ask(edit network, "UNLOAD oncology")
  network.advance(400s)
  expect in_order_of_delivery(network, [routine, urgent, stat]) == [stat, urgent]
  expect field(network, routine, "reason") == "no_room:oncology"
}

test "an urgent load never rises to stat" {
  var network = Network(hospital)
  land_loads(edit network, "oncology", count: 2)
  urgent = send(edit network, "storeroom any oncology urgent")
  network.advance(400s)
  stats = List.filled_by(2, _ => send(edit network, "storeroom any oncology stat"))
  _ = ask(edit network, "UNLOAD oncology")
  network.advance(400s)
  expect in_order_of_delivery(network, stats) == stats
  expect field(network, urgent, "state") == "waiting"
}

test "a routine load that has waited 300 s in a bay gets its blower before a later urgent one" {
  var network = Network(hospital)
  expect ask(edit network, "JAM acute-2/icu") == "OK"
  routine = send(edit network, "storeroom any surgery routine")
  stat = send(edit network, "emergency any icu stat")
  network.advance(400s)
  expect field(network, routine, "at") == "bay:acute-bay"
  expect field(network, stat, "state") == "missing"

  urgent = send(edit network, "emergency any surgery urgent")
  expect ask(edit network, "CLEAR acute-2/icu") == "OK"
  network.advance(10m)
  expect in_order_of_delivery(network, [routine, stat, urgent]) == [stat, routine, urgent]
}

test "a routine empty that has waited 300 s in a bay goes in line as an urgent one too" {
  var network = Network(hospital)
  expect ask(edit network, "JAM acute-2/icu") == "OK"
  for line in ["REMOVE 24", "ADD storeroom"] { _ = ask(edit network, line) }
  empty = 1
  expect field(network, empty, "load") == "empty" and field(network, empty, "urgency") == "routine"
  send(edit network, "emergency any icu stat")
  (wait, goes_first) = each((200s, false), (400s, true))
  network.advance(wait)
  expect field(network, empty, "at") == "bay:acute-bay"

  urgent = send(edit network, "emergency any surgery urgent")
  expect ask(edit network, "CLEAR acute-2/icu") == "OK"
  network.advance(10m)
  expect in_order_of_delivery(network, [empty, urgent])
    == if goes_first { [empty, urgent] } else { [urgent, empty] }
}

test "a routine load that has waited 300 s stays behind an urgent one that was sent before it" {
  var network = Network(hospital)
  land_loads(edit network, "oncology", count: 2)
  ids = ["urgent", "routine", "urgent"].map(
    urgency => send(edit network, "storeroom any oncology {urgency}")
  )
  network.advance(1h)
  _ = ask(edit network, "UNLOAD oncology")
  network.advance(10m)
  expect in_order_of_delivery(network, ids) == [ids[0], ids[1]]
}

const long_tube = """
  zone annex
  diverter yard on annex 4m
  station gate on yard 4m bin 1 empties 0
  station clinic on yard 4000m bin 1 empties 0
  zone main
  diverter hall on main 4m
  station lab on hall 4m bin 1 empties 0
  station ward on hall 4m bin 1 empties 0
  station store on hall 4m bin 1 empties 0
  bay link on yard 4m and hall 4m places 1
  """

test "a load's age counts from exactly 300 s, but only when launches are next decided" {
  var network = Network(layout_file.parse(long_tube))
  for station in ["gate", "gate", "lab", "lab"] { _ = ask(edit network, "ADD {station}") }
  send(edit network, "gate any clinic routine")
  send(edit network, "lab any store routine")
  routine = send(edit network, "lab any ward routine")
  send(edit network, "gate any ward urgent")

  // The urgent load has first call on the ward's bin, and won't get its blower for over 500 s.
  network.advance(299.999s)
  expect ask(edit network, "UNLOAD lab") == "OK 0"
  network.advance(each(1ms, 100s))
  expect state_of(network, routine) == "state=waiting at=rack:lab reason=no_room:ward"
  expect ask(edit network, "UNLOAD lab") == "OK 0"
  expect field(network, routine, "state") == "moving"
}

test "a routine load that has waited 300 s lends its turn as an urgent one" {
  var network = Network(ring())
  send(edit network, "t1 any s1 routine")
  network.advance(10s)
  send(edit network, "t0 any s1 routine")
  (wait, lends) = each((200s, false), (300s, true))
  network.advance(wait)

  // While s1 is full, a later routine carrier takes b0, and z1 has urgent loads to move.
  holder = send(edit network, "s0 any s2 routine")
  network.advance(1s)
  send(edit network, "s1 any t1 urgent")
  urgent = send(edit network, "s1 any t1 urgent")
  _ = ask(edit network, "UNLOAD s1")
  network.advance(8s)
  expect field(network, if lends { holder } else { urgent }, "state") == "moving"
}

test "each carrier that's waiting for a place in a full bay lends its turn, not only the first" {
  var network = Network(hospital)
  expect ask(edit network, "JAM acute-1/emergency") == "OK"
  send(edit network, "emergency any lab routine")
  inbound = send(edit network, "storeroom any icu routine")
  network.advance(60s)
  send(edit network, "maternity any emergency stat")
  second_stat = send(edit network, "pediatrics any emergency stat")
  urgent = send(edit network, "icu any surgery urgent")
  expect ask(edit network, "CLEAR acute-1/emergency") == "OK"
  network.advance(15s)
  expect field(network, inbound, "carrier") == "1"
  expect rows(edit network, "ZONES")[1].starts_with("zone=acute carrier=1 state=moving")
  expect field(network, second_stat, "reason") == "zone_busy:wards"
  expect field(network, urgent, "reason") == "zone_busy:acute"
}

test "after 300 s, a routine load takes a lent turn before a later urgent one going its way" {
  var network = Network(hospital)
  expect ask(edit network, "JAM acute-2/icu") == "OK"
  ids = ["routine", "urgent"].map(urgency => send(edit network, "storeroom any surgery {urgency}"))
  network.advance(20s)
  send(edit network, "emergency any icu stat")
  network.advance(10m)
  for id in ids { expect field(network, id, "at") == "bay:acute-bay" }

  send(edit network, "maternity any emergency stat")
  expect ask(edit network, "CLEAR acute-2/icu") == "OK"
  network.advance(10m)
  expect in_order_of_delivery(network, ids) == ids
}
