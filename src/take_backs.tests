// An empty isn't a journey until it's launched, so its own station can take it back for a load.
// These tests have that happen each time, just before its blower is free.
import random
import ./fixtures { ask, dock, field, send, time_of }
import ./layout_file
import ./network { Network }

// A ward, with zones around it that each send a load to their own lab every 10 s. A load takes just
// that long, so their blowers never rest.
type Wheel { network: Network, spokes: List<Spoke>, second: Int = 0 }

// A spoke's blower is free at `phase` in every 10 s. Its store gets each carrier a second after
// that, and loads it a second before the next.
data Spoke { phase: Int, stock: Int = 0, urgency: Text = "routine" }

// The ward has just run out.
fn Wheel.new(take spokes: List<Spoke>) -> Wheel {
  var text = "zone hub\ndiverter d on hub 4m\nstation ward on d 4m bin 1 empties 1\n"
  for i, spoke in spokes {
    text.add("zone z{i}\ndiverter d{i} on z{i} 4m\nbay b{i} on d{i} 4m and d 4m places 1\n")
    text.add("station store{i} on d{i} 19m bin 1 empties {spoke.stock}\n")
    text.add("station lab{i} on d{i} 19m bin 1000 empties 0\n")
  }

  var wheel = Wheel { network: Network(layout_file.parse(text)), spokes }
  wheel.run(30)
  expect ask(edit wheel.network, "REMOVE 1") == "OK"
  wheel
}

fn Wheel.add(edit self, station: Str) {
  expect ask(edit @network, "ADD {station}").starts_with("OK")
}

fn Wheel.run(edit self, seconds: Int) {
  for _ in 0..seconds {
    for i, spoke in copy @spokes {
      match (@second - spoke.phase).floor_mod(10) {
        0 if @second < 10 => {
          @add("store{i}")
          send(edit @network, "store{i} any lab{i} routine")
        }
        1 if @second > spoke.phase => @add("store{i}")
        9 if @second > spoke.phase =>
          _ = ask(edit @network, "SEND store{i} any lab{i} {spoke.urgency}")
        else => {}
      }
    }

    @network.advance(1s)
    @second += 1
  }
}

fn Wheel.has_an_empty_at(self, station: Str) -> Bool {
  not @network.empties_at(dock(station, @network.parts.plant.site.value)).is_empty()
}

test "a station gets the empty that stays spare, though a nearer one keeps being taken back" {
  var wheel = Wheel([Spoke { phase: 1 }, Spoke { phase: 6 }])
  wheel.add("lab1")
  wheel.run(600)
  expect wheel.has_an_empty_at("ward")
}

test "a load gets into a bin, though an empty that keeps being taken back has first call on it" {
  var wheel = Wheel([Spoke { phase: 1 }, Spoke { phase: 6 }])
  wheel.run(1)
  wheel.add("store1")
  load = send(edit wheel.network, "store1 any ward urgent")
  wheel.run(600)
  expect field(wheel.network, load, "state") == "delivered"
}

// A store with a stock of two can always lend one, so there only its surplus comes and goes.
test "whichever stores take their empties back, loads arrive, and so does an empty that stays spare" (
  seed: u64,
) {
  var rng = random.new(seed)
  urgencies: List<Text> = ["urgent", "routine"]
  spokes = List.filled_by(rng.between(2, 5), _ => Spoke {
    phase: rng.below(10),
    stock: rng.below(3),
    urgency: urgencies[rng.below(2)],
  })

  var wheel = Wheel(spokes)
  has_lab_a_spare = rng.chance(0.5)
  if has_lab_a_spare { wheel.add("lab{rng.below(spokes.size)}") }
  wheel.run(rng.below(400))

  from = "store{rng.below(spokes.size)}"
  wheel.add(from)
  if not wheel.has_an_empty_at(from) { wheel.add(from) }
  load = send(edit wheel.network, "{from} any ward {urgencies[rng.below(2)]}")
  wheel.run(600)
  expect field(wheel.network, load, "state") == "delivered"

  // The load has filled the ward's bin.
  expect ask(edit wheel.network, "REMOVE {field(wheel.network, load, "carrier")}") == "OK"
  wheel.run(400)
  if has_lab_a_spare or spokes.any(spoke => spoke.stock == 2) {
    expect wheel.has_an_empty_at("ward")
  }
}

const slow_tube = """
  zone z
  diverter d on z 4m
  station ward on d 4m bin 1 empties 1
  station store on d 4m bin 1 empties 0
  station lab on d 10000m bin 3 empties 0
  """

test "once an empty is taken back, the next goes behind only the loads that were 300 s old" {
  var network = Network(layout_file.parse(slow_tube))
  expect ask(edit network, "ADD store") == "OK carrier=2"
  send(edit network, "store 2 lab routine")  // This has the blower for over 1,000 s.
  expect ask(edit network, "REMOVE 1") == "OK"
  network.advance(1s)
  expect ask(edit network, "ADD store") == "OK carrier=3"
  older = send(edit network, "store 3 lab routine")

  // The ward's empty is taken back just before the older load is 300 s old, or just as it is. That
  // happens twice, since what's offered as a surplus can be had as a loan too.
  expect ask(edit network, "ADD store") == "OK carrier=4"
  (wait, is_set_back) = each((299.999s, false), (300s, true))
  network.advance(wait)
  expect ask(edit network, "REMOVE 4") == "OK"
  expect ask(edit network, "ADD store") == "OK carrier=5"
  newer = send(edit network, "store 5 lab urgent")
  expect ask(edit network, "ADD store") == "OK carrier=6"
  network.advance(2h)

  empty = newer + 1
  expect field(network, empty, "load") == "empty"
  expect [older, empty, newer].sorted_by(id => time_of(network, id, "ended"))
    == if is_set_back { [older, empty, newer] } else { [empty, older, newer] }
}
