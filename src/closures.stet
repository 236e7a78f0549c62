// Which stations are closed, and which others stand in for them.
import ./layout { DockId, Layout, Stock }
import ./refusal { Refusal }

// Closures are numbered as they're made, for the proof that a chain of stand-ins ends.
pub spec data Serial { number: Int }

pub data Closure { stand_in: DockId?, serial: ProofOnly<Serial> }

pub type Closures {
  pub readonly closed: Map<DockId, Closure> = Map(),
  next: ProofOnly<Serial> = proof_only(Serial { number: 0 }),
}
  // A stand-in that's closed was closed later, so no chain of them goes in a circle.
  claim every _, closure in @closed {
    closure.serial.number < @next.number
      and if closure.stand_in is some(other) {
        @closed_since(other) < @next.number - closure.serial.number
      }
  }

// How many closures have been made, starting with this station's. It's 0 if that's open.
spec fn Closures.closed_since(self, station: DockId) -> Int {
  if @closed.get(station) is some(closure) { @next.number - closure.serial.number } else { 0 }
}

pub fn Closures.new() -> Closures { Closures {} }

pub fn Closures.is_closed(self, station: DockId) -> Bool { @closed.has(station) }

pub fn Closures.close(edit self, station: DockId, stand_in: DockId?) {
  // Any detour that this makes ends at the stand-in.
  claim every from: DockId {
    every to: DockId {
      if (old self).has_no_detour(from, to) and not @has_no_detour(from, to) {
        stand_in is some(other) and other != from and @end_of_chain(to) == other
      }
    }
  }

  if stand_in is some(other) {
    if @is_closed(other) { fail Refusal.station_closed }
    if other == station { fail Refusal.same_station }
  }

  @closed[station] = Closure { stand_in, serial: @next }
  @next = proof_only(Serial { number: @next.number + 1 })
}

pub fn Closures.open(edit self, station: DockId) { _ = @closed.swap_remove(station) }

// The first open station in a chain of stand-ins, if there is one.
pub spec fn Closures.end_of_chain(self, station: DockId) -> DockId? {
  decreases @closed_since(station)

  closure = @closed.get(station) else return station
  @end_of_chain(try closure.stand_in)
}

// Whether a load that's waiting at `from` for `to` has no stand-in that it could go to instead.
// Either `to` is open or has no stand-in, or its stand-in is `from` and the chain stops there.
//
// That says more than that a new SEND wouldn't be forwarded. A longer chain might lead nowhere now,
// and somewhere after an OPEN. This stays true after any OPEN, so OPEN has nothing to forward.
pub spec fn Closures.has_no_detour(self, from: DockId, to: DockId) -> Bool {
  closure = @closed.get(to) else return true
  stand_in = closure.stand_in else return true
  stand_in == from and if @closed.get(from) is some(own) { own.stand_in is none }
}

// Returns the station itself if it's open, or else the first open one in its chain of stand-ins.
fn Closures.first_open(self, asked: DockId) -> DockId? {
  claim terminates
  claim result == @end_of_chain(asked)
  claim if result is some(station) { not @is_closed(station) }

  var station = asked
  while @closed.get(station) is some(closure) {
    decreases @closed_since(station)

    station = try closure.stand_in
  }

  station
}

// Returns where a SEND or a REDIRECT that names this station goes.
pub fn Closures.destination_for(self, asked: DockId) -> DockId {
  claim terminates
  claim if succeeds { not @is_closed(result) }
  claim if not @is_closed(asked) { succeeds and result == asked }
  claim if succeeds { @end_of_chain(asked) == result } else { @end_of_chain(asked) is none }

  @first_open(asked) else fail Refusal.station_closed
}

// Whether a SEND that names a closed station goes to this one instead.
pub fn Closures.forwards(self, asked: DockId, to: DockId) -> Bool {
  claim result == (@is_closed(asked) and @end_of_chain(asked) == to)

  @is_closed(asked) and @first_open(asked) == to
}

// How many empties a station wants.
pub fn Closures.wanted_at(self, site: Layout, station: DockId) -> Stock {
  if @is_closed(station) { 0 } else { site.stock_of(station) }
}
