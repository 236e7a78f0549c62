// Which stations are closed, and which others stand in for them.
import ./layout { DockId, Layout, Stock }
import ./refusal { Refusal }

pub data Closure { stand_in: DockId? }

pub type Closures { pub readonly closed: Map<DockId, Closure> = Map() }

pub fn Closures.new() -> Closures { Closures {} }

pub fn Closures.is_closed(self, station: DockId) -> Bool { @closed.has(station) }

// A stand-in has to be open, so no chain of them goes in a circle.
pub fn Closures.close(edit self, station: DockId, stand_in: DockId?) {
  if stand_in is some(other) {
    if @is_closed(other) { fail Refusal.station_closed }
    if other == station { fail Refusal.same_station }
  }

  @closed[station] = Closure { stand_in }
}

pub fn Closures.open(edit self, station: DockId) { _ = @closed.swap_remove(station) }

// Returns where a SEND or a REDIRECT that names this station goes.
pub fn Closures.destination_for(self, asked: DockId) -> DockId {
  var station = asked
  while @closed.get(station) is some(closure) {
    station = closure.stand_in else fail Refusal.station_closed
  }

  station
}

// How many empties a station wants.
pub fn Closures.wanted_at(self, site: Layout, station: DockId) -> Stock {
  if @is_closed(station) { 0 } else { site.stock_of(station) }
}
