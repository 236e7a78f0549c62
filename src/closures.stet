// Which stations are closed.
import ./layout { DockId, Layout, Stock }
import ./refusal { Refusal }

pub type Closures { closed: Set<DockId> = Set() }

pub fn Closures.new() -> Closures { Closures {} }

pub fn Closures.is_closed(self, station: DockId) -> Bool { @closed.has(station) }

pub fn Closures.close(edit self, station: DockId) { @closed.add(station) }

pub fn Closures.open(edit self, station: DockId) { @closed.swap_remove(station) }

// Returns where a SEND or a REDIRECT that names this station goes.
pub fn Closures.destination_for(self, asked: DockId) -> DockId {
  if @is_closed(asked) { fail Refusal.station_closed }
  asked
}

// How many empties a station wants.
pub fn Closures.wanted_at(self, site: Layout, station: DockId) -> Stock {
  if @is_closed(station) { 0 } else { site.stock_of(station) }
}
