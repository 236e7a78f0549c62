// Counts the places that are left in the bins and the bays, and says who may have them.
//
// Launching and redirecting both go down the line with one of these counts, so that nobody gets a
// place on which someone further ahead has first call.
import ./closures { Closures }
import ./journeys { Hold, Order, Urgency }
import ./layout { DockId, Layout, ZoneId }
import ./parts { Parts }
import ./plant { Carrier, Plant, has_a_route, inside_or_coming }
import ./routes { Leg }

part proofs/vacancies

pub type Vacancies {
  pub readonly blocked_zones: Set<ZoneId>,
  pub readonly closures: Closures,
  pub readonly reserved: Set<DockId>,
  // The places that aren't booked by a carrier that a jam keeps from reaching them.
  pub readonly usable_places: SideTable<DockId, Int>,
  // The places that no carrier holds, less the first calls that have been counted so far.
  pub readonly free_places: SideTable<DockId, Int>,
}

// How many of the free places in an order's bin it may not have.
pub spec fn places_kept_from(order: Order, reserved: Set<DockId>) -> Int {
  if reserved.has(order.to) and order.urgency is not :stat { 1 } else { 0 }
}

pub spec fn is_full_for(plant: Plant, order: Order, reserved: Set<DockId>) -> Bool {
  room(plant, order.to) <= places_kept_from(order, reserved)
}

// Starts at the head of the line, where nobody has first call on anything yet.
pub fn Vacancies.new(parts: Parts) -> Vacancies {
  claim never panics
  claim result.is_for(parts), result.counts_all_room_in(parts.plant), result.has_no_count_below(0)
  claim if result.blocked_zones.is_empty() {
    every usable in result.usable_places.items { usable > 0 }
  }

  blocked_zones = parts.blowers.blocked_zones()
  Vacancies {
    usable_places: count_usable_places(parts.plant, blocked_zones),
    free_places: count_free_places(parts.plant),
    blocked_zones,
    closures: parts.closures,
    reserved: parts.reserved,
  }
}

fn all_places(plant: Plant) -> SideTable<DockId, Int> {
  SideTable<DockId, Int>.filled_by(plant.site.docks, dock => Int(dock.places))
}

fn count_free_places(plant: Plant) -> SideTable<DockId, Int> {
  claim never panics
  claim result.items.size == plant.site.docks.size
  claim every dock: DockId {
    Int(dock) >= result.items.size or result[dock] == room(plant, dock)
  }

  var places = all_places(plant)
  for id, carrier in plant.carriers {
    invariant places.items.size == plant.site.docks.size
    invariant every dock: DockId {
      Int(dock) >= places.items.size
        or places[dock]
          == room(plant, dock) + _rest.entry_list().count(entry => entry.value.holds(dock))
    }

    proof has_a_route(plant, id)
    subtract_bookings(edit places, carrier.legs)
    if carrier.place is :dock(dock) { places[dock] -= 1 }
  }

  places
}

// A stranded carrier's places on its side of the jam don't count. Either it will pass through them,
// or the bay leads into a blocked zone, which already stops every route through it.
pub fn count_usable_places(plant: Plant, blocked_zones: Set<ZoneId>) -> SideTable<DockId, Int> {
  claim never panics
  claim result.items.size == plant.site.docks.size
  claim if blocked_zones.is_empty() {
    every usable in result.items { usable > 0 }
  }

  var places = all_places(plant)
  if blocked_zones.is_empty() { return places }

  for id, carrier in plant.carriers {
    invariant every dock: DockId {
      Int(dock) >= places.items.size or places[dock] > _rest.size() - plant.carriers.size
    }

    proof has_a_route(plant, id)
    subtract_bookings(edit places, stranded_legs(carrier.legs, blocked_zones))
  }

  places
}

fn subtract_bookings(edit places: SideTable<DockId, Int>, legs: [Leg]) {
  proved require routes.has_no_repeats(legs)
  proved require every leg in legs {
    Int(leg.to) < places.items.size and places[leg.to] > Int.min_value()
  }

  claim never panics
  claim places.items.size == old places.items.size
  claim every dock: DockId {
    if Int(dock) < places.items.size { places[dock] == (old places)[dock] - bookings(legs, dock) }
  }

  for leg in legs { places[leg.to] -= 1 }
}

// The legs that a carrier can't finish until a jam is cleared. If there are any, it's stranded.
fn stranded_legs(legs: [Leg], blocked_zones: Set<ZoneId>) -> [Leg] {
  from legs

  first = legs.find_where(leg => blocked_zones.has(leg.zone)) else legs.size
  legs[first..]
}

pub fn Vacancies.is_stranded(self, carrier: Carrier) -> Bool {
  not stranded_legs(carrier.legs, @blocked_zones).is_empty()
}

// Whether a dock with this many places left has one for a carrier that was sent with this urgency.
// The last in a bin whose reserve is on is only for a stat one.
pub fn has_a_place(dock: DockId, left: Int, urgency: Urgency, reserved: Set<DockId>) -> Bool {
  left > 1 or (left == 1 and (urgency is :stat or not reserved.has(dock)))
}

pub fn Vacancies.has_room(self, dock: DockId, urgency: Urgency) -> Bool {
  has_a_place(dock, @free_places[dock], urgency, @reserved)
}

// Returns what keeps a carrier at its station with first call on no place. A closure or a jam may
// last for hours, and others can use the places meanwhile.
pub fn Vacancies.lasting_hold(self, order: Order, route: [Leg]) -> Hold? {
  if @closures.is_closed(order.to) { :closed(order.to) } else { @hold_by_jam(route) }
}

pub fn Vacancies.hold_by_jam(self, route: [Leg]) -> Hold? {
  if route.first_where(leg => @blocked_zones.has(leg.zone)) is some(blocked) {
    return :zone_blocked(blocked.zone)
  }

  full = try route.first_where(leg => @usable_places[leg.to] == 0)
  :no_room(full.to)
}

// Keeps a place in each dock of its route for a carrier that's waiting at its station. Otherwise a
// long route's places and its blower might never all be free at once. But a full bin may stay so
// for hours, so a carrier that's waiting for one keeps no bay.
//
// A full bay's count goes below 0, so that a place that's given up later goes to those who were
// waiting for it.
pub fn Vacancies.give_first_call(edit self, order: Order, route: [Leg]) {
  proved require routes.has_no_repeats(route), @has_no_count_below(Int.min_value() + 1)
  proved require Int(order.to) < @free_places.items.size
  proved require every leg in route { Int(leg.to) < @free_places.items.size }
  claim never panics
  claim identical(self, Vacancies { ..old self, free_places: @free_places })
  claim @has_lost_at_most(1, old self)
  claim every at, free in @free_places.items { free <= (old @free_places.items)[at] }
  claim if not (old self).has_room(order.to, order.urgency) { identical(self, old self) }

  if @has_room(order.to, order.urgency) { subtract_bookings(edit @free_places, route) }
}

// Counts the places that a carrier books as it leaves its station.
pub fn Vacancies.book(edit self, route: [Leg]) {
  proved require routes.has_no_repeats(route)
  proved require every leg in route {
    Int(leg.to) < @free_places.items.size and @free_places[leg.to] > 0
  }

  subtract_bookings(edit @free_places, route)
}

// Counts the place that a carrier gives up as it leaves a bay.
pub fn Vacancies.release(edit self, bay: DockId) { @free_places[bay] += 1 }

// Counts the places of a carrier that's been redirected, in place of those that it had.
pub fn Vacancies.rebook(edit self, before: [Leg], after: [Leg]) {
  proved require routes.has_no_repeats(before), routes.has_no_repeats(after)
  claim @free_places.items.size == old @free_places.items.size
  claim @usable_places.items.size == old @usable_places.items.size
  claim every dock: DockId {
    if Int(dock) < @free_places.items.size {
      @free_places[dock]
        == (old @free_places)[dock] + bookings(before, dock) - bookings(after, dock)
    }
  }

  for leg in before { @free_places[leg.to] += 1 }
  for leg in after { @free_places[leg.to] -= 1 }
  for leg in stranded_legs(before, @blocked_zones) { @usable_places[leg.to] += 1 }
  for leg in stranded_legs(after, @blocked_zones) { @usable_places[leg.to] -= 1 }
}

// For each dock, whether all its places are booked by carriers that a jam keeps from reaching it.
pub fn Vacancies.tied_up_docks(self) -> List<Bool> {
  @usable_places.items.map(places => places == 0)
}
