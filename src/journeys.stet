// The record of journeys: those under way, and the latest ones to have ended.
import shared_state { Queue, Table, Visitor }
import ./blowers { Load }
import ./layout { DockId, ZoneId }
import ./plant { CarrierId }

const max_ended = 10_000
pub const long_wait = 300s

pub type JourneyId = distinct Int

// These are in order, with the most urgent first.
pub type Urgency = stat | urgent | routine

pub data Order { carrier: CarrierId, from: DockId, to: DockId, urgency: Urgency, load: Load }

// Why a carrier is waiting.
pub type Hold = zone_busy(ZoneId) | zone_blocked(ZoneId) | no_room(DockId) | closed(DockId)

pub type Outcome = delivered | canceled | removed

pub data Ending { outcome: Outcome, at: Duration }

pub data Journey {
  id: JourneyId,
  order: Order,
  asked: DockId,  // The station that was first asked for. The order has where it's going now.
  sent: Duration,
  ending: Ending? = none,
}

// The urgency with which a journey goes in line. Its order keeps the one that it was sent with.
pub fn Journey.urgency_at(self, now: Duration) -> Urgency {
  if @order.urgency is :routine and now - @sent >= long_wait { :urgent } else { @order.urgency }
}

// The same journey, with only its destination changed.
pub spec fn Journey.bound_for(self, to: DockId) -> Journey {
  Journey { ..self, order: Order { ..@order, to } }
}

type EndedJourney = Journey where it.ending is not none

pub type Journeys {
  pub readonly active: Map<CarrierId, Journey> = Map(),
  ended: Queue<EndedJourney> = Queue(),
  next_id: Int = 1,
}
  claim every id, journey in @active { journey.order.carrier == id and journey.ending is none }

pub fn Journeys.new() -> Journeys { Journeys {} }

pub fn Journeys.visit(edit self, edit visitor: Visitor) { @ended.visit(edit visitor) }

pub fn Journeys.begin(edit self, order: Order, asked: DockId, now: Duration) -> JourneyId {
  require not @active.has(order.carrier)
  claim never panics except [out_of_numbers]
  claim @active.get(order.carrier) == Journey { id: result, order, asked, sent: now }
  claim every other: CarrierId {
    other == order.carrier or @active.get(other) == (old @active).get(other)
  }

  id = JourneyId(@next_id)
  @next_id = @next_id.checked_add(1) else out_of_numbers()
  @active[order.carrier] = Journey { id, order, asked, sent: now }
  id
}

pub fn out_of_numbers() -> never { panic("there have been 2^63 journeys") }

pub fn Journeys.redirect(edit self, carrier: CarrierId, to: DockId) {
  proved require @active.has(carrier)
  claim @active.get(carrier) == (old @active)[carrier].bound_for(to)
  claim every other: CarrierId {
    other == carrier or @active.get(other) == (old @active).get(other)
  }

  @active[carrier].order.to = to
}

pub fn Journeys.end(edit self, carrier: CarrierId, outcome: Outcome, now: Duration) {
  proved require @active.has(carrier)
  claim never panics except [Table.put, Table.remove]
  claim not @active.has(carrier)
  claim every other: CarrierId {
    other == carrier or @active.get(other) == (old @active).get(other)
  }

  journey = @active.swap_remove(carrier) else panic("only a journey that's under way can end")
  @ended.push_back(Journey { ..journey, ending: Ending { outcome, at: now } })
  if @ended.size() > max_ended { @ended.pop_front() }
}

pub fn Journeys.oldest_first(self) -> List<Journey> { @active.values().sorted_by(each => each.id) }

pub fn Journeys.find(self, id: JourneyId) -> Journey? {
  claim if result is some(found) and found.ending is none {
    @active.get(found.order.carrier) == found
  }

  claim if result is some(found) { found.id == id }

  for _, journey in @active {
    if journey.id == id { return journey }
  }

  for index in reverse 0..@ended.size() {
    if @ended.get(index) is some(journey) and journey.id == id { return journey }
  }

  none
}
