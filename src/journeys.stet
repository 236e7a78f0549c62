// The record of journeys: those under way, and the latest ones to have ended.
import shared_state { Queue, Visitor }
import ./blowers { Load }
import ./layout { DockId }
import ./plant { CarrierId }

const max_ended = 10_000

pub type JourneyId = distinct Int

// These are in order, with the most urgent first.
pub type Urgency = stat | urgent | routine

pub data Order { carrier: CarrierId, from: DockId, to: DockId, urgency: Urgency, load: Load }

pub type Outcome = delivered | canceled | removed

pub data Ending { outcome: Outcome, at: Duration }

pub data Journey { id: JourneyId, order: Order, sent: Duration, ending: Ending? = none }

pub type Journeys {
  pub readonly active: Map<CarrierId, Journey> = Map(),
  ended: Queue<Journey> = Queue(),
  next_id: Int = 1,
}

pub fn Journeys.new() -> Journeys { Journeys {} }

pub fn Journeys.visit(edit self, edit visitor: Visitor) { @ended.visit(edit visitor) }

pub fn Journeys.begin(edit self, order: Order, now: Duration) -> JourneyId {
  require not @active.has(order.carrier)

  id = JourneyId(@next_id)
  @next_id += 1
  @active[order.carrier] = Journey { id, order, sent: now }
  id
}

pub fn Journeys.end(edit self, carrier: CarrierId, outcome: Outcome, now: Duration) {
  journey = @active.swap_remove(carrier) else panic("only a journey that's under way can end")
  @ended.push_back(Journey { ..journey, ending: Ending { outcome, at: now } })
  if @ended.size() > max_ended { @ended.pop_front() }
}

pub fn Journeys.oldest_first(self) -> List<Journey> { @active.values().sorted_by(each => each.id) }

pub fn Journeys.find(self, id: JourneyId) -> Journey? {
  for _, journey in @active {
    if journey.id == id { return journey }
  }

  for index in reverse 0..@ended.size() {
    if @ended.get(index) is some(journey) and journey.id == id { return journey }
  }

  none
}
