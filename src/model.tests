// A slow, plain version of the network, written from README.md and NOTES.md, to compare the real
// one with. It keeps no tables, and works each answer out from the journeys under way. The only
// rule that it shares with the real one is the choice of route, which routes.tests checks.
import ./blowers { Load }
import ./journeys { Order, Urgency }
import ./layout { DockId, Layout, NodeId, Stretch, ZoneId }
import ./plant { CarrierId }
import ./routes { Leg }

// Part of a leg. Places are named as the polls name them.
data Step { at: Text, phase: Text, time: Duration }

data Trip {
  number: Int,
  order: Order,
  asked: DockId,
  sent: Duration,
  legs: List<Leg> = [],    // The legs that are booked and not yet finished.
  steps: List<Step> = [],  // What's left of the current leg, while it's in a tube.
  due: Duration = 0s,
  is_missing: Bool = false,
}

// An empty that a station could give, out of its surplus or as a loan.
data Offer { from: DockId, is_loan: Bool }

// What's remembered of a station that has run out. The pairs are a zone, and whether it was a loan.
data Out {
  since: Duration,
  promised: (ZoneId, Bool)? = none,
  let_down_at: Map<(ZoneId, Bool), Duration> = Map(),
}

pub type Model {
  site: Layout,
  pub readonly now: Duration = 0s,
  pub readonly places: Map<CarrierId, Text> = Map(),
  trips: Map<CarrierId, Trip> = Map(),  // The oldest is first.
  reasons: Map<CarrierId, Text> = Map(),
  pub readonly endings: Map<Int, Text> = Map(),
  jams: Set<Text> = Set(),
  pub readonly closed: Map<DockId, DockId?> = Map(),  // Each with its stand-in.
  reserved: Set<DockId> = Set(),
  out: Map<DockId, Out> = Map(),
  pub readonly last_carrier: Int = 0,
  pub readonly last_journey: Int = 0,
}

pub fn Model.new(site: Layout) -> Model {
  var model = Model { site }
  for station in site.stations() {
    for _ in 0..site.stock_of(station) { model.put_on_rack(station) }
  }

  model
}

fn Model.name(self, dock: DockId) -> Text { @site.docks[dock].name }

fn Model.inside(self, dock: DockId) -> Text {
  if @site.docks[dock].kind is :bay(_, _) { "bay:{@name(dock)}" } else { "bin:{@name(dock)}" }
}

fn Model.carriers_at(self, place: Str) -> List<CarrierId> {
  @places.filter_map((id, at) => if at == place { id } else { none })
}

fn Model.empties(self, station: DockId) -> List<CarrierId> {
  @carriers_at("rack:{@name(station)}").filter(id => not @trips.has(id))
}

fn Model.put_on_rack(edit self, station: DockId) {
  @last_carrier += 1
  @places[CarrierId(@last_carrier)] = "rack:{@name(station)}"
}

fn Model.begin(edit self, order: Order, asked: DockId) {
  @last_journey += 1
  @trips[order.carrier] = Trip { number: @last_journey, order, asked, sent: @now }
}

fn Model.end(edit self, id: CarrierId, outcome: Str) {
  @endings[@trips[id].number] = "state={outcome} ended={seconds(@now)}{@asked(@trips[id])}"
  @trips.retain((other, _) => other != id)
}

fn Model.asked(self, trip: Trip) -> Text {
  if trip.asked == trip.order.to { "" } else { " asked={@name(trip.asked)}" }
}

fn seconds(time: Duration) -> Text { time.float_seconds().to_fixed(3) }

// The commands, each of which returns its reply.

pub fn Model.send(edit self, from: DockId, asked: DockId, urgency: Urgency, load: Load) -> Text {
  to = @end_of_chain(asked) else return "ERR station_closed"
  carrier = @empties(from).min() else return "ERR no_empties"
  if from == to { return "ERR same_station" }
  @begin(Order { carrier, from, to, urgency, load }, asked)
  reply = "OK journey={@last_journey} carrier={carrier}"
  @dispatch()
  if @closed.has(asked) { "{reply} to={@name(to)}" } else { reply }
}

fn Model.end_of_chain(self, station: DockId) -> DockId? {
  if @closed.has(station) { @end_of_chain(try @closed[station]) } else { station }
}

fn listing(rows: [Text]) -> Text { "OK {rows.size}" + rows.map(row => "\n{row}").join("") }

pub fn Model.cancel(edit self, number: Int) -> Text {
  if @endings.has(number) { return "ERR already_ended" }
  trips = @trips.values()
  trip = trips.first_where(each => each.number == number) else return "ERR unknown_journey"
  if not trip.legs.is_empty() { return "ERR already_launched" }
  @end(trip.order.carrier, "canceled")
  @dispatch()
  "OK"
}

pub fn Model.redirect(edit self, number: Int, asked: DockId) -> Text {
  if @endings.has(number) { return "ERR already_ended" }
  trips = @trips.values()
  trip = trips.first_where(each => each.number == number) else return "ERR unknown_journey"
  to = @end_of_chain(asked) else return "ERR station_closed"
  if @turn(trip.order.carrier, to, @trial_line()) is some(refusal) { return "ERR {refusal}" }
  @dispatch()
  "OK to={@name(to)}"
}

// Changes a trip's destination, or returns why it can't.
fn Model.turn(edit self, id: CarrierId, to: DockId, line: [Order]) -> Text? {
  trip = copy @trips[id]
  if to == trip.order.to { return none }
  if trip.legs.is_empty() {
    if to == trip.order.from { return "same_station" }
  } else {
    if not trip.is_in_a_bay() and @site.is_station(trip.legs[0].to) { return "too_late" }
    planned = trip.legs[if trip.is_in_a_bay() { 0 } else { 1 }]
    route = routes.from_bay(@site, planned.from, planned.zone, to)
    old_zones = trip.legs.map(leg => leg.zone)
    if route.any(leg => @is_blocked(leg.zone) and not old_zones.has(leg.zone)) {
      return "zone_blocked"
    }

    kept = @first_calls_before(id, line)
    if route.any(leg => not trip.has_booked(leg.to) and @is_full(leg.to, trip.order, kept)) {
      return "no_room"
    }

    @trips[id].legs = if trip.is_in_a_bay() { route } else { trip.legs[..1] + route }
  }

  @trips[id].order.to = to
  none
}

pub fn Model.close(edit self, station: DockId, stand_in: DockId?) -> Text {
  if stand_in is some(other) and @closed.has(other) { return "ERR station_closed" }
  if stand_in == station { return "ERR same_station" }
  @closed[station] = stand_in
  line = @trial_line()
  for order in line.filter(each => @closed.has(each.to)).sorted_by(each => each.load is :empty) {
    if order.to != station and @trips[order.carrier].has_booked(order.to) { continue }
    to = @end_of_chain(order.to) else continue
    _ = @turn(order.carrier, to, line.map(each => @trips.get(each.carrier)?.order else each))
  }

  @dispatch()
  coming = @trips.values().filter(trip => trip.has_booked(station))
  listing(coming.map(trip => "journey={trip.number}"))
}

pub fn Model.open(edit self, station: DockId) -> Text {
  _ = @closed.swap_remove(station)
  @dispatch()
  "OK"
}

pub fn Model.reserve(edit self, station: DockId, word: Str) -> Text {
  if word == "on" and @site.docks[station].places < 2 { return "ERR bin_too_small" }
  @reserved.retain(other => other != station)
  if word == "on" { @reserved.add(station) }
  @dispatch()
  "OK"
}

pub fn Model.unload(edit self, station: DockId) -> Text {
  arrivals = @carriers_at(@inside(station))
  for id in arrivals { @places[id] = "rack:{@name(station)}" }
  @dispatch()
  listing(arrivals.sorted().map(id => "carrier={id}"))
}

pub fn Model.add(edit self, station: DockId) -> Text {
  @put_on_rack(station)
  @dispatch()
  "OK carrier={@last_carrier}"
}

pub fn Model.remove(edit self, id: CarrierId) -> Text {
  if not @places.has(id) { return "ERR unknown_carrier" }
  if @trips.get(id) is some(trip) {
    if not trip.steps.is_empty() and not trip.is_missing { return "ERR carrier_moving" }
    @jams.swap_remove(@places[id])
    @end(id, "removed")
  }

  _ = @places.swap_remove(id)
  @dispatch()
  "OK"
}

pub fn Model.jam(edit self, stretch: Str) -> Text {
  @jams.add("stretch:{stretch}")
  "OK"
}

pub fn Model.clear(edit self, stretch: Str) -> Text {
  for id in @carriers_at("stretch:{stretch}") {
    if @is_caught(@trips[id]) and @trips[id].due <= @now { @start_step(id) }
  }

  @jams.swap_remove("stretch:{stretch}")
  @dispatch()
  "OK"
}

// The numbers of the journeys that have left their stations.
pub fn Model.launched(self) -> List<Int> {
  @trips.values().filter(trip => not trip.legs.is_empty()).map(trip => trip.number)
}

// Travel.

// Lists the nodes from a dock's mouth to the blower.
fn path(site: Layout, zone: ZoneId, dock: DockId) -> List<NodeId> {
  tree = site.zones[zone]
  var nodes: List<NodeId> = [tree.mouths[dock]]
  while tree.nodes[nodes[nodes.size - 1]].parent is some(parent) { nodes.push(parent) }
  nodes
}

// Lists the places from a dock's mouth to just past the junction with another, and their lengths.
fn way_back(site: Layout, zone: ZoneId, dock: DockId, other: DockId) -> List<(Text, Int)> {
  var way = List<(Text, Int)>()
  for node in path(site, zone, dock) {
    stretch = Stretch { zone, node }
    is_junction = path(site, zone, other).has(node)
    if not way.is_empty() { way.push(("diverter:{site.node(stretch).name}", 1)) }
    meters = if is_junction { 4 } else { site.node(stretch).meters }
    way.push(("stretch:{site.stretch_name(stretch)}", meters))
    if is_junction { break }
  }

  way
}

fn steps_of(site: Layout, leg: Leg, load: Load) -> List<Step> {
  speed = if load is :fragile { 4 } else { 8 }
  back = way_back(site, leg.zone, leg.from, leg.to)
  out = way_back(site, leg.zone, leg.to, leg.from).reversed()
  var steps: List<Step> = [Step { at: back[0].0, phase: "aligning", time: 2s }]
  for (at, meters) in back {
    steps.push(Step { at, phase: "sucking", time: 1s * meters / speed })
  }

  steps.push(Step { at: out[0].0, phase: "reversing", time: 2s })
  for (at, meters) in out {
    steps.push(Step { at, phase: "pushing", time: 1s * meters / speed })
  }

  steps
}

fn Model.is_caught(self, trip: Trip) -> Bool {
  step = trip.steps[0]
  @jams.has(step.at) and (step.phase == "sucking" or step.phase == "pushing")
}

fn Model.start_step(edit self, id: CarrierId) {
  edit trip = @trips[id]
  @places[id] = trip.steps[0].at
  (trip.due, trip.is_missing) = (@now + trip.steps[0].time, false)
}

// When a carrier will next move or be missed. Ties go to the earlier zone.
fn Model.next_event(self, trip: Trip) -> (Duration, ZoneId, CarrierId)? {
  if trip.steps.is_empty() or trip.is_missing { return none }
  (trip.due + if @is_caught(trip) { 5s } else { 0s }, trip.legs[0].zone, trip.order.carrier)
}

pub fn Model.advance(edit self, time: Duration) {
  limit = @now + time
  while @trips.filter_map((_, trip) => @next_event(trip)).min() is some((at, _, id)) {
    if at > limit { break }
    @now = at
    if @is_caught(@trips[id]) {
      @trips[id].is_missing = true
      @dispatch()
    } else {
      _ = @trips[id].steps.remove(0)
      if @trips[id].steps.is_empty() { @land(id) } else { @start_step(id) }
    }
  }

  @now = limit
}

fn Model.land(edit self, id: CarrierId) {
  dock = @trips[id].legs.remove(0).to
  @places[id] = @inside(dock)
  if @trips[id].legs.is_empty() {
    if @trips[id].order.load is :empty { @places[id] = "rack:{@name(dock)}" }
    @end(id, "delivered")
  }

  @dispatch()
}

// The order of launches.

fn Model.is_blocked(self, zone: ZoneId) -> Bool {
  @trips.any((_, trip) => trip.is_missing and trip.legs[0].zone == zone)
}

fn Model.zone_reason(self, zone: ZoneId) -> Text? {
  name = @site.zones[zone].name
  if @is_blocked(zone) { return "zone_blocked:{name}" }
  is_busy = @trips.any((_, trip) => not trip.steps.is_empty() and trip.legs[0].zone == zone)
  if is_busy { "zone_busy:{name}" } else { none }
}

fn Trip.has_booked(self, dock: DockId) -> Bool { @legs.any(leg => leg.to == dock) }
fn Trip.is_in_a_bay(self) -> Bool { @steps.is_empty() and not @legs.is_empty() }
fn Trip.is_in(self, bay: DockId) -> Bool { @is_in_a_bay() and @legs[0].from == bay }

fn Model.holding(self, dock: DockId) -> Int { @carriers_at(@inside(dock)).size }
fn Model.incoming(self, dock: DockId) -> Int { @trips.count((_, trip) => trip.has_booked(dock)) }

fn Model.room(self, dock: DockId) -> Int {
  @site.docks[dock].places - @holding(dock) - @incoming(dock)
}

// How many of a dock's places only a stat journey may have.
fn Model.for_stat(self, dock: DockId) -> Int {
  if @reserved.has(dock) { 1 } else { 0 }
}

fn Model.is_stranded(self, trip: Trip) -> Bool { trip.legs.any(leg => @is_blocked(leg.zone)) }

fn Model.is_cut_off_from(self, trip: Trip, dock: DockId) -> Bool {
  last = trip.legs.find_where(leg => leg.to == dock) else return false
  trip.legs[..last + 1].any(leg => @is_blocked(leg.zone))
}

fn Model.is_tied_up(self, dock: DockId) -> Bool {
  booked = @trips.count((_, trip) => @is_cut_off_from(trip, dock))
  shut_in = @trips.count((_, trip) => trip.is_in(dock) and @is_blocked(trip.legs[0].zone))
  booked + shut_in == @site.docks[dock].places
}

fn Model.jam_reason(self, route: [Leg]) -> Text? {
  if route.first_where(leg => @is_blocked(leg.zone)) is some(shut) {
    return @zone_reason(shut.zone)
  }

  "no_room:{@name((try route.first_where(leg => @is_tied_up(leg.to))).to)}"
}

// An empty that hasn't been launched has no trip, and never rises.
fn Model.urgency_in_line(self, order: Order) -> Urgency {
  is_old = @trips.get(order.carrier) is some(trip) and trip.sent + 5m <= @now
  match order.urgency {
    :stat => :stat
    :urgent => :urgent
    :routine => if is_old { :urgent } else { :routine }
  }
}

fn Model.line(edit self) -> List<Order> {
  var turns = @trips.map((_, trip) => (trip.sent, trip.order))
  for (time, empty) in @restocking() {
    turns.insert(turns.find_where(turn => turn.0 > time) else turns.size, (time, empty))
  }

  orders = turns.map(turn => turn.1)
  Urgency.all.flat_map(urgency => orders.filter(order => @urgency_in_line(order) == urgency))
}

// Draws up the line, but promises nothing.
fn Model.trial_line(self) -> List<Order> {
  var trial = copy self
  trial.line()
}

// Has an entry for each place that someone ahead of a carrier has first call on.
fn Model.first_calls_before(self, id: CarrierId, line: [Order]) -> List<DockId> {
  var kept = List<DockId>()
  for order in line {
    if order.carrier == id { break }
    if @closed.has(order.to) { continue }
    route = routes.between(@site, order.from, order.to)
    if @places[order.carrier].starts_with("rack:") and @jam_reason(route) is none {
      kept.extend(@needed(order, route, kept))
    }
  }

  kept
}

fn Model.needed(self, order: Order, route: [Leg], kept: [DockId]) -> List<DockId> {
  if @is_full(order.to, order, kept) { [order.to] } else { route.map(leg => leg.to) }
}

fn Model.dispatch(edit self) {
  @note_who_is_out()
  line = @line()
  var kept = List<DockId>()
  for order in line {
    if @places[order.carrier].starts_with("rack:") {
      @leave_station(order, line, edit kept)
    } else {
      @leave_bay(order)
    }
  }

  @note_who_is_out()
}

// `kept` has an entry for each place that someone earlier in line has first call on.
fn Model.leave_station(edit self, order: Order, line: [Order], edit kept: List<DockId>) {
  if @closed.has(order.to) {
    @reasons[order.carrier] = "closed:{@name(order.to)}"
    return
  }

  route = routes.between(@site, order.from, order.to)
  if @jam_reason(route) is some(reason) {
    @reasons[order.carrier] = reason
    return
  }

  needed = @needed(order, route, kept)
  for dock in needed {
    trips = line.filter_map(other => @trips.get(other.carrier))
    inside = trips.filter(trip => trip.is_in(dock))
    elsewhere = inside.filter(trip => trip.legs[0].zone != route[0].zone)
    unaged_first = elsewhere.min_by(trip => (Int(trip.order.urgency), trip.number))
    same_way = elsewhere.filter(trip => trip.legs[0].zone == unaged_first?.legs.first()?.zone)
    holders = (if order.urgency is :stat { same_way + elsewhere } else { elsewhere })
      + inside.filter(trip => trip.legs[0].zone == route[0].zone)
      + trips.filter(trip => trip.has_booked(dock))
    for holder in holders {
      if @is_full(dock, order, kept) { @leave_bay(holder.order) }
    }
  }

  full = needed.last_where(dock => @is_full(dock, order, kept))
  reason = full.map(dock => "no_room:{@name(dock)}") else @zone_reason(route[0].zone)
  @reasons[order.carrier] = reason else return @launch(order, route)
  kept.extend(needed)
}

fn Model.is_full(self, dock: DockId, order: Order, kept: [DockId]) -> Bool {
  free = @room(dock) - kept.count(each => each == dock)
  free <= if order.urgency is :stat { 0 } else { @for_stat(dock) }
}

fn Model.leave_bay(edit self, order: Order) {
  trip = @trips[order.carrier]
  if not trip.is_in_a_bay() { return }
  @reasons[order.carrier] = @zone_reason(trip.legs[0].zone) else return @launch(order, trip.legs)
}

fn Model.launch(edit self, order: Order, route: [Leg]) {
  if not @trips.has(order.carrier) { @begin(order, order.to) }
  edit trip = @trips[order.carrier]
  (trip.legs, trip.steps) = (copy route, steps_of(@site, route[0], order.load))
  @start_step(order.carrier)
}

// Empties.

fn Model.wanted(self, station: DockId) -> Int {
  if @closed.has(station) { 0 } else { @site.stock_of(station) }
}

fn Model.expected(self, station: DockId) -> Int {
  @empties(station).size + @trips.count(
    (_, trip) => trip.order.to == station and trip.order.load is :empty and not @is_stranded(trip)
  )
}

fn Model.note_who_is_out(edit self) {
  for station in @site.stations() {
    is_out = @wanted(station) > 0 and @expected(station) == 0
    if not is_out { _ = @out.swap_remove(station) }
    if is_out and not @out.has(station) { @out[station] = Out { since: @now } }
  }
}

// Returns each empty with the time from which it goes in line.
fn Model.restocking(edit self) -> List<(Duration, Order)> {
  short = @site.stations().filter(to => @expected(to) < @wanted(to) and @room(to) > @for_stat(to))
  run_out = short.filter(to => @expected(to) == 0).sorted_by(to => (@out[to].since, to))
  var orders = List<Order>(), turns = List<(Duration, Order)>()
  for to in run_out + short.filter(to => not run_out.has(to)).sorted_by(to => @expected(to)) {
    has_run_out = run_out.has(to)
    offers = @offers(orders).filter(offer => has_run_out or not offer.is_loan)
    if has_run_out and @out[to].promised is some(source) {
      if not offers.any(offer => @source(offer) == source) { @out[to].let_down_at[source] = @now }
    }

    best = offers
      .filter(offer => @jam_reason(routes.between(@site, offer.from, to)) is none)
      .min_by(offer => (@time_in_line(offer, to), @rank(offer, to, orders)))
    if has_run_out { @out[to].promised = best.map(offer => @source(offer)) }
    offer = best else continue
    carrier = @unpromised(offer.from, orders).last() else panic("a giver has an empty")
    urgency: Urgency = if has_run_out { :urgent } else { :routine }
    order = Order { carrier, from: offer.from, to, urgency, load: :empty }
    orders.push(order)
    turns.push((@time_in_line(offer, to), order))
  }

  turns
}

fn Model.offers(self, orders: [Order]) -> List<Offer> {
  var offers = List<Offer>()
  for from in @site.stations() {
    left = @unpromised(from, orders).size - 1
    if left >= @wanted(from) { offers.push(Offer { from, is_loan: false }) }
    if left >= @wanted(from) or left > 0 { offers.push(Offer { from, is_loan: true }) }
  }

  offers
}

fn Model.source(self, offer: Offer) -> (ZoneId, Bool) { (@site.zone_of(offer.from), offer.is_loan) }

fn Model.time_in_line(self, offer: Offer, to: DockId) -> Duration {
  out = @out.get(to) else return @now
  let_down_at = out.let_down_at.get(@source(offer)) else return out.since
  max(out.since, let_down_at - 5m)
}

fn Model.unpromised(self, station: DockId, orders: [Order]) -> List<CarrierId> {
  @empties(station).filter(id => not orders.any(order => order.carrier == id))
}

// A surplus comes before a loan, and then the nearest zone, and there the station with most to
// spare.
fn Model.rank(self, offer: Offer, to: DockId, orders: [Order]) -> (Bool, Int, ZoneId, Int, Int) {
  Offer { from, is_loan } = offer
  spare = @unpromised(from, orders).size - @wanted(from)
  (is_loan, routes.between(@site, from, to).size, @site.zone_of(from), -spare, -Int(from))
}

// The polls, each of which returns its rows.

pub fn Model.journey_rows(self) -> List<Text> {
  @trips.map((id, trip) => {
    Order { from, to, urgency, load, .. } = trip.order
    "journey={trip.number} carrier={id} from={@name(from)} to={@name(to)} urgency={urgency}"
      + " load={load} sent={seconds(trip.sent)} {@progress(id)}{@asked(trip)}"
  })
}

fn Model.progress(self, id: CarrierId) -> Text {
  step = @trips[id].steps.first() else return "state=waiting at={@places[id]} reason={@reasons[id]}"
  if @trips[id].is_missing { return "state=missing at={@places[id]}" }
  "state=moving at={@places[id]} phase={step.phase}"
}

pub fn Model.zone_rows(self) -> List<Text> {
  in_tubes = @trips.keys().filter(id => not @trips[id].steps.is_empty())
  List.filled_by(@site.zones.size, zone => {
    name = @site.zones[zone].name
    match in_tubes.first_where(id => @trips[id].legs[0].zone == ZoneId(zone)) {
      some(id) => "zone={name} carrier={id} {@progress(id)}"
      none => "zone={name} state=idle"
    }
  })
}

pub fn Model.missing_rows(self) -> List<Text> {
  @trips.keys().sorted().filter(id => @trips[id].is_missing).map(id => {
    trip = @trips[id]
    "carrier={id} journey={trip.number} zone={@site.zones[trip.legs[0].zone].name}"
      + " stretch={@places[id].trim_prefix("stretch:")} overdue={seconds(@now - trip.due)}"
  })
}

fn Model.occupancy(self, dock: DockId) -> Text {
  "holding={@holding(dock)} incoming={@incoming(dock)} places={@site.docks[dock].places}"
}

pub fn Model.bay_rows(self) -> List<Text> {
  @site.bays().map(bay => "bay={@name(bay)} {@occupancy(bay)}")
}

pub fn Model.station_rows(self) -> List<Text> {
  @site.stations().map(station => @station_row(station))
}

pub fn Model.full_rows(self) -> List<Text> {
  @site.stations()
    .filter(station => {
      stuck = @trips.count((_, trip) => trip.has_booked(station) and @is_stranded(trip))
      @would_be_full(station, 0) or (@holding(station) >= 1 and @would_be_full(station, stuck))
    })
    .map(station => @station_row(station))
}

fn Model.would_be_full(self, station: DockId, more: Int) -> Bool {
  @holding(station) + more + @for_stat(station) >= @site.docks[station].places
}

fn Model.station_row(self, station: DockId) -> Text {
  "station={@name(station)} zone={@site.zones[@site.zone_of(station)].name}"
    + " empties={@empties(station).size} wanted={@wanted(station)} {@occupancy(station)}"
    + " reserved=1".repeat(@for_stat(station))
    + @closure(station)
}

fn Model.closure(self, station: DockId) -> Text {
  if not @closed.has(station) { return "" }
  " state=closed forward={@closed[station].map(stand_in => @name(stand_in)) else "-"}"
}
