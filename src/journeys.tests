test "the last 10,000 journeys to end are remembered, and any that are under way" {
  var journeys = Journeys()
  order = Order {
    carrier: CarrierId(1),
    from: DockId(0),
    to: DockId(1),
    urgency: :stat,
    load: :empty,
  }

  lasting = journeys.begin(Order { ..order, carrier: CarrierId(2) }, order.to, 0s)
  for _ in 0..10_001 {
    _ = journeys.begin(order, order.to, 0s)
    journeys.end(order.carrier, :delivered, 1s)
  }

  expect journeys.find(lasting) is some(Journey { ending: none, .. })
  expect journeys.find(JourneyId(2)) is none
  expect journeys.find(JourneyId(3)) is some(Journey { ending: some(_), .. })
}
