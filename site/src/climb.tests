fn landing_on(shelf: Shelf) -> List<Reading> {
  rest = Reading { angle: 6.3, is_touching: true, is_still: true, base_on: shelf }
  [Reading { angle: 0.0 }, Reading { angle: 6.3 }] + List.filled(referee.steady_ticks, rest)
}

test "a climb may skip shelves, and never goes down" {
  var climb = Climb()
  climb.record_throw(landing_on(:chair), true)
  climb.record_throw(landing_on(:stool), true)
  climb.record_throw([], false)
  expect climb == Climb { shelf: :chair, sips: 8, throws: 3, timed_throws: 2 }
  expect not climb.is_finished()

  climb.record_throw(landing_on(:fridge), true)
  expect climb.is_finished() and not climb.is_timed()
}

test "eight sips empty the bottle, and a ninth does nothing" {
  var climb = Climb()
  for left in [7, 6, 5, 4, 3, 2, 1, 0, 0] {
    climb.sip()
    expect climb.sips == left
  }
}
