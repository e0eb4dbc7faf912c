fn flight(from_degrees: Int, to_degrees: Int) -> List<Reading> {
  [from_degrees, to_degrees].map(degrees => Reading { angle: F64(degrees).to_radians() })
}

fn rest(ticks: Size, shelf: Shelf? = Shelf.stool) -> List<Reading> {
  List.filled(ticks, Reading { angle: tau, is_touching: true, is_still: true, base_on: shelf })
}

const wobble = Reading { angle: tau, is_touching: true, base_on: Shelf.stool }

test "a full turn either way and a steady rest make a landing" {
  expect judge(flight(0, each(360, -360, 725)) + rest(96)) == :landed(:stool)
}

test "a turn that's finished on the shelf doesn't count" {
  expect judge(flight(0, 359) + rest(96)) == :short_of_a_turn
}

test "two half turns with a bounce between them don't count" {
  bounce = Reading { angle: 3.2, is_touching: true }
  expect judge(flight(0, 180) + [bounce] + flight(190, 370) + rest(96)) == :short_of_a_turn
}

test "a rest has to be long enough, unbroken and on the base" {
  turn = flight(0, 370)
  expect judge(turn + rest(95)) == :not_standing
  expect judge(turn + rest(95) + [wobble] + rest(95)) == :not_standing
  expect judge(turn + rest(200, shelf: none)) == :not_standing
  expect judge(turn + rest(50) + rest(50, shelf: Shelf.floor)) == :not_standing
  expect judge([]) == :not_standing
}
