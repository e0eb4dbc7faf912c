test "an arc within reach peaks where it was asked to" {
  arc = Arc.toward(xy(30.2, 49.7), 8)
  expect arc == Arc { across: 30, rise: 50 }
  expect (arc.offset_after(arc.seconds_to_peak()) - xy(30.0, 50.0)).length() < 1e-9
}

test "each sip adds 6 cm to the highest throw" {
  expect [8, 7, 0].map(sips => Arc.toward(xy(0.0, 500.0), sips).rise) == [76, 82, 124]
}

test "wherever the player points, the throw is no harder than the arm allows" (
  x: i16,
  y: i16,
  sips: Sips,
) {
  speed = Arc.toward(xy(F64(x), F64(y)), sips).velocity().length()
  expect speed * speed / (2.0 * gravity) <= reach(sips) + 1e-9
}

test "an arc that's within reach is never moved by setting it again" {
  sips = each(0..=8)
  for across in 0..130 {
    for rise in 0..130 {
      arc = Arc.toward(xy(F64(across), F64(rise)), sips)
      for lighter in 0..=sips { expect Arc.toward(arc.peak(), lighter) == arc }
    }
  }
}
