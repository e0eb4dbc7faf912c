import test_tabs { BrowserTab, css, wait }
import ./helpers { open_game, progress, throw }

with test_tabs

// How far above the chart's bottom each point of a line is.
fn heights(tab: BrowserTab, shape: Str) -> List<F64> {
  points = tab.attribute(css(".chart {shape}"), "points") else ""
  points.split(' ').list().filter_map(point => 60.0 - (try (try point.cut(',').1).to_float()))
}

test "the chart shows the spin falling as the water spreads" {
  tab = open_game()
  throw(tab, 50)

  // A flick of 50 is 33 radians a second, which is 5.25 turns, or 33.2 of the chart's 60 units.
  (spin, spread) = (heights(tab, "polyline"), heights(tab, "polygon"))
  last_spin = spin[spin.size - 1]
  expect spin[0].is_near(33.2, 0.01) and last_spin < spin[0] / 2.0
  expect spread[spread.size - 2] > 2.0 * spread[1]
  expect tab.texts(css(".spin b")) == ["5.3 → {(last_spin / 60.0 * 9.5).to_fixed(1)} turns/s"]
}

test "an empty bottle's spin doesn't fall" {
  tab = open_game()
  for _ in 0..8 {
    tab.click("Take a sip")
    wait(1s)
  }

  throw(tab, 50)
  expect tab.texts(css(".spin b")) == ["5.3 → 5.3 turns/s"]
}

test "a replay can be paused at any moment, and never counts as a throw" {
  tab = open_game()
  expect tab.is_disabled("Replay")
  throw(tab, 62)
  tab.click("Replay")
  wait(6s)
  expect tab.is_visible("Throw")

  tab.type("Moment of the throw", "0")
  wait(1s)
  expect tab.texts(css(".spin b")) == ["6.2 → 6.2 turns/s"]
  tab.click("Back to the climb")
  expect progress(tab) == ["Shelf 1 of 8", "1 throw"] and tab.is_enabled("Take a sip")
}
