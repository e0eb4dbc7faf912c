import test_tabs { BrowserTab, TestColor, css, open_blank_tab, open_tab, wait }
import ./camera { Camera }
import ./course { Shelf }
import ./geometry { Vector, xy }
import ./toss { release_point }

with test_tabs

fn open_game(has_steady_hand: Bool = true) -> BrowserTab {
  tab = open_tab("/")
  tab.resize(900, 640)
  tab.set_frame_rate(10)
  if has_steady_hand { tab.click("Steady hand") }

  // The camera opens on the whole kitchen, and then moves in.
  wait(4500ms)
  tab
}

// Where a point of the kitchen is on the canvas, while the player aims from this shelf.
fn pixel(tab: BrowserTab, shelf: Shelf, x: F64, y: F64) -> Vector {
  box = tab.bounding_box(css("canvas"))
  Camera.overlooking(shelf).to_screen(xy(x, y), xy(box.width, box.height))
}

fn color(tab: BrowserTab, shelf: Shelf, x: F64, y: F64) -> TestColor {
  point = pixel(tab, shelf, x, y)
  tab.color_at(css("canvas"), point.x, point.y)
}

fn shows_water(tab: BrowserTab, shelf: Shelf, height: F64) -> Bool {
  seen = color(tab, shelf, shelf.spot + 1.0, shelf.top + height)
  seen.b > seen.r + 80
}

fn commentary(tab: BrowserTab) -> List<Text> { tab.texts(css(".commentary > *")) }

fn progress(tab: BrowserTab) -> List<Text> { tab.texts(css(".progress p > *")) }

// Throws, and skips the slow motion.
fn throw(tab: BrowserTab, flick: Int) {
  tab.type("Flick", "{flick}")
  tab.click("Throw")
  wait(600ms)
  tab.click("Skip ahead")
  wait(500ms)
}

test "the stool is drawn where the bottle will find it" {
  expect color(open_game(), :floor, 112.0, 19.0) == TestColor { r: 226, g: 84, b: 59, a: 255 }
}

test "a good throw plays in slow motion, and ends with the bottle on the stool" {
  tab = open_game()
  tab.type("Flick", "62")
  tab.click("Throw")
  wait(2500ms)
  expect progress(tab) == ["Shelf 0 of 8", "1 throw"] and commentary(tab).is_empty()
  expect tab.is_disabled("Take a sip")

  wait(4s)
  expect commentary(tab) == ["Landed on the step stool!", "Now aim for the chair."]
  expect progress(tab) == ["Shelf 1 of 8", "1 throw"] and tab.count(css(".reached")) == 1
  expect shows_water(tab, :stool, 8.0)
}

test "a miss is explained, and returns the bottle with all its water" {
  tab = open_game()
  throw(tab, 85)
  expect commentary(tab)[1] == "Flick more gently, or lower the arc."
  throw(tab, 40)
  expect commentary(tab)[1] == "Flick harder, or raise the arc."

  wait(2s)
  expect progress(tab) == ["Shelf 0 of 8", "2 throws"]
  expect tab.texts(css(".water b")) == ["8 sips"] and shows_water(tab, :floor, 10.5)
}

test "each sip lowers the water, until there's none to drink" {
  tab = open_game()
  for left in reverse 0..8 {
    tab.click("Take a sip")
    wait(1s)
    expect tab.texts(css(".water b")) == [if left == 1 { "1 sip" } else { "{left} sips" }]
    expect tab.count(css(".drops .full")) == left

    // A sip is about 1.5 cm deep.
    expect shows_water(tab, :floor, 1.5 * F64(left) - 0.7) == (left > 0)
    expect not shows_water(tab, :floor, 1.5 * F64(left) + 2.0)
  }

  expect tab.is_disabled("Take a sip")
}

fn arc_words(tab: BrowserTab) -> Text { tab.name_of(css("canvas")) }

fn point_at(tab: BrowserTab, shelf: Shelf, across: F64, rise: F64) {
  peak = release_point(shelf) + xy(across, rise)
  point = pixel(tab, shelf, peak.x, peak.y)
  tab.point_at(css("canvas"), point.x, point.y)
}

test "dragging moves the arc's peak, which is green only if the arc reaches a higher shelf" {
  tab = open_game()
  origin = release_point(:floor)
  point_at(tab, :floor, 10.0, 50.0)
  tab.pointer_down()
  wait(200ms)
  expect arc_words(tab)
    == "From the floor, the arc peaks 10 cm across and 50 cm up, and reaches no higher shelf."
  expect color(tab, :floor, origin.x + 10.0, origin.y + 50.0)
    == TestColor { r: 39, g: 54, b: 63, a: 255 }

  point_at(tab, :floor, 35.0, 55.0)
  tab.pointer_up()
  point_at(tab, :floor, 20.0, 20.0)
  wait(200ms)
  expect arc_words(tab).ends_with("35 cm across and 55 cm up, and comes down on the step stool.")
  expect color(tab, :floor, origin.x + 35.0, origin.y + 55.0)
    == TestColor { r: 63, g: 148, b: 104, a: 255 }
}

test "a second finger doesn't take the arc, and an interrupted touch doesn't keep it" {
  tab = open_game()
  tab.finger_down(css("canvas"), 400.0, 150.0)
  first = arc_words(tab)
  tab.finger_down(css("canvas"), 480.0, 220.0, finger: 2)
  expect arc_words(tab) == first

  tab.cancel_touch()
  tab.finger_down(css("canvas"), 480.0, 220.0, finger: 2)
  expect arc_words(tab) != first
}

test "the arrow keys move the arc, unless a slider has the focus" {
  tab = open_game()
  for key in ["up", "up", "down", "right", "right", "right", "left"] { tab.press(key) }
  tab.press_in("Flick", "right")
  expect arc_words(tab).contains("37 cm across and 42 cm up") and tab.value("Flick") == "1"
}

test "holding S takes just one sip" {
  tab = open_game()
  tab.key_down("s")
  wait(1s)
  tab.key_repeat("s")
  expect tab.texts(css(".water b")) == ["7 sips"]
}

test "holding the button builds the flick, and letting go throws, even off the button" {
  tab = open_game(has_steady_hand: false)
  tab.hover("Hold to flick")
  tab.pointer_down()
  wait(1500ms)
  expect tab.is_visible("Let go to throw") and tab.texts(css(".flick b")) == ["60"]
  tab.point_at(css("canvas"), 50.0, 50.0)
  tab.pointer_up()
  wait(6s)
  expect progress(tab) == ["Shelf 1 of 8", "1 throw"]
}

test "Space flicks, and doesn't press the sip button that has the focus" {
  tab = open_game(has_steady_hand: false)
  tab.focus("Take a sip")
  tab.key_down("space")
  wait(1s)
  tab.key_repeat("space")
  wait(500ms)
  tab.key_up("space")
  wait(300ms)
  tab.press("space")
  expect progress(tab) == ["Shelf 1 of 8", "1 throw"] and tab.texts(css(".water b")) == ["8 sips"]
}

test "a click that isn't held costs no throw, and gets a hint" {
  tab = open_game(has_steady_hand: false)
  if each(true, false) {
    tab.click("Hold to flick")
  } else {
    tab.press_in("Hold to flick", "enter")
  }

  wait(1s)
  expect commentary(tab)[0] == "Keep holding" and progress(tab)[1] == "0 throws"
}

test "a wind-up that's interrupted costs no throw" {
  tab = open_game(has_steady_hand: false)
  tab.finger_down("Hold to flick", 20.0, 20.0)
  wait(1s)
  expect tab.is_visible("Let go to throw")
  tab.cancel_touch()

  tab.key_down("space")
  wait(1s)
  tab.press("escape")
  tab.key_up("space")
  wait(1s)
  expect tab.is_visible("Hold to flick") and progress(tab)[1] == "0 throws"
}

test "misses leave marks on the meter that point toward a better flick" {
  tab = open_game()
  throw(tab, 40)
  throw(tab, 85)
  expect tab.attribute(css(".harder"), "style") == "left: 40%;"
  expect tab.attribute(css(".gentler"), "style") == "left: 85%;"
}

test "a double click on Skip ahead doesn't throw again" {
  tab = open_game()
  tab.click("Throw")
  wait(600ms)
  tab.double_click("Skip ahead")
  wait(1s)
  expect progress(tab)[1] == "1 throw"
}

// How far above the chart's bottom each point of a line is.
fn heights(tab: BrowserTab, shape: Str) -> List<F64> {
  points = tab.attribute(css(".chart {shape}"), "points") else ""
  points.split(' ').list().filter_map(point => 60.0 - (try (try point.cut(',').1).to_float()))
}

test "the chart shows the spin falling as the water spreads" {
  tab = open_game()
  throw(tab, 50)

  // A flick of 50 is 33 radians a second, which is 5.25 turns, or 33.2 of the chart's 60 units.
  (spin, spread) = (heights(tab, "polyline"), heights(tab, "polygon"))
  last_spin = spin[spin.size - 1]
  expect spin[0].is_near(33.2, 0.01) and last_spin < spin[0] / 2.0
  expect spread[spread.size - 2] > 2.0 * spread[1]
  expect tab.texts(css(".spin b")) == ["5.3 → {(last_spin / 60.0 * 9.5).to_fixed(1)} turns/s"]
}

test "an empty bottle's spin doesn't fall" {
  tab = open_game()
  for _ in 0..8 {
    tab.click("Take a sip")
    wait(1s)
  }

  throw(tab, 50)
  expect tab.texts(css(".spin b")) == ["5.3 → 5.3 turns/s"]
}

test "a replay can be paused at any moment, and never counts as a throw" {
  tab = open_game()
  expect tab.is_disabled("Replay")
  throw(tab, 62)
  tab.click("Replay")
  wait(6s)
  expect tab.is_visible("Throw")

  tab.type("Moment of the throw", "0")
  wait(1s)
  expect tab.texts(css(".spin b")) == ["6.2 → 6.2 turns/s"]
  tab.click("Back to the climb")
  expect progress(tab) == ["Shelf 1 of 8", "1 throw"] and tab.is_enabled("Take a sip")
}

const route: List<(Shelf, F64, F64, Int)> = [
  (:floor, 32.0, 41.0, 60),
  (:stool, 45.0, 43.0, 60),
  (:chair, 40.0, 48.0, 57),
  (:dining_table, 46.0, 38.0, 63),
  (:counter, 30.0, 49.0, 56),
  (:microwave, 47.0, 37.0, 63),
  (:spice_rack, 27.0, 39.0, 59),
  (:bookshelf, 39.0, 67.0, 49),
]

fn climb_to_the_top(tab: BrowserTab) {
  for i, (shelf, across, rise, flick) in route {
    wait(1s)
    point_at(tab, shelf, across, rise)
    tab.pointer_down()
    tab.pointer_up()
    throw(tab, flick)
    expect progress(tab)[0] == "Shelf {i + 1} of 8"
  }
}

test "a whole climb ends on the refrigerator, and a worse one leaves the record alone" {
  set_time_limit(3m)
  tab = open_game()
  climb_to_the_top(tab)
  for key in ["space", "s"] { tab.press(key) }
  wait(1s)
  expect tab.texts(css(".victory p"))[..2]
    == ["8 throws, with 8 sips left.", "That's your best yet."]

  tab.click("Climb again")
  throw(tab, 0)
  climb_to_the_top(tab)
  expect tab.texts(css(".victory p"))[..2] == ["9 throws, with 8 sips left.", "Your best is 8."]
}

test "a reload keeps the shelf and the water, and can't undo a throw that's in the air" {
  tab = open_game()
  throw(tab, 62)
  tab.click("Take a sip")
  tab.type("Flick", "0")
  tab.click("Throw")
  wait(1s)
  tab.reload()
  expect progress(tab) == ["Shelf 1 of 8", "2 throws"] and tab.texts(css(".water b")) == ["7 sips"]
}

test "starting over asks first" {
  tab = open_game()
  throw(tab, 62)
  tab.click("Take a sip")
  tab.click("Start over")
  tab.click("Cancel")
  expect progress(tab) == ["Shelf 1 of 8", "1 throw"]

  tab.click("Start over")
  tab.click("Back to the floor")
  tab.reload()
  expect progress(tab) == ["Shelf 0 of 8", "0 throws"] and tab.texts(css(".water b")) == ["8 sips"]
}

test "two tabs share one climb, even while one of them has the bottle in the air" {
  first = open_game()
  second = open_game(has_steady_hand: false)
  first.type("Flick", "62")
  first.click("Throw")
  wait(1s)
  second.click("Take a sip")
  wait(200ms)
  for tab in [first, second] {
    expect progress(tab) == ["Shelf 1 of 8", "1 throw"] and tab.texts(css(".water b")) == ["7 sips"]
  }
}

test "a saved climb is used only if its water is a whole number of sips that fits" {
  (saved, shown) = each(("3", "3 sips"), ("9", "8 sips"), ("-1", "8 sips"), ("2.5", "8 sips"))
  tab = open_blank_tab()
  tab.store(
    :local,
    "flip-the-bottle",
    `{"climb":{"shelf":"chair","throws":4,"sips":` + saved + "}}",
  )
  tab.visit("/")
  expect tab.texts(css(".water b")) == [shown]
}

test "with reduced motion, the camera stays put during a flight" {
  tab = open_game()
  tab.set_reduced_motion(true)
  tab.reload()
  tab.click("Throw")
  wait(1s)
  expect color(tab, :floor, 130.0, 19.0) == TestColor { r: 226, g: 84, b: 59, a: 255 }
}

test "the settings outlast a reload" {
  tab = open_tab("/")
  tab.click("Sound")
  tab.click("Steady hand")
  tab.reload()
  expect tab.attribute("Sound", "aria-pressed") == "false" and tab.is_visible("Throw")
}

test "keys do nothing to the game while the help is open" {
  tab = open_tab("/")
  tab.click("Help")
  tab.press("s")
  tab.click("Got it")
  expect tab.texts(css(".water b")) == ["8 sips"]
  tab.press("s")
  expect tab.texts(css(".water b")) == ["7 sips"]
}

test "the page fits a phone, either way up" {
  (width, height) = each((360, 640), (780, 360))
  tab = open_game()
  tab.resize(width, height)
  canvas = tab.bounding_box(css("canvas"))
  throw(tab, 40)
  button = tab.bounding_box("Throw")
  expect not tab.overflows_horizontally(css("html, .dock section"))
  expect button.y + button.height <= F64(height)
  expect tab.bounding_box(css("canvas")) == canvas and canvas.height > 250.0
}

test "random clicks and keys break nothing" {
  set_time_limit(3m)
  open_game().run_random_steps(40)
}

test "a press in the kitchen ends a replay, and leaves the arc alone" {
  tab = open_game()
  throw(tab, 40)
  before = arc_words(tab)
  tab.press("r")
  expect tab.is_visible("Back to the climb")
  tab.click(css("canvas"))
  expect tab.is_visible("Throw") and arc_words(tab) == before
}

test "the dial is green only once the bottle has made a full turn" {
  tab = open_game()
  throw(tab, 62)
  box = tab.bounding_box(css("canvas"))
  badge = Camera.following(xy(0.0, 0.0)).to_screen(xy(-5.2, 24.5), xy(box.width, box.height))
  for (tick, green) in [("100", 54), ("122", 148)] {
    tab.type("Moment of the throw", tick)
    wait(2s)
    expect tab.color_at(css("canvas"), badge.x, badge.y).g == green
  }
}

test "leaving the tab in the middle of a wind-up calls it off" {
  tab = open_game(has_steady_hand: false)
  tab.key_down("space")
  wait(1s)
  tab.hide()
  tab.show()
  expect tab.is_visible("Hold to flick") and progress(tab)[1] == "0 throws"
}
