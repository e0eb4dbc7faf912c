import test_tabs { BrowserTab, css, wait }
import ./forecast { Forecast }
import ./arc { Arc }
import ./geometry { xy }
import ./toss { release_point }
import ./helpers {
  aim, aims, bests_in_help, color, commentary, green, marked_flick, open_game, pixel, progress,
  resume_game, saved_text, shows_water, storage_key, tally, throw, water,
}

with test_tabs

fn open_shelves(tab: BrowserTab) -> List<Text> { tab.texts(css(".shelves button:enabled")) }

test "practice opens no shelf, and leaves the climb as it was" {
  set_time_limit(2m)
  tab = resume_game(saved_text(:chair, 8, 3))
  tab.click("Practice")
  expect open_shelves(tab) == ["floor", "step stool", "chair"]
  expect tab.count(css(".shelves button:disabled svg")) == 5

  wait(1s)
  aim(tab, :chair, 40.0, 48.0)
  throw(tab, 57)
  wait(2s)
  expect commentary(tab)[0] == "Landed on the table!" and shows_water(tab, :chair, 8.0)
  expect tally(tab) == "1 of 1 landed" and tab.is_disabled("table, locked")
  throw(tab, 30)
  expect tally(tab) == "1 of 2 landed"
  for _ in 0..2 {
    tab.click("Take a sip")
    wait(1s)
  }

  expect tally(tab) == "0 of 0 landed"
    and tab.attribute(css(".sips button", text: "6"), "aria-pressed") == "true"
  tab.click("Practice")
  expect progress(tab) == ["Shelf 2 of 8", "3 throws"] and water(tab) == "8 sips"
  expect aims(tab, :chair, 33, 40)

  tab.click("Start over")
  tab.click("Back to the floor")
  tab.reload()
  tab.click("Practice")
  expect open_shelves(tab) == ["floor", "step stool", "chair"]
}

test "an old best opens every shelf, and the refrigerator brings no victory" {
  set_time_limit(2m)
  tab = resume_game(saved_text(:floor, 8, 0, best: 9))
  tab.click("Practice")
  expect open_shelves(tab).size == 8 and tab.count(css(".shelves button")) == 8
  for pick in ["step stool", "4 sips"] { tab.click(pick) }
  wait(3s)
  aim(tab, :stool, 93.0, 65.0)
  expect aims(tab, :stool, 93, 65)
  tab.click("8 sips")
  expect aims(tab, :stool, 72, 50)

  tab.click("bookshelf")
  wait(1s)
  aim(tab, :bookshelf, 39.0, 67.0)
  throw(tab, 49)
  wait(2s)
  expect commentary(tab) == ["Landed on the refrigerator!", "Back to the bookshelf for another go."]
  expect shows_water(tab, :bookshelf, 8.0) and tab.count(css(".victory")) == 0
  expect bests_in_help(tab) == ["9 throws", "None yet"]

  tab.click("floor")
  expect commentary(tab)[0] == "Flip it onto the step stool"
}

test "another tab's climb opens a shelf, and this one's practice goes on" {
  set_time_limit(2m)
  first = open_game()
  second = open_game(has_steady_hand: false)
  for label in ["Practice", "3 sips"] { first.click(label) }
  wait(1s)
  aim(first, :floor, 74.0, 74.0)
  first.type("Flick", "38")
  first.click("Throw")
  wait(1s)
  first.press("p")
  first.click("Skip ahead")
  expect commentary(first)[0] == "Landed on the chair!"

  throw(second, 62)
  expect aims(first, :floor, 74, 74)
    and water(first) == "3 sips"
    and tally(first) == "1 of 1 landed"
  expect open_shelves(first) == ["floor", "step stool"]
  first.click("Practice")
  expect progress(first) == ["Shelf 1 of 8", "1 throw"] and water(first) == "8 sips"
}

test "the keys can pick, but not during a throw, and no pick is saved" {
  set_time_limit(2m)
  tab = resume_game(saved_text(:chair, 8, 3))
  tab.press("p")
  for pick in ["step stool", "0 sips"] { tab.press_in(pick, "enter") }
  tab.press("up")
  expect aims(tab, :stool, 33, 42) and water(tab) == "0 sips"

  // These come in the swing, and then in the flight.
  tab.press("space")
  for pick in ["floor", "5 sips"] {
    expect tab.is_disabled(pick)
    tab.press_in(pick, "enter")
    wait(1s)
  }

  tab.press("space")
  expect aims(tab, :stool, 33, 42) and water(tab) == "0 sips" and tally(tab) == "0 of 1 landed"
  expect tab.stored(:local, storage_key) == saved_text(:chair, 8, 3)
}

fn drag_finger_to(tab: BrowserTab, across: F64, rise: F64) {
  peak = release_point(:counter) + xy(across, rise)
  point = pixel(tab, :counter, peak.x, peak.y)
  tab.finger_down(css("canvas"), point.x - 20.0, point.y + 20.0)
  tab.finger_move(css("canvas"), point.x, point.y)
  tab.finger_up()
  wait(200ms)
}

// Every control is outside the kitchen, and those that a practice throw needs are on the screen.
fn expect_room(tab: BrowserTab, width: Int, height: Int) {
  kitchen = tab.bounding_box(css("canvas"))
  expect not tab.bounding_boxes(css("button")).any(box => box.overlaps(kitchen))
  expect tab.bounding_boxes(css("header button, .flick button, .practice button")).all(box => {
    box.y >= 0.0 and box.y + box.height <= F64(height) and box.x + box.width <= F64(width)
  })

  expect not tab.overflows_horizontally(css("html, .dock section"))
}

test "on a phone either way up, a skip can be practiced by touch alone, with nothing in its way" {
  set_time_limit(4m)
  (width, height) = each((390, 844), (844, 390), (360, 640), (375, 553))
  saved = saved_text(:floor, 8, 1, best: 9)
  tab = resume_game(saved, size: (width, height), has_touch: true, pixel_ratio: 2.0)
  for label in ["Practice", "counter", "3 sips"] { tab.tap(label) }
  wait(2s)
  drag_finger_to(tab, 79.0, 88.0)
  expect aims(tab, :counter, 79, 88)
  expect_room(tab, width, height)

  (handle, path) = (
    release_point(:counter) + xy(79.0, 88.0),
    Forecast.of(:counter, Arc.toward(xy(79.0, 88.0), 3)).path,
  )
  expect shows_water(tab, :counter, 2.0) and color(tab, :counter, handle.x, handle.y) == green
  expect color(tab, :counter, path[path.size - 1].x, 142.9) == green
  (kitchen, message) = (tab.bounding_box(css("canvas")), tab.bounding_box(css(".commentary")))
  expect kitchen.y + pixel(tab, :counter, handle.x, handle.y + 5.4).y > message.y + message.height

  meter = tab.bounding_box("Flick")
  tab.finger_down("Flick", 4.8 + 0.35 * (meter.width - 9.6), meter.height / 2.0)
  tab.finger_up()
  tab.tap("Throw")
  wait(600ms)
  tab.tap("Skip ahead")
  wait(1s)
  expect commentary(tab)[0] == "Landed on the spice rack!" and tally(tab) == "1 of 1 landed"

  drag_finger_to(tab, 30.0, 49.0)
  expect marked_flick(tab) is none
  tab.tap("My arc to the spice rack")
  expect aims(tab, :counter, 79, 88) and marked_flick(tab) == 35
  expect tab.bounding_box(css("canvas")) == kitchen
  expect_room(tab, width, height)

  tab.tap("Practice")
  expect progress(tab) == ["Shelf 0 of 8", "1 throw"]
}
