// Steps and questions that the page tests share.
import test_tabs { BrowserTab, TestColor, css, open_blank_tab, wait }
import ./camera { Camera }
import ./climb { Sips }
import ./course { Shelf }
import ./forecast
import ./geometry { Vector, xy }
import ./toss { release_point }

pub const storage_key = "flip-the-bottle"
pub const landings_key = "flip-the-bottle-landings"

// What the browser holds after an earlier visit, by a player who likes a steady hand.
pub fn saved_text(shelf: Shelf, sips: Int, throws: Int, best: Int? = none) -> Text {
  climb = "\{\"shelf\":\"{shelf.name}\",\"sips\":{sips},\"throws\":{throws}}"
  fewest = best.map(it => "{it}") else "null"
  "\{\"climb\":{climb},\"fewest_throws\":{fewest},\"has_steady_hand\":true}"
}

// Opens the page on this save, or with none, on whatever the browser already holds.
pub fn resume_game(
  saved: Str?,
  size: (Int, Int) = (900, 640),
  has_touch: Bool = false,
  pixel_ratio: F64 = 1.0,
) -> BrowserTab {
  tab = open_blank_tab()
  if has_touch { tab.add_touch_screen() }
  if saved is some(text) { tab.store(:local, storage_key, text) }
  tab.resize(size.0, size.1, pixel_ratio: pixel_ratio)
  tab.visit("/")
  tab.set_frame_rate(10)
  wait(500ms)
  tab
}

pub fn open_game(has_steady_hand: Bool = true) -> BrowserTab {
  tab = resume_game(none)
  if has_steady_hand { tab.click("Steady hand") }

  // The camera opens on the whole kitchen, and then moves in.
  wait(4s)
  tab
}

// Where a point of the kitchen is on the canvas, while the player aims from this shelf.
pub fn pixel(tab: BrowserTab, shelf: Shelf, x: F64, y: F64) -> Vector {
  box = tab.bounding_box(css("canvas"))
  sips = Sips(water(tab).cut(' ').0.to_int() else panic("the water is shown as a number"))
  covered = tab.bounding_box(css(".message")).height / box.height
  Camera.overlooking(shelf, forecast.furthest(shelf, sips), covered)
    .to_screen(xy(x, y), xy(box.width, box.height))
}

// Where the middle of this button is on the canvas.
pub fn place_of(tab: BrowserTab, button: Str) -> Vector {
  (box, kitchen) = (tab.bounding_box(button), tab.bounding_box(css("canvas")))
  xy(box.x + box.width / 2.0 - kitchen.x, box.y + box.height / 2.0 - kitchen.y)
}

pub const green = TestColor { r: 63, g: 148, b: 104, a: 255 }
pub const amber = TestColor { r: 217, g: 127, b: 0, a: 255 }

pub fn color(tab: BrowserTab, shelf: Shelf, x: F64, y: F64) -> TestColor {
  point = pixel(tab, shelf, x, y)
  tab.color_at(css("canvas"), point.x, point.y)
}

pub fn shows_water(tab: BrowserTab, shelf: Shelf, height: F64) -> Bool {
  seen = color(tab, shelf, shelf.spot + 1.0, shelf.top + height)
  seen.b > seen.r + 80
}

pub fn commentary(tab: BrowserTab) -> List<Text> { tab.texts(css(".commentary > *")) }

pub fn progress(tab: BrowserTab) -> List<Text> { tab.texts(css(".progress p > *")) }

// Throws, and skips the slow motion.
pub fn throw(tab: BrowserTab, flick: Int) {
  tab.type("Flick", "{flick}")
  tab.click("Throw")
  wait(600ms)
  tab.click("Skip ahead")
  wait(500ms)
}

pub fn arc_words(tab: BrowserTab) -> Text { tab.name_of(css("canvas")) }

pub fn point_at(tab: BrowserTab, shelf: Shelf, across: F64, rise: F64) {
  peak = release_point(shelf) + xy(across, rise)
  point = pixel(tab, shelf, peak.x, peak.y)
  tab.point_at(css("canvas"), point.x, point.y)
}

pub fn aim(tab: BrowserTab, shelf: Shelf, across: F64, rise: F64) {
  point_at(tab, shelf, across, rise)
  tab.pointer_down()
  tab.pointer_up()
}

// Holds Space until the meter shows this flick, throws, and leaves the bottle in the air.
pub fn time_throw(tab: BrowserTab, flick: Int) {
  tab.key_down("space")
  wait(20ms * flick)

  // At this rate, the flick rises by one in each frame.
  tab.set_frame_rate(50)
  while (tab.value("Flick").to_int() else 0) < flick { wait(10ms) }
  tab.key_up("space")
  expect tab.value("Flick") == "{flick}"
  tab.set_frame_rate(10)
  wait(200ms)
}

pub type Holder = space_bar | enter_key | mouse | first_finger | second_finger

pub fn hold(tab: BrowserTab, holder: Holder) {
  button = css(".flick button")
  match holder {
    :space_bar => tab.key_down("space")
    :enter_key => {
      tab.focus(button)
      tab.key_down("enter")
    }
    :mouse => {
      tab.hover(button)
      tab.pointer_down()
    }
    :first_finger => tab.finger_down(button, 20.0, 20.0)
    :second_finger => tab.finger_down(button, 120.0, 20.0, finger: 2)
  }
}

pub fn let_go(tab: BrowserTab, holder: Holder) {
  match holder {
    :space_bar => tab.key_up("space")
    :enter_key => tab.key_up("enter")
    :mouse => tab.pointer_up()
    :first_finger => tab.finger_up()
    :second_finger => tab.finger_up(finger: 2)
  }
}

pub fn skip_ahead(tab: BrowserTab) {
  tab.press("space")
  wait(500ms)
}

// With 8 sips, these throws climb the whole way. The first isn't the arc that a climb begins with,
// so that every one needs its drag.
const route: List<(Shelf, F64, F64, Int)> = [
  (:floor, 32.0, 41.0, 60),
  (:stool, 45.0, 43.0, 60),
  (:chair, 40.0, 48.0, 57),
  (:dining_table, 46.0, 38.0, 63),
  (:counter, 30.0, 49.0, 56),
  (:microwave, 47.0, 37.0, 63),
  (:spice_rack, 27.0, 39.0, 59),
  (:bookshelf, 39.0, 67.0, 49),
]

// Each throw is timed, unless Steady hand is on.
pub fn follow_route(tab: BrowserTab, from: Shelf) {
  for (shelf, across, rise, flick) in route[Int(from)..] {
    aim(tab, shelf, across, rise)
    if tab.texts(css(".flick .primary")) == ["Throw"] {
      throw(tab, flick)
    } else {
      time_throw(tab, flick)
      skip_ahead(tab)
    }

    expect progress(tab)[0] == "Shelf {Int(shelf) + 1} of 8"
  }
}

// Whether the climb was timed, the best and the timed best.
pub fn result(tab: BrowserTab) -> List<Text> {
  tab.texts(css(".victory p"))[2..3] + tab.texts(css(".victory dd"))
}

pub fn bests_in_help(tab: BrowserTab) -> List<Text> {
  tab.click("Help")
  bests = tab.texts(css("dialog .bests dd"))
  tab.press("escape")
  wait(600ms)
  bests
}

pub fn tally(tab: BrowserTab) -> Text { progress(tab)[1] }

pub fn water(tab: BrowserTab) -> Text {
  levels = tab.texts(css(".water b"))
  expect levels.size == 1
  levels[0]
}

// Waits no longer than it takes for this level to show.
pub fn wait_for_water(tab: BrowserTab, level: Str) {
  for _ in 0..100 {
    if water(tab) == level { return }
    wait(50ms)
  }

  expect water(tab) == level
}

// Whether the player is aiming this arc from this shelf.
pub fn aims(tab: BrowserTab, from: Shelf, across: Int, rise: Int) -> Bool {
  arc_words(tab)
    .starts_with("From the {from.title}, the arc peaks {across} cm across and {rise} cm up")
}

pub fn arcs_on_offer(tab: BrowserTab) -> List<Text> { tab.texts(css(".my-arc")) }

// The flick that the meter marks as having landed. Its words have to agree with its star.
pub fn marked_flick(tab: BrowserTab) -> Int? {
  words = tab.texts(css("#{tab.attribute("Flick", "aria-describedby") else ""}")).join("")
  flick = words.strip_prefix("Flick")?.strip_suffix(" landed")?.trim().to_int()
  expect tab.count(css(".marks .star")) == if flick is none { 0 } else { 1 }
  if flick is some(at) {
    expect tab.attribute(css(".marks .star"), "style") == "left: {at}%;"
  }

  flick
}
