import test_tabs { BrowserTab, css, open_blank_tab, wait }
import ./geometry { Vector, xy }
import ./helpers { aim, progress, saved_text, storage_key, throw }

with test_tabs

const won: List<Text> = ["Shelf 8 of 8", "8 throws"]
const begun: List<Text> = ["Shelf 0 of 8", "0 throws"]

fn aim_at_the_fridge(width: Int, height: Int, has_touch: Bool) -> BrowserTab {
  tab = open_blank_tab()
  if has_touch { tab.add_touch_screen() }
  tab.store(:local, storage_key, saved_text(:bookshelf, 8, 7))
  tab.resize(width, height)
  tab.visit("/")
  tab.set_frame_rate(10)
  wait(500ms)
  aim(tab, :bookshelf, 39.0, 67.0)
  tab
}

// Where the middle of this button is on the canvas.
fn place_of(tab: BrowserTab, button: Str) -> Vector {
  (box, kitchen) = (tab.bounding_box(button), tab.bounding_box(css("canvas")))
  xy(box.x + box.width / 2.0 - kitchen.x, box.y + box.height / 2.0 - kitchen.y)
}

test "a tap on the winning replay brings back the result, and a later one climbs again" {
  set_time_limit(3m)
  (width, height) = each((390, 844), (844, 390))
  tab = aim_at_the_fridge(width, height, true)
  throw(tab, 49)
  place = place_of(tab, "Climb again")
  for (is_paused, held) in [(false, 0ms), (true, 0ms), (false, 333ms)] {
    tab.tap("Replay")
    if is_paused { tab.type("Moment of the throw", "50") }
    wait(600ms)
    tab.finger_down(css("canvas"), place.x, place.y)
    wait(held)
    tab.finger_up()
    wait(1s)
    expect progress(tab) == won and tab.is_visible("Climb again")
  }

  tab.tap("Climb again")
  expect progress(tab) == begun
}

test "a double click on the winning replay brings back the result, which outlasts a reload" {
  set_time_limit(2m)
  tab = aim_at_the_fridge(1366, 680, false)
  throw(tab, 49)
  place = place_of(tab, "Climb again")
  tab.click("Replay")
  wait(600ms)
  tab.point_at(css("canvas"), place.x, place.y)

  // The browser doesn't always count two quick clicks as a double click.
  if each(true, false) {
    tab.double_click(css("canvas"))
  } else {
    for _ in 0..2 {
      tab.pointer_down()
      tab.pointer_up()
      wait(150ms)
    }
  }

  expect progress(tab) == won and tab.is_visible("Climb again")
  tab.reload()
  expect progress(tab) == won and tab.is_visible("Climb again")
}
