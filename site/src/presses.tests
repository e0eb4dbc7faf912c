import test_tabs { BrowserTab, css, wait }
import ./course { Shelf }
import ./geometry { Vector, xy }
import ./helpers {
  aim, aims, arc_words, follow_route, open_game, place_of, progress, resume_game, saved_text,
  storage_key, throw, water,
}

with test_tabs

const won: List<Text> = ["Shelf 8 of 8", "8 throws"]
const begun: List<Text> = ["Shelf 0 of 8", "0 throws"]

test "a tap on the winning replay brings back the result, and a later one climbs again" {
  set_time_limit(3m)
  tab = resume_game(
    saved_text(:bookshelf, 8, 7),
    size: each((390, 844), (844, 390)),
    has_touch: true,
  )
  follow_route(tab, :bookshelf)
  place = place_of(tab, "Climb again")
  for (is_paused, held) in [(false, 0ms), (true, 0ms), (false, 333ms)] {
    tab.tap("Replay")
    if is_paused { tab.type("Moment of the throw", "50") }
    wait(600ms)
    tab.finger_down(css("canvas"), place.x, place.y)
    wait(held)
    tab.finger_up()
    wait(1s)
    expect progress(tab) == won and tab.is_visible("Climb again")
  }

  tab.tap("Climb again")
  expect progress(tab) == begun
}

test "a double click on the winning replay brings back the result, which outlasts a reload" {
  set_time_limit(2m)
  tab = resume_game(saved_text(:bookshelf, 8, 7), size: (1366, 680))
  follow_route(tab, :bookshelf)
  place = place_of(tab, "Climb again")
  tab.click("Replay")
  wait(600ms)
  tab.point_at(css("canvas"), place.x, place.y)

  // The browser doesn't always count two quick clicks as a double click.
  if each(true, false) {
    tab.double_click(css("canvas"))
  } else {
    for _ in 0..2 {
      tab.pointer_down()
      tab.pointer_up()
      wait(150ms)
    }
  }

  expect progress(tab) == won and tab.is_visible("Climb again")
  tab.reload()
  expect progress(tab) == won and tab.is_visible("Climb again")
}

type Gesture = click | double_click | slow_double_click | tap | double_tap | slow_double_tap

// `meanwhile` happens while the gesture's first press is down.
fn press(tab: BrowserTab, gesture: Gesture, place: Vector, meanwhile: fn()) {
  is_finger = gesture is :tap | :double_tap | :slow_double_tap
  held = if gesture is :slow_double_click | :slow_double_tap { 700ms } else { 50ms }
  for count in 0..(if gesture is :click | :tap { 1 } else { 2 }) {
    surface = if tab.is_visible("Got it") { css("dialog") } else { css("main") }
    box = tab.bounding_box(surface)
    if is_finger {
      tab.finger_down(surface, place.x - box.x, place.y - box.y)
    } else {
      tab.point_at(surface, place.x - box.x, place.y - box.y)
      tab.pointer_down()
    }

    if count == 0 { meanwhile() }
    wait(held)
    if is_finger { tab.finger_up() } else { tab.pointer_up() }
    wait(200ms)
  }

  wait(600ms)
}

fn middle(tab: BrowserTab, target: Str) -> Vector {
  box = tab.bounding_box(target)
  xy(box.x + box.width / 2.0, box.y + box.height / 2.0)
}

// What there is in the result's place as a press begins.
type Cover = replay | paused_replay | flight | practice | other_tabs_climb | help

test "however the result appears under a press, only a press that began on its button climbs again" {
  set_time_limit(5m)
  cover = each(Cover.all)
  tab = resume_game(saved_text(:bookshelf, 8, 7), size: (390, 844), has_touch: true)
  follow_route(tab, :bookshelf)
  (place, saved) = (middle(tab, "Climb again"), tab.stored(:local, storage_key))
  for gesture in Gesture.all {
    match cover {
      :replay => tab.press("r")
      :paused_replay => tab.type("Moment of the throw", "50")
      :flight => {
        tab.store(:local, storage_key, saved_text(:bookshelf, 8, 7))
        wait(1500ms)
        aim(tab, :bookshelf, 39.0, 67.0)
        tab.type("Flick", "49")
        tab.click("Throw")
      }
      :practice => tab.press("p")
      :other_tabs_climb => tab.store(:local, storage_key, saved_text(:bookshelf, 8, 7))
      :help => tab.click("Help")
    }

    wait(600ms)
    press(tab, gesture, place, () => match cover {
      :replay | :paused_replay => {}
      :flight => tab.press("space")
      :practice => tab.press("p")
      :other_tabs_climb => tab.store(:local, storage_key, saved)
      :help => tab.press("escape")
    })

    expect (gesture, progress(tab)) == (gesture, won) and tab.is_visible("Climb again")
  }
}

test "any press that begins on Climb again, or Enter on it, climbs again and does no more" {
  set_time_limit(3m)
  tab = resume_game(saved_text(:fridge, 8, 8))
  for gesture in Gesture.all {
    press(tab, gesture, middle(tab, "Climb again"), () => {})
    expect progress(tab) == begun and aims(tab, :floor, 33, 40)
    tab.store(:local, storage_key, saved_text(:fridge, 8, 8))
  }

  tab.press_in("Climb again", "enter")
  expect progress(tab) == begun
}

test "any press on the replay of a miss only ends it, and a later one aims" {
  set_time_limit(3m)
  tab = resume_game(saved_text(:floor, 8, 1))
  throw(tab, 40)
  place = middle(tab, css("canvas"))
  for gesture in Gesture.all {
    tab.press("r")
    press(tab, gesture, place, () => {})
    expect (gesture, aims(tab, :floor, 33, 40)) == (gesture, true) and tab.is_visible("Throw")
  }

  press(tab, :click, place, () => {})
  expect not aims(tab, :floor, 33, 40)
}

test "at the top, a click in the kitchen that's quickly followed by one on Climb again does nothing" {
  tab = resume_game(saved_text(:fridge, 8, 8), size: (1366, 680))
  expect arc_words(tab) == "The bottle stands on top of the refrigerator."
  (left, height) = (tab.bounding_box(css(".victory")).x, place_of(tab, "Climb again").y)
  for (pause, x, shown) in [
    (0ms, left - 5.0, won),
    (400ms, left + 25.0, won),
    (1s, left + 25.0, begun),
  ] {
    wait(pause)
    tab.point_at(css(".stage"), x, height)
    tab.pointer_down()
    tab.pointer_up()
    expect progress(tab) == shown
  }
}

test "a press in the kitchen ends a replay, and leaves the arc alone" {
  tab = open_game()
  throw(tab, 40)
  before = arc_words(tab)
  tab.press("r")
  expect tab.is_visible("Back to the climb")
  tab.click(css("canvas"))
  expect tab.is_visible("Throw") and arc_words(tab) == before
}

test "a double click on Climb again leaves the first arc alone" {
  set_time_limit(2m)
  tab = resume_game(saved_text(:bookshelf, 8, 7))
  follow_route(tab, :bookshelf)
  wait(3s)
  tab.click("Climb again")
  wait(150ms)
  tab.pointer_down()
  tab.pointer_up()
  expect progress(tab) == ["Shelf 0 of 8", "0 throws"] and water(tab) == "8 sips"
  expect aims(tab, :floor, 33, 40)

  wait(1s)
  aim(tab, :floor, 35.0, 55.0)
  expect aims(tab, :floor, 35, 55)
}

// Opens a game in which this button is showing over the kitchen.
fn open_with_button(button: Str) -> BrowserTab {
  tab = resume_game(saved_text(if button == "Climb again" { :fridge } else { :stool }, 8, 9))
  match button {
    "Back to the floor" | "Cancel" => tab.click("Start over")
    "Got it" => {
      tab.resize(900, 1300)
      tab.click("Help")
    }
    "Dismiss" => {
      tab.resize(1100, 400)
      tab.set_storage_full(true)
      tab.click("Sound")
    }
    else => {}
  }

  wait(500ms)
  tab
}

test "the second click or tap on any button that vanishes doesn't aim, and a later one does" {
  set_time_limit(4m)
  button = each("Climb again", "Back to the floor", "Cancel", "Got it", "Dismiss")
  tab = open_with_button(button)
  place = place_of(tab, button)
  from: Shelf = if button == "Climb again" or button == "Back to the floor" {
    :floor
  } else {
    :stool
  }

  // A finger doesn't come down in quite the same place twice.
  is_finger = each(false, true)
  if is_finger { tab.tap(button) } else { tab.click(button) }
  for (pause, moves_the_arc) in [(400ms, false), (1500ms, true)] {
    wait(pause)
    if is_finger {
      tab.finger_down(css("canvas"), place.x + 12.0, place.y - 8.0)
      tab.finger_up()
    } else {
      tab.point_at(css("canvas"), place.x, place.y)
      tab.pointer_down()
      tab.pointer_up()
    }

    expect aims(tab, from, 33, 40) != moves_the_arc
  }
}

test "a quick press aims if it's away from the last button, or follows one in the kitchen" {
  tab = open_with_button("Cancel")
  tab.click("Cancel")
  for across in [20, 22] {
    aim(tab, :stool, F64(across), 60.0)
    expect aims(tab, :stool, across, 60)
  }
}

test "a press during the opening only cuts it short, and a drag then aims in the widest view" {
  set_time_limit(2m)
  tab = resume_game(saved_text(:chair, 0, 0), size: (390, 844))
  tab.click(css("canvas"))
  expect aims(tab, :chair, 33, 40)

  wait(3s)
  aim(tab, :chair, 90.0, 80.0)
  expect aims(tab, :chair, 90, 80)
}

test "a double click on Skip ahead doesn't throw again" {
  tab = open_game()
  tab.click("Throw")
  wait(600ms)
  tab.double_click("Skip ahead")
  wait(1s)
  expect progress(tab)[1] == "1 throw"
}
