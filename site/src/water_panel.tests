import test_tabs { BrowserTab, css, wait }
import ./helpers {
  aim, aims, arcs_on_offer, commentary, open_game, progress, resume_game, saved_text, skip_ahead,
  storage_key, tally, throw, wait_for_water, water,
}

with test_tabs

// This is what a screen reader calls the drop.
fn drop(level: Int) -> Text {
  if level == 1 { "Set the water to 1 sip" } else { "Set the water to {level} sips" }
}

fn available(tab: BrowserTab) -> List<Int> {
  List.filled_by(8, i => i + 1).filter(level => tab.is_enabled(drop(level)))
}

fn chosen(tab: BrowserTab) -> List<Int> {
  List
    .filled_by(8, i => i + 1)
    .filter(level => tab.attribute(drop(level), "aria-pressed") == "true")
}

// Unlike `click`, this also presses a drop that's unavailable.
fn press_anyway(tab: BrowserTab, level: Int) {
  tab.point_at(drop(level), 10.0, 10.0)
  tab.pointer_down()
  tab.pointer_up()
}

test "the note says how each amount of water behaves" {
  tab = resume_game(saved_text(:floor, 8, 1))
  for (level, note) in [
    (8, "Heavy, with little room to spread."),
    (7, "Heavy, with little room to spread."),
    (6, "Room to spread. Flick hard."),
    (5, "Room to spread. Flick hard."),
    (4, "Room to spread. Flick hard."),
    (3, "Slow to climb. Ease off the flick."),
    (2, "Hardly climbs. Flick gently."),
    (1, "Light and lively. Barely flick."),
    (0, "Empty. Nothing stops the bounce."),
  ] {
    tab.store(:local, storage_key, saved_text(:floor, level, 1))
    expect tab.texts(css(".water .note")) == [note]
  }
}

test "the third drop brings a new climb to 3 sips, which can skip the stool" {
  set_time_limit(3m)
  tab = open_game()
  expect tab.name_of(css(".drops button:nth-child(3)")) == drop(3) and chosen(tab).is_empty()
  tab.click(drop(3))
  expect water(tab) == "7 sips" and chosen(tab) == [3]
  wait(4s)
  expect water(tab) == "3 sips" and progress(tab)[1] == "0 throws" and chosen(tab).is_empty()
  wait(5s)
  expect water(tab) == "3 sips"

  for (across, rise, shelf) in [(15.0, 30.0, "step stool"), (74.0, 74.0, "chair")] {
    aim(tab, :floor, across, rise)
    expect commentary(tab)[0] == "Flip it onto the {shelf}"
  }

  throw(tab, 38)
  expect commentary(tab)[0] == "Landed on the chair!"
    and progress(tab) == ["Shelf 2 of 8", "1 throw"]
}

test "a wind-up stops the sips, and no drop or key is kept for after the throw" {
  set_time_limit(3m)
  tab = open_game(has_steady_hand: false)
  tab.click(drop(1))
  wait_for_water(tab, "6 sips")
  tab.key_down("space")
  wait(500ms)
  tab.press("3")
  expect available(tab).is_empty() and chosen(tab).is_empty()
  wait(600ms)
  tab.key_up("space")
  expect 20 <= (tab.value("Flick").to_int() else 0) <= 80

  wait(1s)
  press_anyway(tab, 3)
  expect tab.is_visible("Skip ahead") and available(tab).is_empty()
  skip_ahead(tab)
  wait(5s)
  expect water(tab) == "6 sips" and progress(tab)[1] == "1 throw"
}

test "in practice a drop drinks or refills, and leaving stops it short of the climb" {
  set_time_limit(3m)
  tab = resume_game(saved_text(:chair, 8, 3))
  tab.click("Practice")
  wait(1s)
  aim(tab, :chair, 40.0, 48.0)
  throw(tab, 57)
  tab.click(drop(8))
  expect tally(tab) == "1 of 1 landed"
  tab.click(drop(5))
  wait(3s)
  expect water(tab) == "5 sips" and tally(tab) == "0 of 0 landed" and available(tab).size == 8
  tab.click(drop(8))
  expect water(tab) == "8 sips" and arcs_on_offer(tab) == ["My arc to the table"]

  tab.click(drop(2))
  tab.click("Practice")
  wait(5s)
  expect progress(tab) == ["Shelf 2 of 8", "3 throws"] and water(tab) == "8 sips"
  expect tab.stored(:local, storage_key) == saved_text(:chair, 8, 3)
}

test "in a climb no drop refills the bottle, and the one for the level shown changes nothing" {
  set_time_limit(2m)
  tab = resume_game(saved_text(:floor, 5, 1))
  throw(tab, 20)
  before = tab.screen()
  expect available(tab) == [1, 2, 3, 4, 5]
  tab.click(drop(5))
  press_anyway(tab, 6)
  tab.press("8")
  wait(1s)
  expect tab.screen() == before and tab.count(css(".marks i")) == 1

  tab.click("Replay")
  tab.press("2")
  expect available(tab).is_empty() and tab.is_visible("Back to the climb")
  tab.click("Back to the climb")
  wait(1s)
  expect water(tab) == "5 sips"
}

test "a drop or its key that's pressed a moment late stops a climb's sips at the level shown" {
  set_time_limit(3m)
  uses_keys = each(true, false)
  tab = open_game()
  if uses_keys { tab.press("1") } else { tab.click(drop(1)) }
  wait_for_water(tab, "5 sips")
  offered = available(tab)
  if uses_keys { tab.press("6") } else { press_anyway(tab, 6) }
  wait(5s)
  expect water(tab) == "5 sips" and offered.size == 8

  before = tab.screen()
  expect available(tab) == [1, 2, 3, 4, 5] and chosen(tab).is_empty()
  press_anyway(tab, 6)
  tab.press("8")
  wait(1s)
  expect tab.screen() == before
  tab.reload()
  expect water(tab) == "5 sips"
}

test "in practice, a drop that's pressed a moment late picks its bottle" {
  set_time_limit(2m)
  tab = open_game()
  for key in ["p", "1"] { tab.press(key) }
  wait_for_water(tab, "5 sips")
  tab.press("6")
  wait(5s)
  expect water(tab) == "6 sips"
}

test "the ring moves to the drop that was chosen last, and the player can aim meanwhile" {
  set_time_limit(2m)
  tab = resume_game(saved_text(:floor, 8, 1))
  tab.click(drop(1))
  tab.click(drop(4))
  expect water(tab) == "7 sips" and chosen(tab) == [4]
  aim(tab, :floor, 35.0, 55.0)
  expect aims(tab, :floor, 35, 55) and chosen(tab) == [4]

  wait_for_water(tab, "5 sips")
  tab.press_in(drop(5), "enter")
  wait(2s)
  expect water(tab) == "5 sips" and chosen(tab).is_empty()
}

test "after a win the drops are unavailable, and none is kept for the next climb" {
  set_time_limit(2m)
  tab = resume_game(saved_text(:fridge, 8, 9, best: 9))
  tab.press("3")
  expect available(tab).is_empty() and water(tab) == "8 sips"
  tab.click("Climb again")
  wait(5s)
  expect available(tab).size == 8 and water(tab) == "8 sips"
}

test "on a phone either way up, each drop is big enough to tap, and the throw button shows" {
  set_time_limit(3m)
  (width, height) = each((390, 844), (844, 390))
  tab = resume_game(none, size: (width, height), has_touch: true, pixel_ratio: 2.0)
  tab.tap(drop(4))
  wait(4s)
  expect water(tab) == "4 sips"

  for _ in ["climb", "practice"] {
    drops = tab.bounding_boxes(css(".drops button"))
    expect drops.size == 8 and drops.all(box => box.width >= 24.0 and box.height >= 24.0)
    expect drops[0].x >= 0.0 and not tab.overflows_horizontally(css("html, .dock section"))
    button = tab.bounding_box("Hold to flick")
    expect button.y >= 0.0 and button.y + button.height <= F64(height)
    tab.tap("Practice")
  }
}
