import test_tabs { css, wait }
import ./course { Shelf }
import ./helpers {
  aim, aims, commentary, open_game, progress, resume_game, saved_text, skip_ahead, storage_key,
  tally, throw, wait_for_water, water,
}

with test_tabs

test "two tabs share one climb, even while one of them has the bottle in the air" {
  set_time_limit(2m)
  first = open_game()
  second = open_game(has_steady_hand: false)
  first.type("Flick", "62")
  first.click("Throw")
  wait(1s)
  second.click("Take a sip")
  wait(200ms)
  for tab in [first, second] {
    expect progress(tab) == ["Shelf 1 of 8", "1 throw"] and water(tab) == "7 sips"
  }
}

test "two tabs that throw at the same moment agree on the one throw that counts" {
  set_time_limit(2m)
  tabs = [open_game(), open_game(has_steady_hand: false)]
  for tab in tabs { tab.type("Flick", "62") }
  for tab in tabs { tab.click("Throw") }
  wait(7s)
  for tab in tabs { expect progress(tab) == ["Shelf 1 of 8", "1 throw"] }
}

test "a tab that hasn't yet heard from another can't bring back water or undo a landing" {
  tab = resume_game(saved_text(:stool, 7, 1))
  tab.store(:local, storage_key, saved_text(:chair, 2, 4), is_heard: false)
  tab.click(each("Take a sip", "Throw", "Sound"))
  wait(1s)
  expect progress(tab) == ["Shelf 2 of 8", "4 throws"] and water(tab) == "2 sips"
  tab.reload()
  expect progress(tab) == ["Shelf 2 of 8", "4 throws"] and water(tab) == "2 sips"
}

test "practice leaves the save alone, and leaving brings back the climb's arc, marks and replay" {
  set_time_limit(2m)
  tab = resume_game(saved_text(:floor, 8, 1))
  aim(tab, :floor, 35.0, 55.0)
  throw(tab, 20)
  (screen, saved) = (tab.screen(), tab.stored(:local, storage_key))

  tab.click("Practice")
  expect progress(tab) == ["Practicing", "0 of 0 landed"] and aims(tab, :floor, 35, 55)
  expect tab.count(css(".marks i")) == 0 and tab.is_disabled("Replay")
  wait(1s)
  aim(tab, :floor, 33.0, 40.0)
  throw(tab, 62)
  expect commentary(tab) == ["Landed on the step stool!", "Back to the floor for another go."]
  throw(tab, 85)
  expect tally(tab) == "1 of 2 landed" and tab.count(css(".marks .gentler")) == 1
  tab.click("Replay")
  tab.click("Back to practice")
  tab.click("Take a sip")
  expect tally(tab) == "0 of 0 landed" and water(tab) == "7 sips"

  tab.press("p")
  expect tab.screen() == screen.replace("Flick 20\n", "Flick 20\n[My arc to the step stool]\n")
  expect tab.stored(:local, storage_key) == saved
  expect tab.attribute(css(".marks i"), "style") == "left: 20%;" and tab.is_enabled("Replay")
}

test "Practice and P do nothing from a wind-up's start to the flight's end" {
  set_time_limit(2m)
  tab = open_game(has_steady_hand: false)
  is_in_practice = each(false, true)
  if is_in_practice { tab.press("p") }
  tab.key_down("space")
  for label in ["Let go to throw", "Throw", "Skip ahead"] {
    // Only with Steady hand does the swing last for more than a frame.
    if label == "Throw" {
      tab.key_up("space")
      tab.click("Steady hand")
      wait(500ms)
      tab.click("Throw")
    }

    if label == "Skip ahead" { wait(600ms) }
    tab.press("p")
    tab.press_in("Practice", "enter")
    expect tab.texts(css(".flick .primary")) == [label] and tab.is_disabled("Practice")
    expect tab.attribute("Practice", "aria-pressed") == "{is_in_practice}"
  }

  skip_ahead(tab)
  tab.key_down("p")
  tab.key_repeat("p")
  expect tab.attribute("Practice", "aria-pressed") == "{not is_in_practice}"
}

test "after a win, practice is of a new climb, can't start over, and ends with a reload" {
  tab = resume_game(saved_text(:fridge, 3, 9, best: 9))
  tab.press("p")
  expect aims(tab, :floor, 33, 40) and water(tab) == "8 sips" and tab.count(css(".victory")) == 0
  tab.press_in("Start over", "enter")
  expect tab.is_disabled("Start over") and not tab.is_visible("Start over?")

  if each(true, false) { tab.reload() } else { tab.press("p") }
  expect tab.texts(css(".victory p"))[0] == "9 throws, with 3 sips left."
}

test "another tab's move or new climb doesn't disturb a practice flight, and shows on leaving" {
  set_time_limit(2m)
  tab = resume_game(saved_text(:floor, 8, 1))
  tab.press("p")
  tab.type("Flick", "62")
  tab.click("Throw")
  wait(1s)
  (shelf, throws) = each((Shelf.chair, 4), (:floor, 0))
  tab.store(:local, storage_key, saved_text(shelf, 7, throws))
  tab.click("Skip ahead")
  expect tally(tab) == "1 of 1 landed" and aims(tab, :floor, 33, 40) and water(tab) == "8 sips"

  tab.press("p")
  expect progress(tab) == ["Shelf {Int(shelf)} of 8", "{throws} throws"] and water(tab) == "7 sips"
}

test "in practice, a pick stops the sips, and another tab's move doesn't" {
  set_time_limit(2m)
  (pick, level) =
    each(("floor", "6 sips"), ("6 sips", "6 sips"), ("chair", "6 sips"), ("8 sips", "8 sips"))
  tab = resume_game(saved_text(:chair, 8, 3))
  for key in ["p", "2"] { tab.press(key) }
  tab.store(:local, storage_key, saved_text(:chair, 8, 4))
  wait_for_water(tab, "6 sips")
  tab.click(pick)
  wait(2s)
  expect water(tab) == level
}

test "another tab follows each sip, and can then throw with that water" {
  set_time_limit(2m)
  first = resume_game(saved_text(:stool, 8, 2))
  second = open_game(has_steady_hand: false)
  first.press("4")
  wait(5s)
  for tab in [first, second] { expect water(tab) == "4 sips" }

  aim(second, :stool, 93.0, 65.0)
  throw(second, 68)
  for tab in [first, second] {
    expect progress(tab) == ["Shelf 3 of 8", "3 throws"] and water(tab) == "4 sips"
  }
}

test "of two tabs that head for different levels, the later one gets there" {
  set_time_limit(2m)
  first = resume_game(saved_text(:stool, 8, 2))
  second = open_game(has_steady_hand: false)
  first.press("1")
  second.press("5")
  wait(5s)
  for tab in [first, second] { expect water(tab) == "5 sips" }
}

test "a tab that hasn't heard of another's move stops its sips as it catches up" {
  tab = resume_game(saved_text(:stool, 8, 1))
  tab.press("1")
  tab.store(:local, storage_key, saved_text(:chair, 5, 4), is_heard: false)
  wait(3s)
  expect progress(tab) == ["Shelf 2 of 8", "4 throws"] and water(tab) == "5 sips"
}
