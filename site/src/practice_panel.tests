import test_tabs { BrowserTab, css, wait }
import ./helpers {
  aim, aims, bests_in_help, commentary, open_game, progress, resume_game, saved_text, shows_water,
  storage_key, tally, throw, water,
}

with test_tabs

fn open_shelves(tab: BrowserTab) -> List<Text> { tab.texts(css(".shelves button:enabled")) }

test "practice opens no shelf, and leaves the climb as it was" {
  set_time_limit(2m)
  tab = resume_game(saved_text(:chair, 8, 3))
  tab.click("Practice")
  expect open_shelves(tab) == ["floor", "step stool", "chair"]
  expect tab.count(css(".shelves button:disabled svg")) == 5

  wait(1s)
  aim(tab, :chair, 40.0, 48.0)
  throw(tab, 57)
  wait(2s)
  expect commentary(tab)[0] == "Landed on the table!" and shows_water(tab, :chair, 8.0)
  expect tally(tab) == "1 of 1 landed" and tab.is_disabled("table, locked")
  throw(tab, 30)
  expect tally(tab) == "1 of 2 landed"
  for _ in 0..2 {
    tab.click("Take a sip")
    wait(1s)
  }

  expect tally(tab) == "0 of 0 landed"
    and tab.attribute(css(".sips button", text: "6"), "aria-pressed") == "true"
  tab.click("Practice")
  expect progress(tab) == ["Shelf 2 of 8", "3 throws"] and water(tab) == "8 sips"
  expect aims(tab, :chair, 33, 40)

  tab.click("Start over")
  tab.click("Back to the floor")
  tab.reload()
  tab.click("Practice")
  expect open_shelves(tab) == ["floor", "step stool", "chair"]
}

test "an old best opens every shelf, and the refrigerator brings no victory" {
  set_time_limit(2m)
  tab = resume_game(saved_text(:floor, 8, 0, best: 9))
  tab.click("Practice")
  expect open_shelves(tab).size == 8 and tab.count(css(".shelves button")) == 8
  for pick in ["step stool", "4 sips"] { tab.click(pick) }
  wait(3s)
  aim(tab, :stool, 93.0, 65.0)
  expect aims(tab, :stool, 93, 65)
  tab.click("8 sips")
  expect aims(tab, :stool, 72, 50)

  tab.click("bookshelf")
  wait(1s)
  aim(tab, :bookshelf, 39.0, 67.0)
  throw(tab, 49)
  wait(2s)
  expect commentary(tab) == ["Landed on the refrigerator!", "Back to the bookshelf for another go."]
  expect shows_water(tab, :bookshelf, 8.0) and tab.count(css(".victory")) == 0
  expect bests_in_help(tab) == ["9 throws", "None yet"]

  tab.click("floor")
  expect commentary(tab)[0] == "Flip it onto the step stool"
}

test "another tab's climb opens a shelf, and this one's practice goes on" {
  set_time_limit(2m)
  first = open_game()
  second = open_game(has_steady_hand: false)
  for label in ["Practice", "3 sips"] { first.click(label) }
  wait(1s)
  aim(first, :floor, 74.0, 74.0)
  first.type("Flick", "38")
  first.click("Throw")
  wait(1s)
  first.press("p")
  first.click("Skip ahead")
  expect commentary(first)[0] == "Landed on the chair!"

  throw(second, 62)
  expect aims(first, :floor, 74, 74)
    and water(first) == "3 sips"
    and tally(first) == "1 of 1 landed"
  expect open_shelves(first) == ["floor", "step stool"]
  first.click("Practice")
  expect progress(first) == ["Shelf 1 of 8", "1 throw"] and water(first) == "8 sips"
}

test "the keys can pick, but not during a throw, and no pick is saved" {
  set_time_limit(2m)
  tab = resume_game(saved_text(:chair, 8, 3))
  tab.press("p")
  for pick in ["step stool", "0 sips"] { tab.press_in(pick, "enter") }
  tab.press("up")
  expect aims(tab, :stool, 33, 42) and water(tab) == "0 sips"

  // These come in the swing, and then in the flight.
  tab.press("space")
  for pick in ["floor", "5 sips"] {
    expect tab.is_disabled(pick)
    tab.press_in(pick, "enter")
    wait(1s)
  }

  tab.press("space")
  expect aims(tab, :stool, 33, 42) and water(tab) == "0 sips" and tally(tab) == "0 of 1 landed"
  expect tab.stored(:local, storage_key) == saved_text(:chair, 8, 3)
}
