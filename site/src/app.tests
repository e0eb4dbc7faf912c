import test_tabs { BrowserTab, css, wait }
import ./helpers {
  aim, commentary, follow_route, open_game, progress, resume_game, saved_text, shows_water,
  storage_key, throw, water,
}

with test_tabs

// This is the first throw that README.md gives.
test "a good throw plays in slow motion, and ends with the bottle on the stool" {
  tab = open_game()
  tab.type("Flick", "62")
  tab.click("Throw")
  wait(2500ms)
  expect progress(tab) == ["Shelf 0 of 8", "1 throw"] and commentary(tab).is_empty()
  expect tab.is_disabled("Take a sip")

  wait(4s)
  expect commentary(tab) == ["Landed on the step stool!", "Now aim for the chair."]
  expect progress(tab) == ["Shelf 1 of 8", "1 throw"] and tab.count(css(".reached")) == 1
  expect shows_water(tab, :stool, 8.0)
}

test "a miss is explained, and returns the bottle with all its water" {
  tab = open_game()
  throw(tab, 85)
  expect commentary(tab)[1] == "Flick more gently, or lower the arc."
  throw(tab, 40)
  expect commentary(tab)[1] == "Flick harder, or raise the arc."

  wait(2s)
  expect progress(tab) == ["Shelf 0 of 8", "2 throws"]
  expect water(tab) == "8 sips" and shows_water(tab, :floor, 10.5)
}

test "each sip lowers the water, until there's none to drink" {
  tab = open_game()
  for left in reverse 0..8 {
    tab.click("Take a sip")
    wait(1s)
    expect water(tab) == if left == 1 { "1 sip" } else { "{left} sips" }
    expect tab.count(css(".drops .full")) == left

    // A sip is about 1.5 cm deep.
    expect shows_water(tab, :floor, 1.5 * F64(left) - 0.7) == (left > 0)
    expect not shows_water(tab, :floor, 1.5 * F64(left) + 2.0)
  }

  expect tab.is_disabled("Take a sip")
}

test "a whole climb ends on the refrigerator, and a worse one leaves the record alone" {
  set_time_limit(3m)
  tab = open_game()
  follow_route(tab, :floor)
  for key in ["space", "s"] { tab.press(key) }
  wait(1s)
  expect tab.texts(css(".victory p"))[..2]
    == ["8 throws, with 8 sips left.", "That's your best yet."]

  tab.click("Climb again")
  throw(tab, 0)
  follow_route(tab, :floor)
  expect tab.texts(css(".victory p"))[..2] == ["9 throws, with 8 sips left.", "Your best is 8."]
}

fn finish_from_bookshelf(tab: BrowserTab) -> List<Text> {
  follow_route(tab, :bookshelf)
  tab.texts(css(".victory p"))[..2]
}

test "a better climb takes the record, and the next one has to beat that" {
  set_time_limit(2m)
  tab = resume_game(saved_text(:bookshelf, 8, 9, best: 12))
  expect finish_from_bookshelf(tab) == ["10 throws, with 8 sips left.", "That's your best yet."]
  tab.click("Climb again")

  // Only the climb is moved on, so the record is still the one that the page saved.
  fresh = tab.stored(:local, storage_key) else ""
  tab.store(
    :local,
    storage_key,
    fresh.replace(`"floor"`, `"bookshelf"`).replace(`"throws":0`, `"throws":10`),
  )
  tab.reload()
  wait(500ms)
  expect finish_from_bookshelf(tab) == ["11 throws, with 8 sips left.", "Your best is 10."]
}

test "a light bottle wins in one throw from the spice rack, by skipping the bookshelf" {
  tab = resume_game(saved_text(:spice_rack, 3, 6))
  aim(tab, :spice_rack, 77.0, 59.0)
  throw(tab, 56)
  expect commentary(tab) == ["Landed on the refrigerator!", "That's the top."]
  expect progress(tab) == ["Shelf 8 of 8", "7 throws"] and tab.count(css(".reached")) == 8
  expect tab.texts(css(".victory p"))[0] == "7 throws, with 3 sips left."
}

test "the page fits a phone, either way up" {
  set_time_limit(2m)
  (width, height) = each((360, 640), (780, 360))
  tab = open_game()
  tab.resize(width, height)
  canvas = tab.bounding_box(css("canvas"))
  throw(tab, 40)
  button = tab.bounding_box("Throw")
  expect not tab.overflows_horizontally(css("html, .dock section"))
  expect button.y + button.height <= F64(height)
  expect tab.bounding_box(css("canvas")) == canvas and canvas.height > 250.0
}

test "random clicks and keys break nothing" {
  set_time_limit(3m)
  open_game().run_random_steps(40)
}
