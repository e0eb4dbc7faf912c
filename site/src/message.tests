import test_tabs { css, role, wait }
import ./helpers {
  aim, amber, arc_words, commentary, open_game, point_at, progress, resume_game, saved_text,
  storage_key, throw,
}

with test_tabs

const too_flat = "The arc is too flat. Move it higher."

test "during a drag, the page says what's wrong with an amber arc, also to a screen reader" {
  (shelf, across, rise, advice) = each(
    (Shelf.chair, 60.0, 29.0, too_flat),
    (Shelf.floor, 48.0, 49.0, "The arc ends too near the far edge. Move it left."),
    (Shelf.floor, 21.0, 50.0, "The arc barely reaches the shelf. Move it right."),
  )

  tab = resume_game(saved_text(shelf, 8, 1))
  point_at(tab, shelf, across, rise)
  tab.pointer_down()
  expect commentary(tab)[1] == advice and tab.count(css(".warning")) == 1
  expect tab.has_text(role(:status), advice) and arc_words(tab).ends_with("It's amber. {advice}")

  point_at(tab, shelf, 38.0, 48.0)
  expect commentary(tab)[1].starts_with("Drag to shape") and tab.count(css(".warning")) == 0
  expect not arc_words(tab).contains("amber")
}

test "after a miss with an amber arc, the advice is about the arc and never the flick" {
  set_time_limit(2m)
  tab = resume_game(saved_text(:chair, 8, 4))
  aim(tab, :chair, 60.0, 29.0)
  throw(tab, 70)
  expect progress(tab) == ["Shelf 2 of 8", "5 throws"]
  expect commentary(tab)[0].ends_with("short of upright") and commentary(tab)[1] == too_flat
  expect tab.count(css(".marks .other")) == 1

  wait(1s)
  aim(tab, :chair, 40.0, 48.0)
  expect commentary(tab)[0] == "Flip it onto the table"
}

test "an amber arc is explained whatever was said before, and its landing counts" {
  set_time_limit(2m)
  tab = resume_game(saved_text(:floor, 8, 1))
  throw(tab, 40)
  wait(1s)
  aim(tab, :floor, 34.0, 27.0)
  expect commentary(tab)[1] == too_flat

  throw(tab, 88)
  expect commentary(tab) == ["Landed on the step stool!", "Now aim for the chair."]
  expect progress(tab) == ["Shelf 1 of 8", "3 throws"]
}

test "a bad flick on a green arc is told about the flick, and its mark points to a better one" {
  set_time_limit(2m)
  tab = resume_game(saved_text(:stool, 4, 1))
  aim(tab, :stool, 93.0, 65.0)
  throw(tab, 30)
  expect commentary(tab) == ["169° short of upright", "Flick harder, or raise the arc."]
  expect tab.attribute(css(".marks .harder"), "style") == "left: 30%;"
  throw(tab, 40)
  expect commentary(tab)[0] == "110° short of upright"
  throw(tab, 68)
  expect commentary(tab)[0] == "Landed on the table!"

  tab.store(:local, storage_key, saved_text(:chair, 8, 5))
  wait(1s)
  aim(tab, :chair, 30.0, 54.0)
  throw(tab, 78)
  expect commentary(tab) == ["150° past upright", "Flick more gently, or lower the arc."]
  expect tab.attribute(css(".marks .gentler"), "style") == "left: 78%;"
}

test "an arc that reaches no higher shelf is told about the arc" {
  set_time_limit(2m)
  (shelf, across, rise, flick, headline) = each(
    (Shelf.floor, 5.0, 30.0, 40, "Off target"),
    (Shelf.dining_table, 38.0, 70.0, 50, "Mind the lamp!"),
  )

  tab = resume_game(saved_text(shelf, 8, 1))
  aim(tab, shelf, across, rise)
  throw(tab, flick)
  expect commentary(tab)[0] == headline and tab.count(css(".marks .other")) == 1
}

test "a miss that's nearly a landing says what was missing" {
  set_time_limit(2m)
  tab = resume_game(saved_text(:floor, 1, 1))
  throw(tab, 9)
  expect commentary(tab)
    == ["Upright, but not a full turn", "It turned 357° in the air, and needs 360°."]
  expect tab.attribute(css(".marks .harder"), "style") == "left: 9%;"

  throw(tab, 12)
  expect commentary(tab)
    == ["So close!", "It came down straight, but didn't stay. Try a slightly different arc."]
  expect tab.attribute(css(".marks .other"), "style") == "left: 12%;"

  throw(tab, 10)
  expect commentary(tab)[0] == "Landed on the step stool!"
}

test "a clean flip onto the same shelf is a miss, and counts as a throw" {
  tab = resume_game(saved_text(:floor, 8, 1))
  aim(tab, :floor, 5.0, 30.0)
  throw(tab, 58)
  expect commentary(tab) == [
    "A clean flip, but no higher",
    "It stood on the floor. Bring the arc down on a higher shelf.",
  ]
  expect tab.attribute(css(".marks .other"), "style") == "left: 58%;"
  expect progress(tab) == ["Shelf 0 of 8", "2 throws"]
}

test "a landing that wasn't saved is told of only once the arc is no longer amber" {
  set_time_limit(2m)
  tab = resume_game(saved_text(:floor, 8, 1))
  tab.set_storage_full(true)
  tab.click("Practice")
  wait(1s)
  aim(tab, :floor, 40.0, 24.0)
  throw(tab, 93)
  expect commentary(tab) == ["Landed on the step stool!", too_flat]
  aim(tab, :floor, 34.0, 40.0)
  expect commentary(tab) == ["Landed on the step stool!", "This landing couldn't be saved."]
}

test "the hint to keep holding goes once Steady hand is on" {
  tab = open_game(has_steady_hand: false)
  tab.click("Hold to flick")
  expect commentary(tab)
    == ["Keep holding", "Let go when the flick looks right, or turn on Steady hand."]
  tab.click("Steady hand")
  expect commentary(tab)
    == ["Flip it onto the step stool", "Drag to shape the arc. Then set the flick, and throw."]
}

test "the message names the shelf that a green or amber arc comes down on, or else the next" {
  set_time_limit(2m)
  tab = resume_game(saved_text(:counter, 3, 5))
  for (across, rise, ending, shelf) in [
    (79.0, 88.0, "comes down on the spice rack.", "spice rack"),
    (10.0, 30.0, "reaches no higher shelf.", "microwave"),
    (90.0, 50.0, "comes down on the spice rack. It's amber. {too_flat}", "spice rack"),
    (30.0, 49.0, "comes down on the microwave.", "microwave"),
  ] {
    aim(tab, :counter, across, rise)
    expect arc_words(tab).ends_with(ending) and commentary(tab)[0] == "Flip it onto the {shelf}"
  }
}
