import test_tabs { css, wait }
import ./helpers {
  Holder, commentary, hold, let_go, open_game, progress, saved_text, storage_key, throw,
}

with test_tabs

test "holding the button builds the flick, and letting go throws, even off the button" {
  tab = open_game(has_steady_hand: false)
  tab.hover("Hold to flick")
  tab.pointer_down()
  wait(1500ms)
  expect tab.is_visible("Let go to throw") and tab.texts(css(".flick b")) == ["60"]
  tab.point_at(css("canvas"), 50.0, 50.0)
  tab.pointer_up()
  wait(6s)
  expect progress(tab) == ["Shelf 1 of 8", "1 throw"]
}

test "a click that isn't held costs no throw, and gets a hint" {
  tab = open_game(has_steady_hand: false)
  if each(true, false) {
    tab.click("Hold to flick")
  } else {
    tab.press_in("Hold to flick", "enter")
  }

  wait(1s)
  expect commentary(tab)[0] == "Keep holding" and progress(tab)[1] == "0 throws"
}

test "a second finger that brushes the button doesn't throw" {
  tab = open_game(has_steady_hand: false)
  tab.finger_down("Hold to flick", 20.0, 20.0)
  wait(1s)
  tab.finger_down("Let go to throw", 120.0, 20.0, finger: 2)
  tab.finger_up(finger: 2)
  wait(500ms)
  expect progress(tab)[1] == "0 throws"
}

test "whatever holds the flick, the bottle is thrown when that lets go, and no sooner" {
  set_time_limit(2m)
  holder = each(Holder.all)
  tab = open_game(has_steady_hand: false)
  hold(tab, holder)
  wait(500ms)
  for other in Holder.all.filter(other => other != holder) {
    hold(tab, other)
    let_go(tab, other)
    wait(200ms)
    expect tab.is_visible("Let go to throw") and progress(tab)[1] == "0 throws"
  }

  let_go(tab, holder)
  wait(200ms)
  expect progress(tab)[1] == "1 throw"
}

test "misses leave marks on the meter that point toward a better flick" {
  tab = open_game()
  throw(tab, 40)
  throw(tab, 85)
  expect tab.attribute(css(".harder"), "style") == "left: 40%;"
  expect tab.attribute(css(".gentler"), "style") == "left: 85%;"
}

test "another window that turns on Steady hand doesn't leave this one winding up" {
  tab = open_game(has_steady_hand: false)
  hold(tab, :mouse)
  wait(1s)
  tab.store(:local, storage_key, saved_text(:floor, 8, 0))
  let_go(tab, :mouse)
  wait(1s)
  expect tab.is_enabled("Flick") and tab.is_enabled("Take a sip")
}
