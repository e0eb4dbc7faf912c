import test_tabs { BrowserTab, css, open_tab, role, wait }
import ./course { Shelf }
import ./helpers {
  Holder, aims, hold, let_go, open_game, progress, resume_game, saved_text, storage_key, throw,
  water,
}
import ./saved { Saved }

with test_tabs

// Every control that has a tooltip, and one of each other kind.
const focusable: List<Text> = [
  "Practice",
  "Steady hand",
  "Sound",
  "Start over",
  "Help",
  "Take a sip",
  "Replay",
  "Set the water to 1 sip",
]

// Gives a control the focus and the pointer, for long enough that any tooltip shows.
fn attend_to(tab: BrowserTab, control: Str) {
  tab.hover(control)
  tab.focus(control)
  wait(500ms)
}

test "an Escape that hides a tooltip also stops the sips" {
  set_time_limit(2m)
  tab = open_game(has_steady_hand: false)
  tab.press("2")
  tab.hover("Sound")
  wait(400ms)
  expect tab.is_visible(role(:tooltip))
  tab.press("escape")
  wait(2s)
  expect water(tab) == "7 sips" and not tab.is_visible(role(:tooltip))
}

test "after a click on the toolbar, one Escape stops a wind-up" {
  set_time_limit(2m)
  (tool, clicks) = each(("Sound", 1), ("Practice", 2), ("Steady hand", 2))
  tab = open_game(has_steady_hand: false)
  for _ in 0..clicks { tab.click(tool) }
  tab.hover(css("canvas"))
  tab.key_down("space")
  wait(1s)
  expect tab.is_visible("Let go to throw")
  tab.press("escape")
  tab.key_up("space")
  wait(1s)
  expect progress(tab)[1] == "0 throws"
  tab.reload()
  expect progress(tab)[1] == "0 throws"
}

test "whatever holds the flick, and wherever the focus is, one Escape means no throw" {
  set_time_limit(3m)
  holder = each(Holder.all)
  tab = open_game(has_steady_hand: false)
  for control in focusable {
    hold(tab, holder)
    attend_to(tab, control)
    expect tab.is_visible("Let go to throw")
    tab.press("escape")
    let_go(tab, holder)
    wait(200ms)
    expect tab.is_visible("Hold to flick") and progress(tab)[1] == "0 throws"
  }
}

test "Ctrl+Escape leaves a wind-up going, and letting go throws" {
  tab = open_game(has_steady_hand: false)
  tab.key_down("space")
  wait(1s)
  tab.press("ctrl+escape")
  expect tab.is_visible("Let go to throw")
  tab.key_up("space")
  wait(200ms)
  expect progress(tab)[1] == "1 throw"
}

test "after a click on the toolbar, one Escape ends a replay" {
  tab = open_game()
  throw(tab, 40)
  tab.click("Sound")
  tab.hover(css("canvas"))
  tab.press("r")
  wait(500ms)
  expect tab.is_visible("Back to the climb")
  tab.press("escape")
  expect tab.is_visible("Throw")
}

test "wherever the focus is, one Escape ends a replay, whether it's playing or paused" {
  set_time_limit(3m)
  is_paused = each(false, true)
  tab = open_game()
  throw(tab, 40)
  for control in focusable + ["Flick", "Moment of the throw"] {
    if is_paused { tab.type("Moment of the throw", "50") } else { tab.press("r") }
    attend_to(tab, control)
    expect tab.is_visible("Back to the climb")
    tab.press("escape")
    expect tab.is_visible("Throw")
  }
}

test "a wind-up that's interrupted costs no throw" {
  tab = open_game(has_steady_hand: false)
  tab.finger_down("Hold to flick", 20.0, 20.0)
  wait(1s)
  expect tab.is_visible("Let go to throw")
  tab.cancel_touch()

  tab.key_down("space")
  wait(1s)
  tab.press("escape")
  tab.key_up("space")
  wait(1s)
  expect tab.is_visible("Hold to flick") and progress(tab)[1] == "0 throws"
}

test "a tool that's pressed in the middle of a wind-up stops it" {
  tab = open_game(has_steady_hand: false)
  tab.key_down("space")
  wait(1s)
  expect tab.texts(css(".flick button")) == ["Let go to throw"]
  (tool, shown) =
    each(("Help", "Hold to flick"), ("Start over", "Hold to flick"), ("Steady hand", "Throw"))
  tab.click(tool)
  expect tab.texts(css(".flick button")) == [shown]

  tab.key_up("space")
  wait(1s)
  expect progress(tab)[1] == "0 throws"
}

test "leaving the tab in the middle of a wind-up stops it" {
  tab = open_game(has_steady_hand: false)
  tab.key_down("space")
  wait(1s)
  tab.hide()
  tab.show()
  expect tab.is_visible("Hold to flick") and progress(tab)[1] == "0 throws"
}

test "Steady hand or leaving the window ends a replay, and Sound doesn't" {
  tab = resume_game(saved_text(:floor, 8, 1))
  throw(tab, 40)
  tab.press("r")
  tab.click("Sound")
  expect tab.is_visible("Back to the climb")
  tab.click("Steady hand")
  expect tab.is_visible("Hold to flick")

  tab.press("r")
  expect tab.is_visible("Back to the climb")
  tab.hide()
  tab.show()
  expect tab.is_visible("Hold to flick")
}

// Each of these is a key or a button, and they leave the player aiming in the climb.
const interruptions: List<List<Text>> = [
  ["7"],
  ["8"],
  ["escape"],
  ["space"],
  ["r", "Back to the climb"],
  ["Help", "Got it"],
  ["Start over", "Cancel"],
  ["p", "p"],
]

test "once the sips are stopped, the water stays at the level that was shown" {
  set_time_limit(4m)
  steps = each(interruptions)
  tab = resume_game(saved_text(:floor, 8, 1))
  throw(tab, 20)
  tab.click("Steady hand")
  tab.press("2")
  for step in steps {
    if step[0] is 'A'..='Z' { tab.click(step) } else { tab.press(step) }
    wait(1s)
  }

  wait(1s)
  expect water(tab) == "7 sips" and tab.is_enabled("Take a sip")
}

test "a throw, a replay's slider, a reload or another tab's move stops the sips too" {
  set_time_limit(3m)
  tab = resume_game(saved_text(:floor, 8, 1))
  throw(tab, 20)
  tab.press("2")
  match each("throw", "slider", "reload", "other tab") {
    "throw" => throw(tab, 20)
    "slider" => {
      tab.type("Moment of the throw", "5")
      tab.click("Back to the climb")
    }
    "reload" => tab.reload()
    else => tab.store(:local, storage_key, saved_text(:stool, 7, 3))
  }

  wait(2s)
  expect water(tab) == "7 sips" and tab.is_enabled("Take a sip")
}

test "the sips go on after aiming, a setting, time in another tab, or a key that can't be used" {
  set_time_limit(2m)
  tab = resume_game(saved_text(:floor, 8, 1))
  for key in ["4", "up", "s", "r"] { tab.press(key) }
  for setting in ["Sound", "Steady hand"] { tab.click(setting) }
  tab.hide()
  wait(2s)
  tab.show()
  expect water(tab) == "7 sips"
  wait(4s)
  expect water(tab) == "4 sips" and aims(tab, :floor, 33, 42)
}

test "the settings outlast a reload" {
  tab = open_tab("/")
  tab.click("Sound")
  tab.click("Steady hand")
  tab.reload()
  expect tab.attribute("Sound", "aria-pressed") == "false" and tab.is_visible("Throw")
}

test "changing a setting leaves the climb and the record alone" {
  tab = resume_game(saved_text(:fridge, 5, 14, best: 11))
  tab.click(each("Sound", "Steady hand"))
  tab.reload()
  expect tab.texts(css(".victory p"))[..2] == ["14 throws, with 5 sips left.", "Your best is 11."]
}

test "muting a tab that hasn't heard that another was muted leaves the game muted" {
  tab = open_tab("/")
  tab.store(:local, storage_key, `{"has_sound":false}`, is_heard: false)
  tab.click("Sound")
  expect tab.attribute("Sound", "aria-pressed") == "false"
}

test "a setting's button changes it from what was showing, whatever another tab has saved" {
  (button, field) = each(("Sound", "has_sound"), ("Steady hand", "has_steady_hand"))
  (shown, saved) = (each(true, false), each(true, false))
  tab = resume_game("\{\"{field}\":{shown}}")
  tab.store(:local, storage_key, "\{\"{field}\": {saved}}", is_heard: false)
  tab.click(button)
  expect tab.attribute(button, "aria-pressed") == "{not shown}"
  tab.reload()
  expect tab.attribute(button, "aria-pressed") == "{not shown}"
}

test "starting over asks first" {
  tab = open_game()
  throw(tab, 62)
  tab.click("Take a sip")
  tab.click("Start over")
  tab.click("Cancel")
  expect progress(tab) == ["Shelf 1 of 8", "1 throw"]

  tab.click("Start over")
  tab.click("Back to the floor")
  tab.reload()
  expect progress(tab) == ["Shelf 0 of 8", "0 throws"] and water(tab) == "8 sips"
}

test "after a win, Start over doesn't ask" {
  tab = resume_game(saved_text(:fridge, 8, 8))
  tab.click("Start over")
  expect progress(tab) == ["Shelf 0 of 8", "0 throws"] and not tab.is_visible("Start over?")
}

test "a tab that still shows an old win asks before it ends another tab's climb" {
  tab = resume_game(saved_text(:fridge, 8, 9, best: 9))
  tab.store(:local, storage_key, saved_text(:chair, 2, 4, best: 9), is_heard: false)
  tab.click("Climb again")
  expect tab.is_visible("Start over?")
  tab.click("Cancel")
  expect progress(tab) == ["Shelf 2 of 8", "4 throws"]
}

test "a new climb leaves the settings and the best score alone" {
  set_time_limit(3m)
  shelf = each(Shelf.fridge, :chair)
  (is_loud, is_steady) = each((false, true), (true, false))
  tab = resume_game(saved_text(shelf, 5, 12, best: 9))
  if not is_loud { tab.click("Sound") }
  if not is_steady { tab.click("Steady hand") }

  if shelf == :fridge {
    tab.click("Climb again")
  } else {
    tab.click("Start over")
    tab.click("Back to the floor")
  }

  for _ in 0..2 {
    expect progress(tab) == ["Shelf 0 of 8", "0 throws"]
    expect tab.attribute("Sound", "aria-pressed") == "{is_loud}"
    expect tab.attribute("Steady hand", "aria-pressed") == "{is_steady}"
    expect Saved.read(tab.stored(:local, storage_key) else "")?.fewest_throws == 9
    tab.reload()
  }
}
