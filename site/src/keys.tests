import test_tabs { open_tab, wait }
import ./arc { Arc }
import ./helpers { aims, open_game, progress, throw, wait_for_water, water }

with test_tabs

test "the arrow keys move the arc, unless a slider has the focus" {
  tab = open_game()
  for key in ["up", "up", "down", "right", "right", "right", "left"] { tab.press(key) }
  tab.press_in("Flick", "right")
  expect aims(tab, :floor, 37, 42) and tab.value("Flick") == "1"
}

test "holding S, or Enter on the sip button, takes just one sip" {
  key = each("s", "enter")
  tab = open_game()
  tab.focus("Take a sip")
  tab.key_down(key)
  wait(1s)
  tab.key_repeat(key)
  expect water(tab) == "7 sips"
}

test "a number key heads for its level, until Escape or another number" {
  set_time_limit(3m)
  tab = open_game()
  tab.press("2")
  wait_for_water(tab, "6 sips")
  tab.press("escape")
  wait(5s)
  expect water(tab) == "6 sips"
  tab.reload()
  expect water(tab) == "6 sips"

  tab.press("1")
  wait_for_water(tab, "5 sips")
  tab.press("4")
  wait(5s)
  expect water(tab) == "4 sips"
}

test "a number key that's held down doesn't start the sips again once they're stopped" {
  set_time_limit(2m)
  tab = open_game()
  tab.key_down("2")
  tab.press("escape")
  wait(1s)
  tab.key_repeat("2")
  wait(1s)
  expect water(tab) == "7 sips"
}

test "Space flicks, and doesn't press the sip button that has the focus" {
  tab = open_game(has_steady_hand: false)
  tab.focus("Take a sip")
  tab.key_down("space")
  wait(1s)
  tab.key_repeat("space")
  wait(500ms)
  tab.key_up("space")
  wait(300ms)
  tab.press("space")
  expect progress(tab) == ["Shelf 1 of 8", "1 throw"] and water(tab) == "8 sips"
}

test "keys do nothing to the game while the help is open" {
  tab = open_tab("/")
  tab.click("Help")
  for key in ["s", "3"] { tab.press(key) }
  tab.click("Got it")
  expect water(tab) == "8 sips"
  tab.press("s")
  expect water(tab) == "7 sips"
}

test "Space presses a dialog's button, even after a flick" {
  tab = open_game(has_steady_hand: false)
  tab.press("space")
  tab.click("Help")
  expect tab.is_visible("Got it")
  tab.press_in("Got it", "space")
  expect not tab.is_visible("Got it")
}

test "switching the keyboard's language with Ctrl+Space costs no throw" {
  tab = open_game()
  tab.press("ctrl+space")
  wait(1s)
  expect progress(tab)[1] == "0 throws"
}

test "no game key does anything with Ctrl, Alt or Meta, wherever the focus is" {
  set_time_limit(2m)
  focused = each("Help", "Take a sip", "Throw")
  tab = open_game()
  throw(tab, 40)
  tab.focus(focused)
  before = tab.screen()
  for modifier in ["ctrl", "alt", "meta"] {
    for command in commands {
      tab.press("{modifier}+{command.keys}")
      expect progress(tab)[1] == "1 throw" and water(tab) == "8 sips"
    }

    wait(1s)
    expect tab.screen() == before
  }
}

test "the arrow keys still set the flick after a throw" {
  tab = open_game()
  tab.press_in("Flick", "right")
  for _ in 0..2 {
    tab.press("space")
    wait(1s)
  }

  tab.press("right")
  expect tab.value("Flick") == "2" and aims(tab, :floor, 33, 40)
}

test "a control keeps the focus while the game is busy, and does nothing until it's free" {
  set_time_limit(2m)
  (control, key) = each(
    ("Flick", "left"),
    ("Moment of the throw", "left"),
    ("Take a sip", "enter"),
    ("Replay", "enter"),
  )

  tab = open_game()
  throw(tab, 40)
  tab.press_in(control, "s")
  wait(1s)
  tab.press("space")
  wait(1s)
  before = tab.screen()
  expect tab.is_disabled(control)
  tab.press(key)
  expect tab.screen() == before

  tab.press("space")
  wait(1s)
  expect tab.is_enabled(control) and tab.is_focused(control)
  expect tab.value("Flick") == "40" and progress(tab)[1] == "2 throws"
}

test "the keys can reach every arc that a pointer can" {
  sips = each(0..=8)
  var found: List<Arc> = [Arc.toward(xy(33.0, 40.0), sips)]
  var seen = Set.of(found)
  while found.pop() is some(arc) {
    for command in commands {
      :nudge_arc(across, up) = command.id else continue
      next = Arc.toward(arc.peak() + xy(across, up), sips)
      if not seen.has(next) {
        seen.add(next)
        found.push(next)
      }
    }
  }

  for across in 0..130 {
    for rise in 0..130 {
      expect seen.has(Arc.toward(xy(F64(across), F64(rise)), sips))
    }
  }
}
