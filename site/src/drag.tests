import test_tabs { TestColor, css, wait }
import ./helpers {
  aims, arc_words, color, open_game, point_at, progress, resume_game, saved_text, throw,
}

with test_tabs

test "a second finger doesn't take the arc, and an interrupted touch doesn't keep it" {
  tab = open_game()
  tab.finger_down(css("canvas"), 400.0, 150.0)
  first = arc_words(tab)
  tab.finger_down(css("canvas"), 480.0, 220.0, finger: 2)
  expect arc_words(tab) == first

  tab.cancel_touch()
  tab.finger_down(css("canvas"), 480.0, 220.0, finger: 2)
  expect arc_words(tab) != first
}

type DragMoment = at_rest | after_a_sip | with_a_sip | after_a_throw

test "the view holds still during a drag, so a finger that's held still leaves the arc alone" {
  set_time_limit(3m)
  moment = each(DragMoment.all)
  level = if moment is :after_a_sip | :with_a_sip { 1 } else { 0 }
  tab = resume_game(saved_text(:chair, level, 1), size: (390, 844))
  if moment is :after_a_sip { tab.press("s") }
  if moment is :after_a_throw { throw(tab, 0) }

  before = arc_words(tab)
  tab.finger_down(css("canvas"), 170.0, 230.0)
  wait(100ms)
  aimed = arc_words(tab)
  expect aimed != before
  if moment is :with_a_sip { tab.press("s") }

  // The finger trembles, and comes back to where it was.
  wait(1s)
  for x in [171.0, 170.0] { tab.finger_move(css("canvas"), x, 230.0) }
  expect arc_words(tab) == aimed

  // The view that's held is the one that shows every arc, and it catches up once the finger lifts.
  if moment is :with_a_sip {
    tab.finger_up()
    wait(2s)
  }

  expect color(tab, :chair, 320.0, 74.0) == TestColor { r: 211, g: 154, b: 92, a: 255 }
}

test "a throw ends a drag, which would otherwise aim in a moving view" {
  set_time_limit(2m)
  tab = open_game()
  point_at(tab, :floor, 35.0, 55.0)
  tab.pointer_down()
  for _ in 0..2 {
    tab.press("space")
    wait(600ms)
  }

  point_at(tab, :floor, 20.0, 20.0)
  expect progress(tab)[1] == "1 throw" and aims(tab, :floor, 35, 55)
}
