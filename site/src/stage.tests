import test_tabs { BrowserTab, TestColor, css, wait }
import ./arc { Arc }
import ./camera { Camera }
import ./helpers {
  aim, amber, arc_words, color, commentary, green, open_game, pixel, point_at, resume_game,
  saved_text, shows_water, throw,
}
import ./shell { Shell }
import ./toss { release_point }

with test_tabs

test "the stool is drawn where the bottle will find it" {
  expect color(open_game(), :floor, 112.0, 19.0) == TestColor { r: 226, g: 84, b: 59, a: 255 }
}

test "dragging moves the arc's peak, which is green only if the arc reaches a higher shelf" {
  tab = open_game()
  origin = release_point(:floor)
  point_at(tab, :floor, 10.0, 50.0)
  tab.pointer_down()
  wait(200ms)
  expect arc_words(tab)
    == "From the floor, the arc peaks 10 cm across and 50 cm up, and reaches no higher shelf."
  expect color(tab, :floor, origin.x + 10.0, origin.y + 50.0)
    == TestColor { r: 39, g: 54, b: 63, a: 255 }

  point_at(tab, :floor, 35.0, 55.0)
  tab.pointer_up()
  point_at(tab, :floor, 20.0, 20.0)
  wait(200ms)
  expect arc_words(tab).ends_with("35 cm across and 55 cm up, and comes down on the step stool.")
  expect color(tab, :floor, origin.x + 35.0, origin.y + 55.0) == green
}

test "an arc turns amber during a drag, and its end mark changes shape" {
  tab = open_game()
  point_at(tab, :floor, 48.0, 49.0)
  tab.pointer_down()
  wait(200ms)
  expect color(tab, :floor, 96.0, 65.0) == amber

  // The triangle stands well above the shelf, and the green bar lies flat on it.
  expect color(tab, :floor, 135.8, 25.0) == amber
  point_at(tab, :floor, 33.0, 40.0)
  wait(200ms)
  expect color(tab, :floor, 112.0, 23.0) == green and color(tab, :floor, 112.0, 25.0).r > 200
}

test "with reduced motion, the camera stays put during a flight" {
  tab = open_game()
  tab.set_reduced_motion(true)
  tab.reload()
  tab.click("Throw")
  wait(1s)
  expect color(tab, :floor, 130.0, 19.0) == TestColor { r: 226, g: 84, b: 59, a: 255 }
}

test "the dial is green only once the bottle has made a full turn" {
  tab = open_game()
  throw(tab, 62)
  box = tab.bounding_box(css("canvas"))
  badge = Camera.following(xy(0.0, 0.0)).to_screen(xy(-5.2, 24.5), xy(box.width, box.height))
  for (tick, shade) in [("100", 54), ("122", 148)] {
    tab.type("Moment of the throw", tick)
    wait(2s)
    expect tab.color_at(css("canvas"), badge.x, badge.y).g == shade
  }
}

test "a miss leaves a ghost of its touchdown, with the cap at the right end" {
  film = toss.throw(:floor, 8, Arc.toward(xy(33.0, 40.0), 8), 40)
  touchdown = film.poses[film.touchdown()]
  cap = Shell(touchdown.center, touchdown.angle).to_world(xy(0.5, 15.0))

  tab = open_game()
  expect color(tab, :floor, cap.x, cap.y).g > 220
  throw(tab, 40)
  wait(2s)
  seen = color(tab, :floor, cap.x, cap.y)
  expect seen.r > 200 and seen.g < 190
}

test "a replay that starts during a sip shows the bottle with its cap on" {
  release = toss.throw(:floor, 8, Arc.toward(xy(33.0, 40.0), 8), 40).poses[0]
  tab = open_game()
  box = tab.bounding_box(css("canvas"))
  cap = Camera.following(release.center).to_screen(
    Shell(release.center, release.angle).to_world(xy(1.6, 15.0)),
    xy(box.width, box.height),
  )

  // The first pause is only to bring the camera in.
  throw(tab, 40)
  tab.type("Moment of the throw", "0")
  wait(2s)
  tab.click("Back to the climb")
  tab.click("Take a sip")
  tab.type("Moment of the throw", "0")
  wait(200ms)
  expect tab.color_at(css("canvas"), cap.x, cap.y).g < 100
}

// The colors along the top of a full bottle's reach, which is a dashed line when it shows.
fn along_the_reach(tab: BrowserTab) -> List<TestColor> {
  List.filled_by(6, i => {
    across = 4.0 + F64(i)
    rise = 38.0 * (1.0 + (1.0 - (across / 76.0).powi(2)).sqrt())
    point = release_point(:floor) + xy(across, rise)
    color(tab, :floor, point.x, point.y)
  })
}

// With reduced motion, the camera is already at rest.
fn open_still_game() -> BrowserTab {
  tab = open_game()
  tab.set_reduced_motion(true)
  tab.reload()
  wait(200ms)
  tab
}

test "an arrow key shows how far the arc can go" {
  tab = open_still_game()
  bare = along_the_reach(tab)
  tab.press("up")
  wait(200ms)
  expect along_the_reach(tab) != bare
}

test "however the arc is moved, its limit shows for a moment and then goes" {
  set_time_limit(2m)
  tab = open_still_game()
  bare = along_the_reach(tab)
  for way in ["click", "tap", "up", "down", "left", "right"] {
    match way {
      "click" => tab.click(css("canvas"))
      "tap" => tab.tap(css("canvas"))
      else => tab.press(way)
    }

    wait(500ms)
    expect along_the_reach(tab) != bare
    wait(1s)
    expect along_the_reach(tab) == bare
  }
}

test "on a phone, a skip from the stool can be dragged to, seen and landed" {
  set_time_limit(2m)
  tab = resume_game(saved_text(:stool, 4, 1), size: each((390, 844), (844, 390)))
  aim(tab, :stool, 93.0, 65.0)
  wait(200ms)
  expect arc_words(tab).ends_with("93 cm across and 65 cm up, and comes down on the table.")
  expect shows_water(tab, :stool, 3.0) and color(tab, :stool, 195.0, 103.0) == green
  expect color(tab, :stool, 252.0, 76.0) == green

  throw(tab, 68)
  expect commentary(tab)[0] == "Landed on the table!"
}

test "the handle of a high skip is clear of the message, whether it's green or amber" {
  set_time_limit(2m)
  (width, height) = each((1366, 680), (844, 390), (360, 640))
  tab = resume_game(saved_text(:counter, 3, 1))

  // The view has to follow a window that changes size.
  tab.resize(width, height)
  wait(1500ms)
  for (across, rise, shade) in [(79.0, 88.0, green), (41.0, 101.0, amber)] {
    aim(tab, :counter, across, rise)
    wait(200ms)
    peak = release_point(:counter) + xy(across, rise)
    expect color(tab, :counter, peak.x, peak.y) == shade

    (kitchen, message) = (tab.bounding_box(css("canvas")), tab.bounding_box(css(".commentary")))
    expect kitchen.y + pixel(tab, :counter, peak.x, peak.y + 5.4).y > message.y + message.height
  }
}
