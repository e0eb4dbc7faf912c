import test_tabs { BrowserTab, wait }
import ./helpers {
  aim, bests_in_help, follow_route, open_game, result, resume_game, saved_text, skip_ahead, throw,
  time_throw,
}

const timed = "This climb was timed."
const not_timed = "This climb wasn't timed."

// A climb on the bookshelf in which every throw has been timed. Steady hand is off.
fn resume_timed_climb(throws: Int, bests: Str = "") -> BrowserTab {
  climb = "\{\"shelf\":\"bookshelf\",\"sips\":8,\"throws\":{throws},\"timed_throws\":{throws}}"
  resume_game("\{{bests}\"climb\":{climb}}")
}

test "a timed climb takes the timed best only if it beats it" with test_tabs {
  set_time_limit(2m)
  (throws, timed_best) = each((8, "9 throws"), (11, "10 throws"))
  tab = resume_timed_climb(throws, bests: `"fewest_throws":7,"fewest_timed_throws":10,`)
  follow_route(tab, :bookshelf)
  tab.reload()
  expect result(tab) == [timed, "7 throws", timed_best]
}

test "one throw with Steady hand in another tab rules the climb out" with test_tabs {
  set_time_limit(2m)
  first = resume_timed_climb(7)
  second = open_game()
  throw(second, 0)
  second.click("Steady hand")
  second.close()
  follow_route(first, :bookshelf)
  expect result(first) == [not_timed, "9 throws", "None yet"]
}

test "a throw is timed or not by how it began, whatever Steady hand is set to next" with test_tabs {
  set_time_limit(2m)
  tab = resume_timed_climb(7)
  aim(tab, :bookshelf, 39.0, 67.0)
  tab.click("Steady hand")
  tab.type("Flick", "49")
  if each(true, false) {
    // The swing is still going on.
    tab.click("Throw")
    tab.click("Steady hand")
    wait(600ms)
    skip_ahead(tab)
    expect result(tab) == [not_timed, "8 throws", "None yet"]
  } else {
    tab.click("Steady hand")
    time_throw(tab, 49)
    tab.click("Steady hand")
    skip_ahead(tab)
    expect result(tab) == [timed, "8 throws", "8 throws"]
  }
}

test "Help doesn't give away that a flight will set a best" with test_tabs {
  set_time_limit(2m)
  tab = resume_timed_climb(7, bests: `"fewest_throws":9,`)
  aim(tab, :bookshelf, 39.0, 67.0)
  time_throw(tab, 49)
  expect bests_in_help(tab) == ["9 throws", "None yet"] and tab.is_visible("Skip ahead")
  skip_ahead(tab)
  expect bests_in_help(tab) == ["8 throws", "8 throws"]
}

test "an old save with no throws is timed so far, and has no timed best" {
  saved = Saved.read(saved_text(:floor, 6, 0, best: 9)) else panic("an old save can be read")
  expect saved.climb.is_timed() and saved.fewest_timed_throws is none and saved.fewest_throws == 9
}

test "a save can't be read if it has more timed throws than throws, or a timed best that's too large" {
  climb = `{"climb":{"shelf":"chair","sips":8,"throws":4,"timed_throws":`
  expect Saved.read(climb + "4}}") is not none and Saved.read(climb + "5}}") is none
  expect Saved.read(`{"fewest_timed_throws":1000000000}`) is not none
  expect Saved.read(`{"fewest_timed_throws":1000000001}`) is none
}

test "an old save has reached its climb's shelf, or the top if it has a best score" {
  expect Saved.read(saved_text(:dining_table, 8, 6))?.highest == :dining_table
  expect Saved.read(saved_text(:floor, 8, 0, best: 9))?.highest == :fridge
  expect Saved.read("\{}")?.highest == :floor
}

test "a new climb locks nothing, even if it's the first thing done with an old save" {
  var saved = Saved.read(saved_text(:chair, 8, 3)) else panic("an old save can be read")
  saved.start_over()
  expect saved.climb.shelf == :floor and Saved.read(json.encode(saved))?.highest == :chair
}

test "Steady hand rules out a climb despite a reload, but not if it's only used in practice"
    with test_tabs {
  set_time_limit(10m)
  tab = open_game()
  throw(tab, 30)
  tab.click("Steady hand")
  tab.reload()
  wait(1s)
  follow_route(tab, :floor)
  expect result(tab) == [not_timed, "9 throws", "None yet"]

  tab.click("Climb again")
  for _ in 0..2 {
    time_throw(tab, 30)
    skip_ahead(tab)
  }

  for label in ["Practice", "Steady hand"] { tab.click(label) }
  throw(tab, 62)
  for label in ["Practice", "Steady hand"] { tab.click(label) }
  wait(1s)
  follow_route(tab, :floor)
  expect result(tab) == [timed, "9 throws", "10 throws"]

  for label in ["Climb again", "Steady hand"] { tab.click(label) }
  wait(1s)
  follow_route(tab, :floor)
  expect result(tab) == [not_timed, "8 throws", "10 throws"]
}
