import test_tabs { css, wait }
import ./geometry { xy }
import ./helpers {
  aim, aims, arcs_on_offer, commentary, follow_route, landings_key, marked_flick, open_game,
  progress, result, resume_game, saved_text, skip_ahead, tally, throw,
}

fn from_counter(sips: Sips, flick: Flick, to: Shelf) -> Landing {
  Landing { from: :counter, sips, arc: Arc.toward(xy(30.0, 49.0), sips), flick, to }
}

test "the landing that's remembered got highest, and of those is the latest" {
  var known = Landings()
  for (flick, to, kept) in [
    (46, Shelf.microwave, 46),
    (35, :spice_rack, 35),
    (47, :microwave, 35),
    (37, :spice_rack, 37),
  ] {
    known.remember(from_counter(3, flick, to))
    expect known.find(:counter, 3)?.flick == kept
  }

  known.remember(from_counter(4, 50, :microwave))
  expect known.find(:counter, 3)?.flick == 37 and known.find(:counter, 4)?.flick == 50
  expect known.find(:floor, 3) is none and Landings.read(json.encode(known)) == known
}

test "a landing that can't be read is dropped, however it's spoiled, and the others stay" {
  sound = json.encode(from_counter(4, 50, :microwave))
  spoiled = each(
    sound.replace(`"flick":50`, `"flick":101`),
    sound.replace(`"flick":50`, `"flick":1e999`),
    sound.replace(`"flick":50`, `"flick":50,"flick":51`),
    sound.replace(`"flick":50,`, ""),
    sound.replace(`"sips":4`, `"sips":9`),
    sound.replace("counter", "sofa"),
    sound.replace("microwave", "counter"),
    sound.replace(`"across":30`, `"across":120`),
    sound.replace(`"across":30`, `"across":9223372036854775807`),
    sound.replace(`"rise":49`, `"rise":0`),
    "null",
    "[7]",
  )

  others: List<Landing> = [from_counter(3, 46, :microwave), from_counter(8, 56, :microwave)]
  text = "\{\"landings\":[{json.encode(others[0])},{spoiled},{json.encode(others[1])}]}"
  expect Landings.read(text)?.landings == others
}

test "a practice landing is offered in the climb, and outlasts a reload and a new climb"
    with test_tabs {
  set_time_limit(2m)
  tab = resume_game(saved_text(:chair, 8, 3))
  tab.click("Practice")
  wait(1s)
  aim(tab, :chair, 40.0, 48.0)
  expect arcs_on_offer(tab).is_empty()
  for flick in [57, 30] { throw(tab, flick) }

  tab.reload()
  expect marked_flick(tab) is none
  tab.click("My arc to the table")
  wait(1s)
  expect aims(tab, :chair, 40, 48) and marked_flick(tab) == 57
  expect tab.value("Flick") == "0" and progress(tab) == ["Shelf 2 of 8", "3 throws"]
  for (key, mark) in [("up", none), ("down", some(57)), ("left", none), ("m", some(57))] {
    tab.press(key)
    expect marked_flick(tab) == mark
  }

  tab.click("Take a sip")
  expect arcs_on_offer(tab).is_empty() and marked_flick(tab) is none
  for label in ["Start over", "Back to the floor", "Practice", "chair"] { tab.click(label) }
  expect arcs_on_offer(tab) == ["My arc to the table"]
}

test "a lower landing isn't offered, and a later one is marked only once its flight ends"
    with test_tabs {
  set_time_limit(2m)
  tab = resume_game(saved_text(:counter, 3, 5))
  tab.click("Practice")
  for (across, rise, flick, to) in [(79.0, 88.0, 35, "spice rack"), (30.0, 49.0, 46, "microwave")] {
    wait(1s)
    aim(tab, :counter, across, rise)
    throw(tab, flick)
    expect commentary(tab)[0] == "Landed on the {to}!"
  }

  expect marked_flick(tab) is none
  tab.click("My arc to the spice rack")
  expect aims(tab, :counter, 79, 88) and marked_flick(tab) == 35

  tab.type("Flick", "37")
  tab.click("Throw")
  wait(2s)
  expect marked_flick(tab) == 35 and tally(tab) == "2 of 2 landed"
  expect tab.is_disabled("My arc to the spice rack")
  skip_ahead(tab)
  expect marked_flick(tab) == 37 and tally(tab) == "3 of 3 landed"
}

test "after My arc, the message names the same shelf" with test_tabs {
  tab = resume_game(saved_text(:counter, 3, 5))
  landing = Landing { ..from_counter(3, 35, :spice_rack), arc: Arc.toward(xy(79.0, 88.0), 3) }
  tab.store(:local, landings_key, "\{\"landings\":[{json.encode(landing)}]}")
  expect commentary(tab)[0] == "Flip it onto the microwave"
  tab.click("My arc to the spice rack")
  expect commentary(tab)[0] == "Flip it onto the spice rack"
}

test "a first landing doesn't show during its flight, and a reload then doesn't lose it"
    with test_tabs {
  set_time_limit(2m)
  tab = resume_game(saved_text(:floor, 8, 1))
  if each(true, false) { tab.click("Practice") }
  tab.type("Flick", "62")
  tab.click("Throw")
  wait(2s)
  expect tab.is_visible("Skip ahead")
    and arcs_on_offer(tab).is_empty()
    and marked_flick(tab) is none

  tab.reload()
  for label in ["Practice", "floor"] { tab.click(label) }
  expect arcs_on_offer(tab) == ["My arc to the step stool"] and marked_flick(tab) == 62
}

test "tabs that land at the same moment share both landings, and the climb's throw counts"
    with test_tabs {
  set_time_limit(2m)
  (first, second) = (open_game(), open_game(has_steady_hand: false))
  for label in ["Practice", "3 sips"] { first.click(label) }
  wait(1s)
  aim(first, :floor, 74.0, 74.0)
  for (tab, flick) in [(first, "38"), (second, "62")] { tab.type("Flick", flick) }
  for tab in [first, second] { tab.click("Throw") }
  wait(1s)
  for tab in [first, second] { tab.click("Skip ahead") }
  expect progress(second) == ["Shelf 1 of 8", "1 throw"]

  first.click("8 sips")
  expect arcs_on_offer(first) == ["My arc to the step stool"]
  for label in ["Practice", "floor", "3 sips"] { second.click(label) }
  expect arcs_on_offer(second) == ["My arc to the chair"]
}

test "an old climb isn't timed, and one of its landings that's spoiled costs nothing else"
    with test_tabs {
  set_time_limit(4m)
  tab = resume_game(saved_text(:dining_table, 8, 6))
  expect progress(tab) == ["Shelf 3 of 8", "6 throws"]
  for label in ["Steady hand", "Sound", "Practice"] { tab.click(label) }
  expect tab.texts(css(".shelves button:enabled")) == ["floor", "step stool", "chair", "table"]
  tab.click("Practice")
  wait(1s)
  follow_route(tab, :dining_table)
  expect result(tab) == ["This climb wasn't timed.", "11 throws", "None yet"]

  saved = tab.stored(:local, landings_key) else ""
  tab.store(:local, landings_key, saved.replace(`"flick":56`, `"flick":101`))
  tab.reload()
  expect result(tab) == ["This climb wasn't timed.", "11 throws", "None yet"]
  expect tab.attribute("Sound", "aria-pressed") == "false" and tab.is_visible("Hold to flick")

  tab.click("Practice")
  for (shelf, flick) in [
    ("table", some(63)), ("counter", none), ("microwave", some(63)), ("spice rack", some(59)),
    ("bookshelf", some(49)),
  ] {
    tab.click(shelf)
    tab.press("m")
    expect marked_flick(tab) == flick and arcs_on_offer(tab).is_empty() == (flick is none)
  }
}

test "a landing that can't be saved is told of after its flight, and saved once there's room"
    with test_tabs {
  set_time_limit(2m)
  tab = resume_game(saved_text(:floor, 8, 1))
  tab.click("Practice")
  tab.set_storage_full(true)
  tab.type("Flick", "62")
  tab.click("Throw")
  wait(2s)
  expect tab.is_visible("Skip ahead") and not tab.screen().contains("save")
  skip_ahead(tab)
  expect commentary(tab)[1] == "This landing couldn't be saved." and marked_flick(tab) == 62

  tab.set_storage_full(false)
  throw(tab, 62)
  expect commentary(tab)[1] == "Back to the floor for another go."
  tab.reload()
  expect marked_flick(tab) == 62
}
