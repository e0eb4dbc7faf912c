import test_tabs { wait }
import ./helpers { open_game, progress, resume_game, saved_text, storage_key, throw, water }

with test_tabs

test "a reload keeps the shelf and the water, and can't undo a throw that's in the air" {
  tab = open_game()
  throw(tab, 62)
  tab.click("Take a sip")
  tab.type("Flick", "0")
  tab.click("Throw")
  wait(1s)
  tab.reload()
  expect progress(tab) == ["Shelf 1 of 8", "2 throws"] and water(tab) == "7 sips"
}

test "a climb goes on while it can't be saved, and is saved once there's room" {
  tab = resume_game(saved_text(:floor, 8, 1))
  tab.set_storage_full(true)
  throw(tab, 62)
  tab.click("Take a sip")
  wait(1s)
  tab.set_storage_full(false)
  tab.click("Take a sip")
  tab.reload()
  expect progress(tab) == ["Shelf 1 of 8", "2 throws"] and water(tab) == "6 sips"
}

test "a saved climb is used only if its water is a whole number of sips that fits" {
  (saved, shown) = each(("3", "3 sips"), ("9", "8 sips"), ("-1", "8 sips"), ("2.5", "8 sips"))
  tab = resume_game(`{"climb":{"shelf":"chair","throws":4,"sips":` + saved + "}}")
  expect water(tab) == shown
}

test "a saved count that's too large to add to doesn't stop the game" {
  tab = resume_game(saved_text(:chair, 3, 72057594037927936))
  expect progress(tab) == ["Shelf 0 of 8", "0 throws"] and water(tab) == "8 sips"

  tab.click("Steady hand")
  throw(tab, 62)
  expect progress(tab) == ["Shelf 1 of 8", "1 throw"]
}

test "a count above a billion is as unreadable as nine sips, and any other can be added to" {
  set_time_limit(3m)
  (sips, throws, best, is_readable) = each(
    (3, 1_000_000_000, 1_000_000_000, true),
    (3, 1_000_000_001, 9, false),
    (3, 4, 1_000_000_001, false),
    (9, 4, 9, false),
  )

  // It's there when the page opens, or else it arrives from another tab during a climb.
  saved = saved_text(:chair, sips, throws, best: best)
  (first, fallback) = each((saved, (0, 0)), (saved_text(:stool, 7, 1), (1, 1)))
  tab = resume_game(first)
  tab.store(:local, storage_key, saved)
  if tab.is_visible("Hold to flick") { tab.click("Steady hand") }

  (shelf, before) = if is_readable { (2, throws) } else { fallback }
  for thrown in 1..=2 {
    throw(tab, 0)
    expect progress(tab) == ["Shelf {shelf} of 8", (before + thrown).with_noun("throw", "throws")]
  }
}
