import test_tabs { BrowserTab, css, wait }
import ./helpers { open_game, progress }

data SilentSpeaker {}

SilentSpeaker is Speaker {
  fn play(self, _cue: Cue) {}
  fn stop(self) {}
}

with test_tabs, Speaker = SilentSpeaker {}

fn land_and_drink(tab: BrowserTab) {
  tab.type("Flick", "62")
  tab.click("Throw")
  wait(7s)
  tab.click("Take a sip")
  wait(1s)
}

test "a throw and a sip are heard" {
  land_and_drink(open_game())
  expect Speaker.play.calls.map(call => call.args.cue) == [:whoosh, :thud, :fanfare, :glug]
}

test "muting silences the game, even after a reload, until the sound is turned back on" {
  set_time_limit(2m)
  tab = open_game()
  tab.click("Sound")
  land_and_drink(tab)
  tab.click("Replay")
  wait(6s)
  tab.reload()
  tab.click("Take a sip")
  wait(1s)
  expect progress(tab) == ["Shelf 1 of 8", "1 throw"] and tab.texts(css(".water b")) == ["6 sips"]
  expect Speaker.play.calls.is_empty()

  tab.click("Sound")
  tab.click("Take a sip")
  expect Speaker.play.calls.map(call => call.args.cue) == [:glug]
}

test "muting in the middle of a flight silences the rest of it" {
  tab = open_game()
  tab.click("Throw")
  wait(1s)
  tab.click("Sound")
  wait(8s)
  expect tab.is_visible("Throw") and Speaker.play.calls.map(call => call.args.cue) == [:whoosh]
}

test "muting cuts off a sound that has started" {
  tab = open_game()
  tab.click("Take a sip")
  expect Speaker.play.calls.size == 1 and Speaker.stop.calls.is_empty()
  tab.click("Sound")
  expect Speaker.stop.calls.size == 1
}
