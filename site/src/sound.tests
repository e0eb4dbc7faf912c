import test_tabs { BrowserTab, wait }
import ./helpers { open_game, progress, resume_game, saved_text, storage_key, water }

data SilentSpeaker {}

SilentSpeaker is Speaker {
  fn play(self, _cue: Cue) {}
  fn stop(self) {}
}

with test_tabs, Speaker = SilentSpeaker {}

fn land_and_drink(tab: BrowserTab) {
  tab.type("Flick", "62")
  tab.click("Throw")
  wait(7s)
  tab.click("Take a sip")
  wait(1s)
}

test "a throw and a sip are heard" {
  land_and_drink(open_game())
  expect Speaker.play.calls.map(call => call.args.cue) == [:whoosh, :thud, :fanfare, :glug]
}

test "an empty bottle clatters as it lands, and one sip is enough for a thud" {
  set_time_limit(2m)
  (sips, flick) = each((0, 11), (1, 10))
  tab = resume_game(saved_text(:floor, sips, 1))
  tab.type("Flick", "{flick}")
  tab.click("Throw")
  wait(10s)
  expect progress(tab) == ["Shelf 1 of 8", "2 throws"]

  impacts: List<Cue> = if sips == 0 { List.filled(4, Cue.clatter) } else { [:thud] }
  expect Speaker.play.calls.map(call => call.args.cue) == [Cue.whoosh] + impacts + [Cue.fanfare]
}

test "each sip on the way to a drop is heard and saved, after the last has gone down" {
  tab = resume_game(saved_text(:floor, 8, 1))
  tab.press("5")
  for (sips, heard) in [(7, 1), (6, 2), (5, 3), (5, 3)] {
    wait(400ms)
    expect Speaker.play.calls.map(call => call.args.cue) == List.filled(heard, Cue.glug)
    expect (tab.stored(:local, storage_key) else "").contains("\"sips\":{sips},")
    wait(300ms)
  }
}

test "muting silences the game, even after a reload, until the sound is turned back on" {
  set_time_limit(2m)
  tab = open_game()
  tab.click("Sound")
  land_and_drink(tab)
  tab.click("Replay")
  wait(6s)
  tab.reload()
  tab.click("Take a sip")
  wait(1s)
  expect progress(tab) == ["Shelf 1 of 8", "1 throw"] and water(tab) == "6 sips"
  expect Speaker.play.calls.is_empty()

  tab.click("Sound")
  tab.click("Take a sip")
  expect Speaker.play.calls.map(call => call.args.cue) == [:glug]
}

test "muting in the middle of a flight silences the rest of it" {
  tab = open_game()
  tab.click("Throw")
  wait(1s)
  tab.click("Sound")
  wait(8s)
  expect tab.is_visible("Throw") and Speaker.play.calls.map(call => call.args.cue) == [:whoosh]
}

test "muting cuts off a sound that has started" {
  tab = open_game()
  tab.click("Take a sip")
  expect Speaker.play.calls.size == 1 and Speaker.stop.calls.is_empty()
  tab.click("Sound")
  expect Speaker.stop.calls.size == 1
}

type Muting = by_its_button | by_another_tab | on_catching_up

test "however the game comes to be muted, the speaker is stopped each time, and only then" {
  set_time_limit(2m)
  muting = each(Muting.all)
  tab = resume_game(saved_text(:floor, 8, 1))
  for round in 0..2 {
    tab.click("Take a sip")
    expect Speaker.play.calls.size == round + 1 and Speaker.stop.calls.size == round

    muted =
      (tab.stored(:local, storage_key) else "").replace(`"has_sound":true`, `"has_sound":false`)
    match muting {
      :by_its_button => tab.click("Sound")
      :by_another_tab => tab.store(:local, storage_key, muted)
      :on_catching_up => {
        tab.store(:local, storage_key, muted, is_heard: false)
        tab.click("Steady hand")
      }
    }

    expect tab.attribute("Sound", "aria-pressed") == "false"
    expect Speaker.stop.calls.size == round + 1
    wait(1s)
    tab.click("Sound")
  }
}
