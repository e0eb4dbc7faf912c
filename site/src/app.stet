// A game about flipping a bottle from a kitchen floor to the top of the refrigerator.
import widgets/dialog
import ./climb { Climb }
import ./commentary { Commentary }
import ./controls
import ./flick_panel { FlickPanel }
import ./game { Game }
import ./keys
import ./landings { Landings }
import ./practice_panel { PracticePanel }
import ./saved { Saved }
import ./session
import ./scoreboard { Progress, Victory }
import ./slots
import ./sound { BrowserSpeaker, Speaker }
import ./spin_panel { SpinPanel }
import ./stage { Stage }
import ./toolbar { Toolbar }
import ./water_panel { WaterPanel }

with Speaker = BrowserSpeaker {}

// Only a confirmed Start over, or a new climb after a win, refills the bottle or returns it to the
// floor, and the win has to stand once the tab has caught up. `Saved` has the claim that none of
// its other methods can.
claim before session.begin_new_climb() {
  dialog.confirm("Start over?") returned true
    or (session.catch_up called and session.game.climb.shelf == :fridge)
}

claim never uses Saved.start_over except [session.begin_new_climb]

// No handler goes round that, by making a game of its own or by writing to storage itself.
claim never uses Game.new except [session.saved_game]

claim never uses Storage.set except [slots.save, session.begin_new_climb, slots.remember_landing]

// A landing is remembered only for a throw.
claim never uses Landings.remember except [slots.remember_landing, Landings.read]
claim never uses slots.remember_landing except [session.follow_through]

// Any other change is saved only for a move, or by a setting's own button.
claim never uses Saved.apply except [slots.save]

claim never uses slots.save except [
  session.follow_through,
  controls.toggle_sound,
  controls.toggle_steady_hand,
]

// Practice has a stand-in for the climb, which nothing else can make.
claim never uses Climb.for_practice except [Game.practice, Game.pick]
claim never uses Game.pick except [session.pick_shelf, session.pick_sips]

// No handler drinks or counts a throw outside the game, or plays without saving.
claim never uses Climb.sip except [Game.handle]
claim never uses Climb.record_throw except [Game.advance]
claim never uses Game.handle except [session.send]
claim never uses Game.advance except [session.advance]

// Every sound goes by way of one function, which can't be called while the game is muted.
claim never uses Speaker except [sound.play, Speaker.stop]
claim never uses sound.play_note except [sound.play]

view Page() {
  <main
    class="light"
    class.practicing={session.is_practicing}
    on.mount={keys.watch_escape()}
    on.keydown={keys.press(event)}
    on.keyup={keys.release(event)}
  >
    <header>
      <h1>"Flip the Bottle " <em>"Upstairs"</em></h1>
      <Progress/>
      <Toolbar/>
    </header>
    <div class="stage">
      <Stage/>
      <Commentary/>
      <Victory/>
    </div>
    // While the game is busy, its controls are only aria-disabled, so that they keep the focus.
    <div class="dock">
      if session.is_practicing { <PracticePanel/> }
      <WaterPanel/>
      <FlickPanel/>
      <SpinPanel/>
    </div>
    <dialog.ConfirmDialog/>
  </main>
}
