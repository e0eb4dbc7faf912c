// A game about flipping a bottle from a kitchen floor to the top of the refrigerator.
import widgets/dialog
import ./flick_panel { FlickPanel }
import ./keys
import ./scoreboard { Commentary, Progress, Victory }
import ./spin_panel { SpinPanel }
import ./stage { Stage }
import ./toolbar { Toolbar }
import ./water_panel { WaterPanel }

view Page() {
  <main class="light" on.keydown={keys.press(event)} on.keyup={keys.release(event)}>
    <header>
      <h1>"Flip the Bottle " <em>"Upstairs"</em></h1>
      <Progress/>
      <Toolbar/>
    </header>
    <div class="stage">
      <Stage/>
      <Commentary/>
      <Victory/>
    </div>
    <div class="dock">
      <WaterPanel/>
      <FlickPanel/>
      <SpinPanel/>
    </div>
    <dialog.ConfirmDialog/>
  </main>
}
