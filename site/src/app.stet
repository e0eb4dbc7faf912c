// A game about flipping a bottle from a kitchen floor to the top of the refrigerator.
import ./controls { FlickPanel, WaterPanel }
import ./keys
import ./scoreboard { Commentary, Progress }
import ./stage { Stage }

view Page() {
  <main class="light" on.keydown={keys.press(event)}>
    <header>
      <h1>"Flip the Bottle " <em>"Upstairs"</em></h1>
      <Progress/>
    </header>
    <div class="stage">
      <Stage/>
      <Commentary/>
    </div>
    <div class="dock">
      <WaterPanel/>
      <FlickPanel/>
    </div>
  </main>
}
