import widgets/dialog
import ./keys
import ./scoreboard { Bests }

pub view Help(on.close) {
  <dialog.Dialog class="help" aria-label="How to play" on.close={on.close()}>
    <h2 tabindex="-1" autofocus>"From the floor to the fridge"</h2>
    <Bests/>
    <p>
      <b>"Drag"</b>
      " in the kitchen to move the top of the arc. It turns green when it comes down on a higher "
      "shelf with room to land. Then "
      <b>"hold to flick"</b>
      ", and let go to throw. Steady hand lets you set the flick on a slider instead."
    </p>
    <p>
      <b>"An amber arc"</b>
      " ends in a warning triangle. It's too flat or too near an edge, so it seldom lands, and the "
      "message says which way to move it. You can still throw it, and a landing counts."
    </p>
    <p>
      <b>"Watch the water."</b>
      " It climbs the walls and slows the spin, as a skater's arms do, and then it deadens the impact."
    </p>
    <p>
      <b>"A landing"</b>
      " needs a full turn in the air, and a steady rest on the base. A miss returns you to the last "
      "shelf that you reached."
    </p>
    <p>
      <b>"A sip"</b>
      " lets you throw further, and changes the flick that you need. A bottle with four or five "
      "left is forgiving, and an empty one hardly ever lands. There are no refills."
    </p>
    <p>
      <b>"Press a drop,"</b>
      " or a key from 1 to 8, to sip down to that level while you aim. Escape stops it, and so does "
      "the drop for the level shown, or any above it. Only in practice can a drop add water."
    </p>
    <p>
      <b>"Practice"</b>
      " lets you throw with any amount of water, from any shelf that a climb has reached. Nothing "
      "that you do there counts, and your climb waits for you."
    </p>
    <p>
      <b>"My arc"</b>
      " brings back the arc of your highest landing from this shelf with this much water, whether "
      "it was in practice or a climb. A star on the meter marks the flick that landed."
    </p>
    <p>
      <b>"The timed best"</b>
      " is for climbs in which you timed every throw. One throw with Steady hand rules a climb out."
    </p>
    <keys.KeyList/>
    <button class="primary" on.click={on.close()}>"Got it"</button>
  </dialog.Dialog>
}
