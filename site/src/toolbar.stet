// The settings, at the end of the header.
import icons { Icon }
import ./session

pub view Toolbar() {
  <div class="toolbar">
    <button
      class="ghost"
      title="Set the flick on a slider, with no timing"
      aria-label="Steady hand"
      aria-pressed={session.has_steady_hand}
      on.click={session.toggle_steady_hand()}
    >
      <Icon name={icons.hand}/>
      <span>"Steady hand"</span>
    </button>
    <button
      class="ghost icon"
      title="Start over"
      aria-label="Start over"
      on.click={session.start_over()}
    >
      <Icon name={icons.rotate_ccw}/>
    </button>
  </div>
}
