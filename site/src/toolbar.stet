// The settings, at the end of the header.
import icons { Icon }
import ./session

pub view Toolbar() {
  <div class="toolbar">
    <button
      class="ghost"
      title="Set the flick on a slider, with no timing"
      aria-label="Steady hand"
      aria-pressed={session.has_steady_hand}
      on.click={session.toggle_steady_hand()}
    >
      <Icon name={icons.hand}/>
      <span>"Steady hand"</span>
    </button>
    <Tool
      label="Sound"
      icon={if session.has_sound { icons.volume_2 } else { icons.volume_x }}
      aria-pressed={session.has_sound}
      on.click={session.toggle_sound()}
    />
    <Tool label="Start over" icon={icons.rotate_ccw} on.click={session.start_over()}/>
  </div>
}

view Tool(label: Str, icon: icons.Drawing, ...button) {
  <button class="ghost icon" title={label} aria-label={label} ...><Icon name={icon}/></button>
}
