// The settings, at the end of the header.
import icons { Icon }
import widgets/tooltips
import ./controls
import ./help { Help }
import ./session
import ./slots

pub view Toolbar() {
  var shows_help = false

  fn open_help() {
    controls.stop_everything()
    @shows_help = true
  }

  <div class="toolbar">
    <button
      class="ghost"
      data-tip="Try any throw, without it counting"
      aria-label="Practice"
      aria-pressed={session.is_practicing}
      aria-disabled={session.game.is_throwing()}
      on.click={session.toggle_practice()}
    >
      <Icon name={icons.target}/>
      <span>"Practice"</span>
    </button>
    <button
      class="ghost"
      data-tip="Set the flick on a slider, with no timing"
      aria-label="Steady hand"
      aria-pressed={slots.has_steady_hand}
      on.click={controls.toggle_steady_hand()}
    >
      <Icon name={icons.hand}/>
      <span>"Steady hand"</span>
    </button>
    <Tool
      label="Sound"
      icon={if slots.has_sound { icons.volume_2 } else { icons.volume_x }}
      aria-pressed={slots.has_sound}
      on.click={controls.toggle_sound()}
    />
    <Tool
      label="Start over"
      icon={icons.rotate_ccw}
      aria-disabled={session.is_practicing}
      on.click={controls.start_over()}
    />
    <Tool label="Help" icon={icons.circle_question_mark} on.click={open_help()}/>
    <tooltips.Tooltips/>
    if @shows_help { <Help on.close={@shows_help = false}/> }
  </div>
}

view Tool(label: Str, icon: icons.Drawing, ...button) {
  <button class="ghost icon" data-tip={label} aria-label={label} ...><Icon name={icon}/></button>
}
