// The panels under the canvas, for drinking and throwing.
import icons { Icon }
import ./climb { starting_sips, Sips }
import ./keys
import ./session

table balance(sips: Sips) -> Str {
  7..=8 => "Heavy, with little room to spread."
  4..=6 => "Room to spread. Flick hard."
  3     => "Slow to climb. Ease off the flick."
  2     => "Hardly climbs. Flick gently."
  1     => "Light and lively. Barely flick."
  else  => "Empty. Nothing stops the bounce."
}

pub view WaterPanel() {
  live sips = session.game.climb.sips

  <section class="water" aria-label="Water">
    <h2>"Water " <b>{@sips.with_noun("sip", "sips")}</b></h2>
    <div class="drops" aria-hidden="true">
      for sip in 0..starting_sips { <Icon name={icons.droplet} class.full={sip < @sips}/> }
    </div>
    <p class="note">{balance(@sips)}</p>
    <button disabled={not session.game.can_sip()} on.click={session.send(:sip)}>
      <Icon name={icons.cup_soda}/>
      "Take a sip"
    </button>
  </section>
}

pub view FlickPanel() {
  live flick = session.game.flick
  live is_flying = session.game.phase is :flying(_)

  <section class="flick" aria-label="The throw">
    <h2>"Flick " <b>"{@flick}"</b></h2>
    <div class="meter">
      <input
        type="range"
        aria-label="Flick"
        min="0"
        max="100"
        disabled={session.game.phase is not :aiming}
        value={@flick}
        on.keydown={keys.keep_arrows(event)}
        on.input={session.send(:set_flick(value))}
      />
    </div>
    <p class="note ends"><span>"gentle"</span><span>"hard"</span></p>
    <button class="primary" on.click={session.send(if @is_flying { :skip } else { :throw })}>
      if @is_flying { "Skip ahead" } else { "Throw" }
    </button>
  </section>
}
