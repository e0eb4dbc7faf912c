// How much water is left, and the buttons that drink it.
import icons { Icon }
import ./climb { starting_sips, Sips }
import ./controls
import ./keys
import ./session

table balance(sips: Sips) -> Str {
  7..=8 => "Heavy, with little room to spread."
  4..=6 => "Room to spread. Flick hard."
  3     => "Slow to climb. Ease off the flick."
  2     => "Hardly climbs. Flick gently."
  1     => "Light and lively. Barely flick."
  else  => "Empty. Nothing stops the bounce."
}

pub view WaterPanel() {
  live sips = session.game.climb.sips

  <section class="water" aria-label="Water">
    <h2>"Water " <b>{@sips.with_noun("sip", "sips")}</b></h2>
    <div class="drops">
      for level in 1..=starting_sips {
        <button
          class="plain"
          class.full={level <= @sips}
          aria-label={keys.drop_label(level)}
          aria-pressed={session.game.goal == level}
          aria-disabled={not session.game.can_choose(level)}
          on.click={controls.choose_drop(level)}
        >
          <Icon name={icons.droplet}/>
        </button>
      }
    </div>
    <p class="note">{balance(@sips)}</p>
    <button aria-disabled={not session.game.can_sip()} on.click={session.send(:sip)}>
      <Icon name={icons.cup_soda}/>
      "Take a sip"
    </button>
  </section>
}
