// A chart of the last flight, in which the spin falls as the water spreads.
import icons { Icon }
import ./keys
import ./pose { Pose }
import ./session
import ./toss { Film }

const width = 300.0
const height = 60.0

// These are the values at the top of the chart.
const most_turns_per_second = 9.5
const most_spread = 10.5

data Chart { spin_line: Text = "", spread_area: Text = "", summary: Text = "" }

// Charts the flight up to `tick`, on a time axis that ends at the touchdown.
fn Chart.of(film: Film, tick: F64) -> Chart {
  poses = film.poses[..film.airborne_until(tick) + 1]
  step = width / F64(max(film.touchdown() - 1, 1))
  spread_line = points(poses, step, pose => pose.spread() / most_spread)
  (first, last) = (poses[0].turns_per_second(), poses[poses.size - 1].turns_per_second())
  Chart {
    spin_line: points(poses, step, pose => pose.turns_per_second() / most_turns_per_second),
    spread_area: "{point(0.0, 0.0)} {spread_line} {point(F64(poses.size - 1) * step, 0.0)}",
    summary: "{first.to_fixed(1)} → {last.to_fixed(1)} turns/s",
  }
}

fn points(poses: [Pose], step: F64, share: fn(Pose) -> F64) -> Text {
  List.filled_by(poses.size, i => point(F64(i) * step, share(poses[i]))).join(" ")
}

fn point(x: F64, share: F64) -> Text { "{x.to_fixed(1)},{(height * (1.0 - share)).to_fixed(1)}" }

live attempt = session.game.attempt
live shown_tick = session.game.film_tick()
live chart = @attempt.map(it => Chart.of(it.film, @shown_tick else F64.infinity())) else Chart {}

pub view SpinPanel() {
  <section class="spin" aria-label="The last flight">
    <h2>
      <span class="legend">
        <span class="turns">"Spin "</span><span class="spread">"Spread "</span>
      </span>
      <b>{@chart.summary}</b>
    </h2>
    <div class="chart">
      if @attempt is none {
        <p class="note">"Throw, and watch the water spread to slow the spin."</p>
      } else {
        <svg viewBox="0 0 {width} {height}" preserveAspectRatio="none" aria-hidden="true">
          <polygon points={@chart.spread_area}/>
          <polyline points={@chart.spin_line}/>
        </svg>
      }
    </div>
    <Replay/>
  </section>
}

view Replay() {
  live last_tick = @attempt?.film.last_tick() else 0
  live tick = @shown_tick?.to_int_clamped() else @last_tick

  <div class="replay">
    <button aria-disabled={not session.game.can_replay()} on.click={session.send(:replay)}>
      <Icon name={icons.play}/>
      "Replay"
    </button>
    <input
      type="range"
      aria-label="Moment of the throw"
      min="0"
      max={@last_tick}
      disabled={@attempt is none}
      aria-disabled={not session.game.can_replay()}
      value={@tick}
      on.keydown={keys.keep_arrows(event)}
      on.input={session.send(:pause_at(value))}
    />
  </div>
}
