// What's drawn around a bottle in flight, to show how it turned.
import browser
import math { pi, tau }
import ../geometry { ease, xy }
import ../toss { Film }
import ./glass
import ./pen { Pen, box, cream, ink, label, leaf, placed, stroke }

const exposures = 6
const dial_radius = 20.5
const dial_fade_ticks = 90.0

// Leaves faint copies of the bottle along its path up to `tick`, as a strobe photograph would. The
// last is of the touchdown, and is stronger, since it shows what went wrong.
pub fn draw_trail(pen: Pen, film: Film, tick: F64) {
  for exposure in 1..=exposures {
    at = film.touchdown() * exposure / exposures
    if F64(at) > tick { return }
    glass.draw(pen, film.poses[at], opacity: if exposure == exposures { 0.42 } else { 0.17 })
  }
}

// A ring that fills as the bottle turns in the air, and goes green once that's a full turn.
pub fn draw_dial(pen: Pen, film: Film, tick: F64) {
  turned = film.turned_by(tick)
  color = if turned >= tau { leaf } else { ink }
  cap_at_release = film.poses[0].angle + pi / 2.0
  placed(pen, film.pose_at(tick).center, 0.0, () => {
    pen.global_alpha = 1.0 - ease((tick - F64(film.touchdown())) / dial_fade_ticks)
    pen.begin_path()
    pen.arc(0, 0, dial_radius, cap_at_release, cap_at_release + turned)
    stroke(pen, color, if turned >= tau { 0.8 } else { 0.35 })

    box(pen, color, -6.0, dial_radius + 1.5, 12.0, 5.0, round: 2.5)
    label(pen, cream, "{turned.to_degrees().floor().to_fixed(0)}°", xy(0.0, dial_radius + 3.8), 3.0)
  })
}
