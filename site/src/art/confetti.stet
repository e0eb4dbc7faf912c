// A burst of confetti. Each scrap's place follows from its number and the time, so it has no state.
import browser
import ../geometry { Vector, direction, ease, xy }
import ./pen { Pen, box, leaf, mustard, placed, teal, tomato }

const scraps = 60
const lifetime = 2.5
const colors: List<Text> = [tomato, mustard, leaf, teal]

pub fn draw(pen: Pen, origin: Vector, seconds: F64) {
  if seconds >= lifetime { return }

  // The air soon stops the scraps, and they then drift down.
  flung = 1.0 - (-4.0 * seconds).exp()
  for scrap in 0..scraps {
    number = F64(scrap)
    outward = direction(0.4 + 2.3 * (number * 0.618).floor_mod(1.0)) * (15.0 + number * 0.8)
    position = origin + outward * flung - xy(0.0, 5.0 * seconds * seconds)
    placed(pen, position, number + seconds * 6.0, () => {
      pen.global_alpha = ease(lifetime - seconds)
      box(pen, colors[scrap % colors.size], -1.1, -0.55, 2.2, 1.1)
    })
  }
}
