// The shell and its water, moving together.
import ./climb { Sips }
import ./contacts { drop_radius }
import ./geometry { Vector, xy }
import ./referee { ticks_per_second }
import ./shell { Shell }
import ./water { Drop, drops_per_sip }

pub const gravity = 981.0

const steps_per_tick = 2
const step_seconds = 1.0 / F64(ticks_per_second * steps_per_tick)
const contact_rounds = 4
const drops_per_row = 7

pub type Bottle { pub readonly shell: Shell, pub readonly drops: List<Drop> }

// An upright bottle, with the middle of its base at `base`.
pub fn Bottle.new(base: Vector, sips: Sips) -> Bottle {
  claim result.drops.size == sips * drops_per_sip

  Bottle {
    shell: Shell(base - xy(0.0, shell.base_y), 0.0),
    drops: List.filled_by(sips * drops_per_sip, i => Drop { position: base + stacked(i) }),
  }
}

// Drops start out in rows that are staggered like bricks.
fn stacked(index: Int) -> Vector {
  row = index / drops_per_row
  column = F64(index % drops_per_row) + F64(row % 2) / 2.0
  across = 2.0 * column / (F64(drops_per_row) - 0.5) - 1.0
  xy(across * (shell.half_width - drop_radius), drop_radius + F64(row) * water.spacing)
}

fn Bottle.mass(self) -> F64 { shell.mass + F64(@drops.size) }

pub fn Bottle.center_of_mass(self) -> Vector {
  var moment = @shell.center * shell.mass
  for drop in @drops { moment += drop.position }
  moment / @mass()
}

// Sets the shell and its water moving as one body, turning about their center of mass.
pub fn Bottle.launch(edit self, velocity: Vector, spin: F64) {
  claim @drops.size == old @drops.size

  pivot = @center_of_mass()
  @shell.velocity = velocity + (@shell.center - pivot).perpendicular() * spin
  @shell.spin = spin
  for edit drop in @drops {
    drop.velocity = velocity + (drop.position - pivot).perpendicular() * spin
  }
}

pub fn Bottle.tick(edit self) {
  claim @drops.size == old @drops.size

  for _ in 0..steps_per_tick { @step() }
}

fn Bottle.step(edit self) {
  @accelerate()
  splashes = contacts.splashes(@shell, @drops, step_seconds)
  for _ in 0..contact_rounds {
    for splash in splashes { splash.resolve(edit @shell, edit @drops[splash.drop]) }
  }

  @move()
}

fn Bottle.accelerate(edit self) {
  @shell.velocity.y -= gravity * step_seconds
  for edit drop in @drops { drop.velocity.y -= gravity * step_seconds }
  water.jostle(edit @drops, step_seconds)
}

fn Bottle.move(edit self) {
  @shell.move(step_seconds)
  for edit drop in @drops { drop.position += drop.velocity * step_seconds }
}
