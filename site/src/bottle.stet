// The shell and its water, moving together.
import ./climb { Sips }
import ./contacts { Knock, drop_radius }
import ./geometry { Vector, xy }
import ./referee { Reading, ticks_per_second }
import ./shell { Shell }
import ./water { Drop, drops_per_sip }

pub const gravity = 981.0

const steps_per_tick = 2
const step_seconds = 1.0 / F64(ticks_per_second * steps_per_tick)
const contact_rounds = 4
const drops_per_row = 7

// A bottle is still below these speeds, and upright within this angle, which is about 2 degrees.
const still_speed = 2.0
const still_spin = 0.15
const upright_lean = 0.035

pub type Bottle { pub readonly shell: Shell, pub readonly drops: List<Drop> }

// An upright bottle, with the middle of its base at `base`.
pub fn Bottle.new(base: Vector, sips: Sips) -> Bottle {
  claim result.drops.size == sips * drops_per_sip

  Bottle {
    shell: Shell.standing_at(base),
    drops: List.filled_by(sips * drops_per_sip, i => Drop { position: base + stacked(i) }),
  }
}

// Drops start out in rows that are staggered like bricks.
fn stacked(index: Int) -> Vector {
  row = index / drops_per_row
  column = F64(index % drops_per_row) + F64(row % 2) / 2.0
  across = 2.0 * column / (F64(drops_per_row) - 0.5) - 1.0
  xy(across * (shell.half_width - drop_radius), drop_radius + F64(row) * water.spacing)
}

pub fn Bottle.remove_top_drop(edit self) {
  top = @drops.map(drop => drop.position.y).max() else return
  if @drops.find_where(drop => drop.position.y == top) is some(index) {
    _ = @drops.swap_remove(index)
  }
}

fn Bottle.mass(self) -> F64 { shell.mass + F64(@drops.size) }

fn Bottle.center_of_mass(self) -> Vector {
  var moment = @shell.center * shell.mass
  for drop in @drops { moment += drop.position }
  moment / @mass()
}

// Puts the center of mass at `pivot`, and sets the shell and its water turning about it as one
// body.
pub fn Bottle.launch(edit self, pivot: Vector, velocity: Vector, spin: F64) {
  claim @drops.size == old @drops.size

  shift = pivot - @center_of_mass()
  @shell = Shell(@shell.center + shift, @shell.angle)
  @shell.velocity = velocity + (@shell.center - pivot).perpendicular() * spin
  @shell.spin = spin
  for edit drop in @drops {
    drop.position += shift
    drop.velocity = velocity + (drop.position - pivot).perpendicular() * spin
  }
}

// Moves the bottle on by one tick, and tells what the referee would see of it.
pub fn Bottle.tick(edit self) -> Reading {
  claim @drops.size == old @drops.size
  claim identical(result.angle, @shell.angle)

  var touches = List<Knock>()
  for _ in 0..steps_per_tick { touches.append(@step()) }

  Reading {
    angle: @shell.angle,
    is_touching: not touches.is_empty(),
    is_still: @shell.velocity.length() < still_speed and @shell.spin.abs() < still_spin,
    base_on: if @is_upright() {
      touches.first_where(touch => touch.normal.y > 0.0)?.shelf
    } else {
      none
    },
  }
}

fn Bottle.is_upright(self) -> Bool { @shell.angle.cos() > upright_lean.cos() }

// Returns the points at which the bottle touched something.
fn Bottle.step(edit self) -> List<Knock> {
  @shell.velocity.y -= gravity * step_seconds
  @accelerate_water()
  splashes = contacts.splashes(@shell, @drops, step_seconds)
  var knocks = contacts.knocks(@shell, step_seconds)
  for _ in 0..contact_rounds {
    for splash in splashes { splash.resolve(edit @shell, edit @drops[splash.drop]) }
    for edit knock in knocks { knock.resolve(edit @shell) }
  }

  @move()
  knocks.filter(knock => knock.is_touching())
}

// Carries the shell to a new pose in one tick, as a hand would, and lets the water slosh.
pub fn Bottle.carry(edit self, center: Vector, angle: F64) {
  claim @drops.size == old @drops.size

  @shell.velocity = (center - @shell.center) * F64(ticks_per_second)
  @shell.spin = (angle - @shell.angle) * F64(ticks_per_second)
  for _ in 0..steps_per_tick {
    @accelerate_water()
    for splash in contacts.splashes(@shell, @drops, step_seconds) {
      splash.resolve_held(@shell, edit @drops[splash.drop])
    }

    @move()
  }
}

fn Bottle.accelerate_water(edit self) {
  for edit drop in @drops { drop.velocity.y -= gravity * step_seconds }
  water.jostle(edit @drops, step_seconds)
}

fn Bottle.move(edit self) {
  @shell.move(step_seconds)
  for edit drop in @drops {
    drop.position += drop.velocity * step_seconds
    contacts.confine(@shell, edit drop)
  }
}
