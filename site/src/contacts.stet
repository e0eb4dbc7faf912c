// Where the shell meets the water inside it, and the furniture outside. Each contact is resolved by
// impulses, and since one disturbs the next, the bottle goes round them several times in a step.
import ./course { Shelf }
import ./geometry { Vector }
import ./shell { Shell }
import ./water { Drop }

// How close the middle of a drop gets to the plastic.
pub const drop_radius = 0.5

// Things seldom close a wider gap than this in one step, so they need no contact yet.
const lookahead = 1.2

// `free_speed` is how fast the two can approach without meeting during this step.
pub data Splash { drop: Int, arm: Vector, normal: Vector, free_speed: F64 }

pub fn splashes(body: Shell, drops: [Drop], seconds: F64) -> List<Splash> {
  var found = List<Splash>()
  for index, drop in drops {
    local = body.to_local(drop.position)
    for wall in shell.walls {
      gap = wall.clearance(local) - drop_radius
      if gap > lookahead { continue }

      found.push(Splash {
        drop: index,
        arm: drop.position - body.center,
        normal: body.turned(wall.normal),
        free_speed: free_speed(gap, seconds),
      })
    }
  }

  found
}

// An overlap is undone over several steps, since doing it in one would throw things apart.
fn free_speed(gap: F64, seconds: F64) -> F64 { max(gap, gap * 0.2) / seconds }

// Water doesn't bounce off the plastic, which is how it deadens an impact.
pub fn Splash.resolve(self, edit body: Shell, edit drop: Drop) {
  excess = @excess_speed(body, drop)
  if excess <= 0.0 { return }

  impulse = @normal * (excess / (1.0 + Shell.give_at(@arm, @normal)))
  drop.velocity += impulse
  body.push(@arm, -impulse)
}

// The same for a shell that's in a hand, which the water can't move.
pub fn Splash.resolve_held(self, body: Shell, edit drop: Drop) {
  drop.velocity += @normal * max(@excess_speed(body, drop), 0.0)
}

fn Splash.excess_speed(self, body: Shell, drop: Drop) -> F64 {
  (body.velocity_at(@arm) - drop.velocity).dot(@normal) - @free_speed
}

// In a violent crash, a drop can cross a wall before it has a contact. This puts it back inside.
pub fn confine(body: Shell, edit drop: Drop) {
  local = body.to_local(drop.position)
  for wall in shell.walls {
    overlap = drop_radius / 4.0 - wall.clearance(local)
    if overlap > 0.0 { drop.position += body.turned(wall.normal) * overlap }
  }
}

const bounciness = 0.45
const slowest_bounce = 40.0
const friction = 0.45

// A point of the shell that's at or near something solid. `support` and `grip` are the impulses
// that it has had so far in this step, out from the surface and along it.
pub data Knock {
  arm: Vector,
  normal: Vector,
  gap: F64,
  shelf: Shelf?,
  free_speed: F64,
  support: F64 = 0.0,
  grip: F64 = 0.0,
}

pub fn knocks(body: Shell, seconds: F64) -> List<Knock> {
  var found = List<Knock>()
  for solid in course.solids {
    if not solid.block.has(body.center, margin: shell.radius + lookahead) { continue }

    for point in shell.outline {
      arm = body.turned(point)
      (normal, gap) = solid.block.side_facing(body.center + arm)
      if gap > lookahead { continue }

      speed = speed_with_bounce(gap, -body.velocity_at(arm).dot(normal), seconds)
      found.push(Knock { arm, normal, gap, shelf: solid.shelf, free_speed: speed })
    }
  }

  found
}

pub fn Knock.is_touching(self) -> Bool { @support > 0.0 or @gap < 0.05 }

// The plastic springs back from a hard hit. Whether the whole bottle does is up to its water.
fn speed_with_bounce(gap: F64, approach: F64, seconds: F64) -> F64 {
  free = free_speed(gap, seconds)
  if approach > max(free, slowest_bounce) { -bounciness * approach } else { free }
}

pub fn Knock.resolve(edit self, edit body: Shell) {
  excess = -body.velocity_at(@arm).dot(@normal) - @free_speed
  support = max(@support + excess / Shell.give_at(@arm, @normal), 0.0)
  body.push(@arm, @normal * (support - @support))
  @support = support

  along = @normal.perpendicular()
  slip = body.velocity_at(@arm).dot(along)
  limit = friction * support
  grip = (@grip - slip / Shell.give_at(@arm, along)).clamp(-limit, limit)
  body.push(@arm, along * (grip - @grip))
  @grip = grip
}
