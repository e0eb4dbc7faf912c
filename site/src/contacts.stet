// Where the shell meets the water inside it, and the furniture outside. Each contact is resolved by
// impulses, and since one disturbs the next, the bottle goes round them several times in a step.
import ./geometry { Vector }
import ./shell { Shell }
import ./water { Drop }

// How close the middle of a drop gets to the plastic.
pub const drop_radius = 0.5

// Nothing moves this far in one step, so anything further off needs no contact yet.
const lookahead = 1.0

// `free_speed` is how fast the two can approach without meeting during this step.
pub data Splash { drop: Int, arm: Vector, normal: Vector, free_speed: F64 }

pub fn splashes(body: Shell, drops: [Drop], seconds: F64) -> List<Splash> {
  var found = List<Splash>()
  for index, drop in drops {
    local = body.to_local(drop.position)
    for wall in shell.walls {
      gap = wall.clearance(local) - drop_radius
      if gap > lookahead { continue }

      found.push(Splash {
        drop: index,
        arm: drop.position - body.center,
        normal: body.turned(wall.normal),
        free_speed: free_speed(gap, seconds),
      })
    }
  }

  found
}

// An overlap is undone over several steps, since doing it in one would throw things apart.
fn free_speed(gap: F64, seconds: F64) -> F64 { max(gap, gap * 0.2) / seconds }

// Water doesn't bounce off the plastic, which is how it deadens an impact.
pub fn Splash.resolve(self, edit body: Shell, edit drop: Drop) {
  excess = (body.velocity_at(@arm) - drop.velocity).dot(@normal) - @free_speed
  if excess <= 0.0 { return }

  impulse = @normal * (excess / (1.0 + Shell.give_at(@arm, @normal)))
  drop.velocity += impulse
  body.push(@arm, -impulse)
}
