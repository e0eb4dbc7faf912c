// The bottle between throws, which an unseen hand carries about. Its water sloshes for real, but
// it's only for show, since each throw starts from a fresh bottle.
import math { pi, tau }
import ./bottle { Bottle }
import ./climb { Sips }
import ./geometry { Vector, ease, mix, xy }
import ./referee { ticks_per_second }
import ./shell { Shell }
import ./water { drops_per_sip }

// The water is left alone once it has had this long to calm down.
const calm_ticks = 2 * ticks_per_second
const ticks_per_drop = 16

pub type Hand {
  pub readonly bottle: Bottle,
  from: Shell,
  to: Shell,
  ticks: Int = 0,
  duration: Int = 1,
}

pub fn Hand.new(take bottle: Bottle) -> Hand {
  Hand { from: bottle.shell, to: bottle.shell, bottle }
}

// Starts a move that takes `duration` ticks, and turns the bottle the short way round.
pub fn Hand.move_to(edit self, target: Shell, duration: Int) {
  whole_turns = ((@bottle.shell.angle - target.angle) / tau).round()
  @from = @bottle.shell
  @to = Shell(target.center, target.angle + whole_turns * tau)
  @ticks = 0
  @duration = duration
}

pub fn Hand.stand_at(edit self, base: Vector) {
  distance = (base - @bottle.shell.center).length()
  @move_to(Shell.standing_at(base), (80.0 + distance).to_int_clamped(80, 240))
}

// A sip is taken from the climb at once, and the drops then leave by the straw one at a time.
pub fn Hand.is_draining(self, sips: Sips) -> Bool { @bottle.drops.size > sips * drops_per_sip }

pub fn Hand.tick(edit self, sips: Sips) {
  // Drops leave only by the straw, and none comes back.
  spec before = old @bottle.drops.size
  claim min(before, sips * drops_per_sip) <= @bottle.drops.size <= before

  if @ticks > @duration + calm_ticks and not @is_draining(sips) { return }

  @ticks += 1
  if @is_draining(sips) and @ticks % ticks_per_drop == 0 { @bottle.remove_top_drop() }

  share = ease(F64(@ticks) / F64(@duration))
  hop = xy(0.0, (@to.center.x - @from.center.x).abs() * 0.2 * (share * pi).sin())
  @bottle.carry(@from.center.mix(@to.center, share) + hop, mix(@from.angle, @to.angle, share))
}
