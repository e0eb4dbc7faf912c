// The path that the player chooses for the bottle's center of mass.
import json { Json }
import ./bottle { gravity }
import ./climb { Sips }
import ./geometry { Vector, xy }

pub const lowest_rise = 10

// An arc is named by its peak, in whole centimeters from where the bottle is let go.
pub type Arc { pub readonly across: Int, pub readonly rise: Int }
  where across >= 0 and rise >= lowest_rise

pub Arc is Json

// How high the hardest throw goes, if it's straight up. A lighter bottle goes higher.
pub fn reach(sips: Sips) -> F64 { 124.0 - 6.0 * F64(sips) }

// How far across a peak of this height can be, for the hardest throw.
pub fn widest(rise: F64, sips: Sips) -> F64 { 2.0 * (rise * max(reach(sips) - rise, 0.0)).sqrt() }

// The arc that peaks at `peak`. If that's out of reach, it's the hardest throw in that direction.
pub fn Arc.toward(peak: Vector, sips: Sips) -> Arc {
  wanted = xy(max(peak.x, 0.0), max(peak.y, F64(lowest_rise)))
  effort = wanted.y + wanted.x * wanted.x / (4.0 * wanted.y)
  allowed = wanted * min(reach(sips) / effort, 1.0)
  rise = allowed.y.round().to_int_clamped(low: lowest_rise)
  across = min(allowed.x.round(), widest(F64(rise), sips).floor()).to_int_clamped(low: 0)
  Arc { across, rise }
}

pub fn Arc.peak(self) -> Vector { xy(F64(@across), F64(@rise)) }

fn Arc.seconds_to_peak(self) -> F64 { (2.0 * F64(@rise) / gravity).sqrt() }

pub fn Arc.velocity(self) -> Vector { xy(F64(@across), 2.0 * F64(@rise)) / @seconds_to_peak() }

pub fn Arc.offset_after(self, seconds: F64) -> Vector {
  @velocity() * seconds - xy(0.0, gravity * seconds * seconds / 2.0)
}
