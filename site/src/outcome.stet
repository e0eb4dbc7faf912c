// Tells the player what came of a throw, and what to try next. The referee has already decided
// whether it counts, so nothing here affects the climb.
import math { tau }
import ./climb
import ./course { Shelf }
import ./forecast { ArcColor }
import ./referee
import ./shell { Shell }
import ./toss { Film }

pub type Outcome =
  | climbed(shelf: Shelf, flips: Int)
  | no_higher(shelf: Shelf)
  | short_of_a_turn(degrees: Int)
  | hit_lamp
  | off_target
  | under_turned(degrees: Int)
  | over_turned(degrees: Int)
  | toppled

// A bottle that comes down within this many degrees of upright had about the right flick.
const fair_lean = 12

pub fn Outcome.of(film: Film, from: Shelf, color: ArcColor) -> Outcome {
  // The page cheers for exactly those throws that move the climb.
  claim (result is :climbed(_, _)) == (any shelf: Shelf {
    shelf.is_above(from) and climb.is_landing(film.readings, shelf)
  })

  claim if result is :climbed(shelf, _) { climb.is_landing(film.readings, shelf) }

  degrees = film.turned_by(F64(film.last_tick())).to_degrees().floor().to_int_clamped()
  match referee.judge(film.readings) {
    :landed(shelf) if shelf.is_above(from) => :climbed(shelf, degrees / 360)
    :landed(shelf) => :no_higher(shelf)
    _ if hits_lamp(film) => :hit_lamp
    // On a green arc, it's the flick that brought the bottle down badly.
    _ if color is not :green(_) and not comes_down_higher(film, from) => :off_target
    :short_of_a_turn => :short_of_a_turn(degrees)
    :not_standing => judge_lean(film.poses[film.touchdown()].angle)
  }
}

fn hits_lamp(film: Film) -> Bool {
  course.lamp.has(film.poses[film.touchdown()].center, margin: shell.radius + 1.0)
}

// Whether the first thing that the bottle met was the top of a higher shelf.
fn comes_down_higher(film: Film, from: Shelf) -> Bool {
  pose = film.poses[film.touchdown()]
  body = Shell(pose.center, pose.angle)
  lowest = shell.outline.map(point => body.to_world(point).y).min() else return false
  Shelf.all.any(shelf => {
    is_over = shelf.left < pose.center.x < shelf.right
    shelf.is_above(from) and is_over and (lowest - shelf.top).abs() < 3.0
  })
}

// Fewer flips are easier to land, so this only advises another when the bottle nearly made it.
fn judge_lean(angle: F64) -> Outcome {
  upright = max((angle / tau + 0.2).floor(), 1.0) * tau
  lean = (angle - upright).to_degrees().round().to_int_clamped(-999, 999)
  if lean > fair_lean { return :over_turned(lean) }
  if lean < -fair_lean { :under_turned(-lean) } else { :toppled }
}

pub fn Outcome.headline(self) -> Text {
  match self {
    :climbed(shelf, flips) if flips > 1 => "{flips} flips onto the {shelf.title}!"
    :climbed(shelf, _) => "Landed on the {shelf.title}!"
    :no_higher(_) => "A clean flip, but no higher"
    :short_of_a_turn(_) => "Upright, but not a full turn"
    :hit_lamp => "Mind the lamp!"
    :off_target => "Off target"
    :under_turned(degrees) => "{degrees}° short of upright"
    :over_turned(degrees) => "{degrees}° past upright"
    :toppled => "So close!"
  }
}

pub fn Outcome.advice(self) -> Text {
  match self {
    :climbed(shelf, _) => match shelf.next() {
      some(next) => "Now aim for the {next.title}."
      none => "That's the top."
    }
    :no_higher(shelf) => "It stood on the {shelf.title}. Bring the arc down on a higher shelf."
    :short_of_a_turn(degrees) => "It turned {degrees}° in the air, and needs 360°."
    :hit_lamp => "Lower the arc to pass under it."
    :off_target => "Bring the arc down from well above the middle of a shelf."
    :under_turned(_) => "Flick harder, or raise the arc."
    :over_turned(_) => "Flick more gently, or lower the arc."
    :toppled => "It came down straight, but didn't stay. Try a slightly different arc."
  }
}
