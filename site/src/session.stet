// The page's state. The views read it, and change it only through these functions.
import ./climb { Climb }
import ./game { Game, Input }

pub var game = Game(Climb())

pub fn send(input: Input) { @game.handle(input) }

pub fn advance(seconds: F64) { @game.advance(seconds) }
