// A drag in the kitchen, which moves the top of the arc. The view holds still while it lasts.
import ./geometry { xy }
import ./session
import ./toss { release_point }
import ./viewpoint

var pointer: Int? = none

pub live is_under_way = @pointer is not none
live shelf = session.game.shelf()

pub fn start(event: PointerEvent) {
  // The view is about to be held, so it has to have arrived first.
  viewpoint.arrive()
  @pointer = event.id
  follow(event)
}

pub fn follow(event: PointerEvent) {
  if @pointer != event.id { return }
  point = viewpoint.camera.to_world(xy(event.x, event.y), xy(event.width, event.height))
  session.send(:aim(point - release_point(@shelf)))
}

pub fn end(event: PointerEvent) {
  if @pointer == event.id { @pointer = none }
}

// A flight, a replay, another shelf or another game needs the view to move.
task let_go_of_the_view {
  restart on @shelf, viewpoint.is_filming, session.is_practicing

  @pointer = none
}
