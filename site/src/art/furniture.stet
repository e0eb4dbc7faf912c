// Whatever the bottle can hit is drawn from the course's own blocks, so the two can't drift apart.
import browser
import ../course { Shelf }
import ../geometry { xy }
import ./pen {
  Pen, box, cream, disc, ink, label, leaf, line, mustard, oak, oval, placed, polygon, shade, slab,
  steel, teal, tomato, walnut,
}

pub fn draw(pen: Pen) {
  floor(pen)
  stool(pen)
  chair(pen)
  dining_table(pen)
  counter(pen)
  microwave(pen)
  wall_shelf(pen, :spice_rack)
  wall_shelf(pen, :bookshelf)
  fridge(pen)
  lamp(pen)
  slab(pen, "#e3c9a2", course.far_wall)
}

fn floor(pen: Pen) {
  box(pen, "#f4e6cd", -400.0, -900.0, 1600.0, 900.0)

  // The tiles slant, and grow toward the viewer, to give the floor some depth.
  pen.save()
  pen.transform(1, 0, 0.8, 1, 0, 0)
  pen.fill_style = "#e0a487"
  var bottom = 0.0
  for row in 0..15 {
    depth = 7.0 + 4.0 * F64(row)
    bottom -= depth
    for column in -5..22 {
      pen.fill_rect((column * 2 + row % 2) * 26, bottom, 26, depth)
    }
  }

  pen.restore()
  box(pen, "rgb(70 40 20 / 0.3)", -400.0, -0.8, 1600.0, 0.8)
}

fn legs(pen: Pen, color: Str, shelf: Shelf, width: F64, splay: F64) {
  oval(pen, shade, (shelf.left + shelf.right) / 2.0, -1.0, (shelf.right - shelf.left) * 0.56, 2.5)
  top = shelf.top - 3.0
  line(pen, color, width, [xy(shelf.left + 4.0, 1.0), xy(shelf.left + 4.0 + splay, top)])
  line(pen, color, width, [xy(shelf.right - 4.0, 1.0), xy(shelf.right - 4.0 - splay, top)])
}

fn stool(pen: Pen) {
  seat = Shelf.stool.block()
  line(pen, "#a93a29", 2.2, [xy(seat.left + 7.0, 8.0), xy(seat.right - 7.0, 8.0)])
  legs(pen, "#c2452f", :stool, 4.0, 4.0)
  slab(pen, tomato, seat)
}

fn chair(pen: Pen) {
  seat = Shelf.chair.block()

  // The back is pale, since the bottle passes in front of it.
  for rail in 0..5 {
    box(pen, "#cfdcc4", seat.left + 4.0 + F64(rail) * 9.0, seat.top, 2.0, 38.0)
  }

  box(pen, "#c2d4ba", seat.left + 1.0, seat.top + 35.0, 44.0, 7.0, round: 3.5)
  line(pen, "#24666c", 2.0, [xy(seat.left + 6.0, 16.0), xy(seat.right - 6.0, 16.0)])
  legs(pen, "#2a7278", :chair, 3.4, 3.0)
  slab(pen, teal, seat)
}

fn dining_table(pen: Pen) {
  top = Shelf.dining_table.block()
  legs(pen, walnut, :dining_table, 5.0, 3.0)
  box(pen, walnut, top.left + 6.0, top.bottom - 9.0, 78.0, 9.0)
  box(pen, "#bb8150", top.left + 29.0, top.bottom - 7.5, 32.0, 6.0, round: 1.0)
  disc(pen, cream, top.left + 45.0, top.bottom - 4.5, 1.2)
  slab(pen, oak, top)
}

fn counter(pen: Pen) {
  body = Shelf.counter.block()
  width = body.right - body.left
  slab(pen, "#35606e", body)
  box(pen, "#274853", body.left, 0.0, width, 8.0)
  for door in 0..6 {
    left = body.left + 3.0 + F64(door) * 47.5
    box(pen, "#417383", left, 11.0, 44.5, 56.0, round: 1.5)
    box(pen, "#3a6878", left + 5.0, 16.0, 34.5, 46.0, round: 1.0)
    box(pen, "#417383", left, 70.0, 44.5, 16.0, round: 1.5)
    box(pen, mustard, left + 15.0, 77.0, 14.5, 1.8, round: 0.9)
    disc(pen, mustard, left + (if door % 2 == 0 { 42.0 } else { 2.5 }), 56.0, 1.3)
  }

  box(pen, oak, body.left, body.top - 5.0, width, 5.0, round: 1.0)
}

fn microwave(pen: Pen) {
  body = Shelf.microwave.block()
  slab(pen, tomato, body, round: 1.5)
  placed(pen, xy(body.left, body.bottom), 0.0, () => {
    box(pen, cream, 2.5, 3.0, 34.0, 24.0, round: 2.5)
    box(pen, ink, 5.0, 5.5, 29.0, 19.0, round: 2.0)
    polygon(pen, "#3b4e59", [xy(11.0, 5.5), xy(17.0, 5.5), xy(27.0, 24.5), xy(21.0, 24.5)])
    box(pen, ink, 38.5, 20.5, 9.5, 5.5, round: 1.0)
    label(pen, "#8ff0b4", "3:60", xy(43.2, 23.1), 3.2)
    for y in [14.5, 7.0] { disc(pen, cream, 43.2, y, 2.6) }
  })
}

fn wall_shelf(pen: Pen, shelf: Shelf) {
  board = shelf.block()
  for x in [board.left + 4.0, board.right - 6.0] {
    box(pen, "#c9a67a", x, board.bottom - 7.0, 2.0, 8.0, round: 1.0)
  }

  slab(pen, walnut, board)
}

fn fridge(pen: Pen) {
  body = Shelf.fridge.block()
  slab(pen, "#6fbfae", body, round: 2.0)
  placed(pen, xy(body.left, 0.0), 0.0, () => {
    box(pen, "#8fd6c5", 2.0, 9.0, 76.0, 136.0, round: 5.0)
    box(pen, "#8fd6c5", 2.0, 148.0, 76.0, 55.0, round: 5.0)
    box(pen, "#a9e3d5", 69.0, 154.0, 3.0, 43.0, round: 1.5)
    box(pen, cream, 7.0, 153.0, 3.5, 22.0, round: 1.7)
    box(pen, cream, 7.0, 104.0, 3.5, 35.0, round: 1.7)
    for i, (letter, color) in [("F", tomato), ("L", teal), ("I", cream), ("P", mustard)] {
      label(pen, color, letter, xy(27.0 + F64(i) * 8.5, 184.0 + F64(i % 2) * 2.5), 10.0)
    }

    placed(pen, xy(32.0, 98.0), 0.08, () => childs_drawing(pen))
  })
}

fn childs_drawing(pen: Pen) {
  box(pen, cream, 0.0, 0.0, 26.0, 32.0)
  box(pen, mustard, 6.0, 6.0, 13.0, 10.0)
  polygon(pen, tomato, [xy(4.0, 16.0), xy(21.0, 16.0), xy(12.0, 24.0)])
  line(pen, leaf, 1.2, [xy(3.0, 5.0), xy(23.0, 5.5)])
  disc(pen, steel, 13.0, 31.0, 2.2)
}

fn lamp(pen: Pen) {
  hood = course.lamp
  middle = (hood.left + hood.right) / 2.0
  line(pen, ink, 0.6, [xy(middle, hood.top), xy(middle, 1200.0)])
  for radius in [30.0, 20.0, 11.0] {
    disc(pen, "rgb(255 250 215 / 0.3)", middle, hood.bottom, radius)
  }

  disc(pen, cream, middle, hood.bottom + 1.0, 4.0)
  slab(pen, mustard, hood, round: 2.5)
  box(pen, "#d99a26", hood.left, hood.bottom, hood.right - hood.left, 2.5, round: 1.0)
}
