// The wall behind the course, and the things that stand against it. The bottle passes in front of
// all of these, so they're paler than the furniture.
import browser
import math { tau }
import ../course { Shelf }
import ../geometry { direction, xy }
import ./pen { Pen, box, cream, disc, line, oval, placed, polygon }

const rose = "#eab5a0"
const sage = "#a9c7a0"
const straw = "#f2d48b"
const sky = "#cfe9ef"
const slate = "#a3b4b8"
const pine = "#e2c299"

pub fn draw(pen: Pen) {
  wall(pen)
  tiles(pen)
  bunting(pen)
  placed(pen, xy(-12.0, 0.0), 0.0, () => plant(pen, 1.0))
  placed(pen, xy(2.0, 72.0), 0.0, () => lemon_print(pen))
  placed(pen, xy(176.0, 108.0), 0.0, () => garden_window(pen))
  placed(pen, xy(252.0, Shelf.dining_table.top), 0.0, () => fruit_bowl(pen))
  placed(pen, xy(392.0, 166.0), 0.0, () => pans(pen))
  placed(pen, xy(488.0, 212.0), 0.0, () => clock(pen))
  placed(pen, xy(Shelf.spice_rack.left, Shelf.spice_rack.top), 0.0, () => jars(pen))
  placed(pen, xy(Shelf.bookshelf.right, Shelf.bookshelf.top), 0.0, () => books(pen))
  placed(pen, xy(580.0, Shelf.counter.top), 0.0, () => kettle(pen))
  placed(pen, xy(640.0, Shelf.counter.top), 0.0, () => plant(pen, 0.6))
}

fn wall(pen: Pen) {
  box(pen, "#fbeed3", -400.0, 0.0, 1600.0, 1200.0)
  for stripe in -14..50 { box(pen, "#f8e7c6", F64(stripe) * 16.0, 0.0, 7.0, 1200.0) }
  box(pen, "#e9d3ac", -400.0, 0.0, 1600.0, 9.8)
  box(pen, cream, -400.0, 0.0, 1600.0, 9.0)
}

fn tiles(pen: Pen) {
  counter = Shelf.counter
  box(pen, "#dfe3d4", counter.left, counter.top, counter.right - counter.left, 40.5)
  for row in 0..4 {
    for column in 0..24 {
      color = if (row + column * 3) % 7 == 0 { "#d7ebe4" } else { "#fbfaf1" }
      (left, bottom) = (counter.left + F64(column) * 12.0, counter.top + F64(row) * 10.0)
      box(pen, color, left + 0.3, bottom + 0.5, 11.4, 9.4)
    }
  }
}

fn plant(pen: Pen, size: F64) {
  pen.scale(size, size)
  for stem in 0..7 {
    angle = 0.85 + F64(stem) * 0.24
    tip = xy(0.0, 16.0) + direction(angle) * (22.0 + F64(stem % 2) * 11.0)
    line(pen, sage, 0.7, [xy(0.0, 14.0), tip])
    oval(pen, if stem % 2 == 0 { "#8fb98d" } else { sage }, tip.x, tip.y, 8.0, 3.6, tilt: angle)
  }

  polygon(pen, rose, [xy(-7.0, 0.0), xy(7.0, 0.0), xy(9.5, 16.0), xy(-9.5, 16.0)])
  box(pen, "#e3a48c", -11.0, 15.0, 22.0, 4.0, round: 1.0)
}

fn lemon_print(pen: Pen) {
  box(pen, pine, -15.0, 0.0, 30.0, 34.0, round: 1.0)
  box(pen, cream, -13.0, 2.0, 26.0, 30.0)
  oval(pen, straw, 0.0, 15.0, 8.0, 6.0, tilt: 0.5)
  oval(pen, straw, 0.0, 15.0, 9.8, 2.5, tilt: 0.5)
  oval(pen, sage, 3.5, 23.5, 4.5, 1.8, tilt: -0.6)
}

fn garden_window(pen: Pen) {
  box(pen, cream, -3.0, -3.0, 106.0, 76.0, round: 1.5)
  box(pen, sky, 0.0, 0.0, 100.0, 70.0)
  pen.save()
  pen.clip()
  disc(pen, "#fdf0b8", 72.0, 50.0, 9.0)
  oval(pen, "#c6dfb6", 25.0, -4.0, 50.0, 26.0)
  oval(pen, "#b3d3a6", 85.0, -6.0, 48.0, 22.0)
  box(pen, cream, 18.0, 46.0, 26.0, 7.0, round: 3.5)
  disc(pen, cream, 29.0, 53.0, 5.5)
  pen.restore()
  box(pen, cream, 49.0, 0.0, 2.0, 70.0)
  box(pen, cream, 0.0, 34.0, 100.0, 2.0)
  polygon(pen, rose, [xy(-8.0, 76.0), xy(18.0, 76.0), xy(2.0, 22.0), xy(6.0, -6.0), xy(-8.0, -6.0)])
  polygon(pen, rose, [
    xy(108.0, 76.0), xy(82.0, 76.0), xy(98.0, 22.0), xy(94.0, -6.0), xy(108.0, -6.0),
  ])
  box(pen, pine, -12.0, 75.0, 124.0, 2.0, round: 1.0)
}

fn fruit_bowl(pen: Pen) {
  disc(pen, straw, 0.0, 10.5, 3.8)
  disc(pen, rose, -5.0, 8.0, 3.8)
  disc(pen, sage, 5.0, 8.0, 3.8)
  polygon(pen, "#bcd3d6", [xy(-6.0, 0.0), xy(6.0, 0.0), xy(11.5, 7.0), xy(-11.5, 7.0)])
}

fn pans(pen: Pen) {
  box(pen, pine, 0.0, 0.0, 52.0, 1.6, round: 0.8)
  for (x, radius) in [(9.0, 8.0), (27.0, 6.5), (43.0, 5.0)] {
    line(pen, slate, 1.6, [xy(x, 0.0), xy(x, -12.0)])
    disc(pen, rose, x, -11.0 - radius, radius)
    disc(pen, "#f0c6b4", x, -11.0 - radius, radius - 1.5)
  }
}

fn clock(pen: Pen) {
  disc(pen, rose, 0.0, 0.0, 14.0)
  disc(pen, cream, 0.0, 0.0, 12.0)
  for hour in 0..12 {
    mark = direction(F64(hour) * tau / 12.0) * 10.0
    disc(pen, slate, mark.x, mark.y, 0.5)
  }

  line(pen, slate, 1.0, [xy(-5.0, 3.0), xy(0.0, 0.0), xy(7.0, 4.5)])
}

fn jars(pen: Pen) {
  for i, color in [rose, straw, sage, pine] {
    left = 3.0 + F64(i) * 8.0
    box(pen, color, left, 0.0, 6.0, 8.0, round: 1.2)
    box(pen, cream, left, 2.5, 6.0, 3.0)
    box(pen, slate, left + 0.6, 8.0, 4.8, 1.6, round: 0.5)
  }
}

fn books(pen: Pen) {
  for i, (color, height) in [(sage, 20.0), (rose, 17.0), (straw, 18.5)] {
    left = -5.0 - F64(i) * 4.0
    box(pen, color, left, 0.0, 3.7, height, round: 0.5)
    box(pen, cream, left, height - 5.0, 3.7, 1.2)
  }
}

fn kettle(pen: Pen) {
  line(pen, slate, 1.4, [xy(-6.0, 13.0), xy(-5.0, 21.0), xy(5.0, 21.0), xy(6.0, 13.0)])
  line(pen, straw, 3.0, [xy(-8.0, 6.0), xy(-14.0, 13.0)])
  box(pen, straw, -10.0, 0.0, 20.0, 15.0, round: 6.0)
  disc(pen, slate, 0.0, 15.5, 1.5)
}

fn bunting(pen: Pen) {
  knots = List.filled_by(
    31,
    i => xy(430.0 + 12.0 * F64(i), 272.0 - 16.0 * (F64(i % 10) * tau / 20.0).sin()),
  )
  for i in 1..knots.size {
    tip = knots[i - 1].mix(knots[i], 0.5) - xy(0.0, 10.0)
    polygon(pen, [rose, straw, sage, sky][i % 4], [knots[i - 1], knots[i], tip])
  }

  line(pen, pine, 0.4, knots)
}
