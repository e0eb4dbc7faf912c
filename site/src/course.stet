// The shelves of the climb, from the lowest to the highest.
import ./geometry { Block, Vector, xy }

// Every throw from a shelf starts at its `spot`, wherever the bottle landed, so that no landing can
// leave the player without a way up.
pub table Shelf | title: Str     | left: F64 | right: F64 | top: F64 | thickness: F64 | spot: F64 {
  floor         | "floor"        | -900.0    | 1200.0     | 0.0      | 50.0           | 50.0
  stool         | "step stool"   | 86.0      | 138.0      | 22.0     | 5.0            | 104.0
  chair         | "chair"        | 162.0     | 208.0      | 46.0     | 6.0            | 188.0
  dining_table  | "table"        | 236.0     | 326.0      | 75.0     | 5.0            | 310.0
  counter       | "counter"      | 372.0     | 660.0      | 94.0     | 94.0           | 420.0
  microwave     | "microwave"    | 450.0     | 500.0      | 124.0    | 30.0           | 482.0
  spice_rack    | "spice rack"   | 550.0     | 586.0      | 142.0    | 4.0            | 574.0
  bookshelf     | "bookshelf"    | 612.0     | 636.0      | 158.0    | 4.0            | 623.0
  fridge        | "refrigerator" | 664.0     | 744.0      | 206.0    | 206.0          | 686.0
}

pub fn Shelf.is_above(self, other: Shelf) -> Bool {
  claim result == (@top > other.top)

  Int(self) > Int(other)
}

pub fn Shelf.next(self) -> Shelf? { Shelf.all.get(Int(self) + 1) }

pub fn Shelf.start(self) -> Vector { xy(@spot, @top) }

pub fn Shelf.block(self) -> Block {
  Block { left: @left, right: @right, bottom: @top - @thickness, top: @top }
}

// The lamp hangs over the gap after the table, so that throw can't be a high lob.
pub const lamp = Block { left: 334.0, right: 366.0, bottom: 148.0, top: 164.0 }

pub const far_wall = Block { left: 790.0, right: 1200.0, bottom: 0.0, top: 1200.0 }

// Anything that the bottle can hit. Legs, jars and the like stand behind it, and are only drawn.
pub data Solid { block: Block, shelf: Shelf? = none }

pub const solids: List<Solid> = Shelf.all.map(shelf => Solid { block: shelf.block(), shelf })
  + [Solid { block: lamp }, Solid { block: far_wall }]

// The course climbs from the floor to the top of the refrigerator.
claim every shelf: Shelf {
  not Shelf.floor.is_above(shelf) and not shelf.is_above(:fridge)
}

test "each shelf leads up and to the right, and only the refrigerator leads nowhere" {
  shelf = each(Shelf.all)
  expect shelf.left + 10.0 < shelf.spot < shelf.right - 10.0
  match shelf.next() {
    some(next) => expect next.top > shelf.top and next.left > shelf.spot
    none => expect shelf == :fridge
  }
}
