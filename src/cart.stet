// One flower cart: where it stands, what it carries and what it has to deliver.
import ./geometry

// The crossing is this many squares each way.
pub const side = 5

pub type Coordinate = Int where 0 <= it < side
pub type Length = Int where 2 <= it <= 4

pub type Flower = rose | iris | lily | daisy

pub table Direction | is_horizontal: Bool {
  left              | true
  right             | true
  up                | false
  down              | false
}

pub fn Direction.opposite(self) -> Direction {
  claim result != self and result.is_horizontal == @is_horizontal

  match self {
    :left => :right
    :right => :left
    :up => :down
    :down => :up
  }
}

// Columns count from the left, and rows from the top.
pub data Square { column: Coordinate, row: Coordinate }

pub fn Square.is_beside(self, other: Square) -> Bool {
  (@column - other.column).abs() + (@row - other.row).abs() == 1
}

// A cart faces its gate, at one end of its lane. A place in the lane is given as a *depth*, which
// is the number of squares between it and that gate.
pub data Cart {
  heading: Direction,
  lane: Coordinate,   // a row if the heading is horizontal, and otherwise a column
  depth: Coordinate,  // of the nose
  length: Length,
  hatch: Coordinate,      // how many squares behind the nose it is
  bunches: List<Flower>,  // front first, with one on each square but the hatch
  order: List<Flower>,
  has_left: Bool = false,
} where depth + length <= side and hatch < length and bunches.size == length - 1

pub fn Cart.max_depth(self) -> Coordinate { side - @length }

// The square at this depth in the cart's lane.
pub fn Cart.lane_square(self, depth: Coordinate) -> Square {
  claim @depth_of(result) == depth
  claim geometry.contains(geometry.stretch(self, depth, depth), result)

  match @heading {
    :left => Square { column: depth, row: @lane }
    :right => Square { column: side - 1 - depth, row: @lane }
    :up => Square { column: @lane, row: depth }
    :down => Square { column: @lane, row: side - 1 - depth }
  }
}

// Returns none for a square outside the cart's lane.
pub fn Cart.depth_of(self, square: Square) -> Coordinate? {
  match @heading {
    :left if square.row == @lane => square.column
    :right if square.row == @lane => side - 1 - square.column
    :up if square.column == @lane => square.row
    :down if square.column == @lane => side - 1 - square.row
    else => none
  }
}

pub fn Cart.covers(self, square: Square) -> Bool {
  claim result == (not @has_left and geometry.contains(geometry.body(self), square))

  not @has_left and @depth_of(square) is some(depth) and @depth <= depth < @depth + @length
}

pub fn Cart.hatch_square(self) -> Square {
  claim @has_left or @covers(result)
  claim geometry.contains(geometry.hatch(self), result)

  @lane_square(@depth + @hatch)
}

pub fn Cart.touches_hatch_of(self, other: Cart) -> Bool {
  claim result == geometry.are_meeting(self, other)

  not @has_left and not other.has_left and @hatch_square().is_beside(other.hatch_square())
}

pub spec fn is_same_bouquet(a: [Flower], b: [Flower]) -> Bool {
  every flower: Flower {
    a.count(bunch => bunch == flower) == b.count(bunch => bunch == flower)
  }
}

pub fn Cart.has_order(self) -> Bool {
  claim result == is_same_bouquet(@bunches, @order)

  Flower.all.all(flower => {
    @bunches.count(bunch => bunch == flower) == @order.count(bunch => bunch == flower)
  })
}

// Gives up the front bunch, and puts the one that it gets for it at the back.
pub fn Cart.trade_front_for(edit self, received: Flower) { @bunches = @bunches[1..] + [received] }
