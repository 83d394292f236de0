// Carts and jams that the tests share.
import ./cart { Cart, Coordinate, Direction, Flower }
import ./jam { Jam }

// Reads flowers by their initials, so "ri" is a rose and then an iris.
pub fn flowers(initials: Str) -> List<Flower> {
  initials.bytes.map(initial => {
    Flower.all.first_where(flower => flower.name[0] == initial) else panic("no such flower")
  })
}

pub fn cart_at(
  heading: Direction,
  lane: Coordinate = 0,
  depth: Coordinate = 0,
  hatch: Coordinate = 0,
  has: Str = "r",
  wants: Str = "r",
) -> Cart {
  Cart {
    heading,
    lane,
    depth,
    length: has.size + 1,
    hatch,
    bunches: flowers(has),
    order: flowers(wants),
  }
}

pub fn jam_of(carts: [Cart]) -> Jam {
  var built = Jam.new()
  for each in carts {
    if not built.add(each) { panic("the sample's carts overlap") }
  }

  built
}
