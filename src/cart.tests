fn sample(heading: Direction) -> Cart {
  Cart {
    heading,
    lane: 1,
    depth: 0,
    length: 3,
    hatch: 1,
    bunches: [:rose, :iris],
    order: [:iris, :lily],
  }
}

fn covered(cart: Cart) -> List<(Int, Int)> {
  var squares = List<(Int, Int)>()
  for row in 0..side {
    for column in 0..side {
      if cart.covers(Square { column, row }) { squares.push((column, row)) }
    }
  }

  squares
}

test "a cart at depth 0 stands at the gate that it faces" {
  expect covered(sample(:left)) == [(0, 1), (1, 1), (2, 1)]
  expect covered(sample(:right)) == [(2, 1), (3, 1), (4, 1)]
  expect covered(sample(:up)) == [(1, 0), (1, 1), (1, 2)]
  expect covered(sample(:down)) == [(1, 2), (1, 3), (1, 4)]
}

test "hatches touch along an edge, and not at a corner or across a gap" {
  cart = sample(:left)
  expect cart.touches_hatch_of(Cart { ..cart, lane: 2 })
  expect cart.touches_hatch_of(Cart { ..sample(:down), hatch: 2 })
  expect not cart.touches_hatch_of(Cart { ..cart, lane: 2, depth: 1 })
  expect not cart.touches_hatch_of(Cart { ..cart, lane: 3 })
}

test "a cart that has left covers nothing and touches nobody" {
  gone = Cart { ..sample(:left), lane: 2, has_left: true }
  expect covered(gone).is_empty()
  expect not gone.touches_hatch_of(sample(:left)) and not sample(:left).touches_hatch_of(gone)
}

test "a traded bunch goes to the back" {
  var cart = sample(:left)
  cart.trade_front_for(:lily)
  expect cart.bunches == [:iris, :lily]
}

test "an order needs the exact number of each flower, in any arrangement" {
  cart = Cart { ..sample(:left), length: 4, bunches: [:rose, :iris, :rose] }
  expect Cart { ..cart, order: [:iris, :rose, :rose] }.has_order()
  expect not Cart { ..cart, order: [:iris, :iris, :rose] }.has_order()
  expect not Cart { ..cart, order: [:iris, :rose] }.has_order()
}
