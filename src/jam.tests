import ./samples { cart_at, jam_of }

// In these pictures, a capital is a hatch, and a is the first cart.
//   . . B A a
//   . . b . .
fn blocked_lane() -> Jam {
  jam_of([cart_at(:left, depth: 3), cart_at(:up, lane: 2, wants: "i")])
}

test "a cart can't be put on top of another" {
  var crossing = blocked_lane()
  expect not crossing.add(cart_at(:right, lane: 1, depth: 2))
  expect crossing == blocked_lane()
}

test "a cart can't stop on another, or jump over it" {
  var crossing = blocked_lane()
  expect crossing.slide(0, each(0, 1, 2)) fails :blocked_by(1)
  expect crossing.leave(0) fails :blocked_by(1)
  expect crossing == blocked_lane()
}

test "a slide has to end at another place in the lane" {
  var crossing = blocked_lane()
  expect crossing.slide(1, each(-1, 4, Int.max_value())) fails :off_the_lane
  expect crossing.slide(1, 0) fails :standing_still
}

test "a cart leaves once its lane is clear, and can't move again" {
  var crossing = blocked_lane()
  crossing.slide(1, 3)
  crossing.leave(0)
  expect crossing.carts[0].has_left and not crossing.is_cleared()
  expect crossing.leave(0) fails :already_left
  expect crossing.slide(0, 1) fails :already_left
}

test "a clear exit isn't enough without the order" {
  var crossing = blocked_lane()
  expect crossing.leave(1) fails :wrong_bouquet
}
