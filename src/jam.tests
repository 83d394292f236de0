import ./samples { cart_at }

// In these pictures, a capital is a hatch, and a is the first cart.
//   . . B A a
//   . . b . .
fn blocked_lane() -> Jam {
  Jam.of([cart_at(:left, depth: 3), cart_at(:up, lane: 2, wants: "i")])
}

test "a cart can't be put on top of another" {
  var crossing = blocked_lane()
  expect not crossing.add(cart_at(:right, lane: 1, depth: 2))
  expect crossing == blocked_lane()
}

test "a cart can't stop on another, or jump over it" {
  var crossing = blocked_lane()
  expect crossing.slide(0, each(0, 1, 2)) fails :blocked_by(1)
  expect crossing.leave(0) fails :blocked_by(1)
  expect crossing == blocked_lane()
}

test "a slide has to end at another place in the lane" {
  var crossing = blocked_lane()
  expect crossing.slide(1, each(-1, 4, Int.max_value())) fails :off_the_lane
  expect crossing.slide(1, 0) fails :standing_still
}

test "a cart leaves once its lane is clear, and can't move again" {
  var crossing = blocked_lane()
  _ = crossing.slide(1, 3)
  crossing.leave(0)
  expect crossing.carts[0].has_left and not crossing.is_cleared()
  expect crossing.leave(0) fails :already_left
  expect crossing.slide(0, 1) fails :already_left
}

test "a clear exit isn't enough without the order" {
  var crossing = blocked_lane()
  expect crossing.leave(1) fails :wrong_bouquet
}

//   A a a . .
//   . B b b .
fn neighbors() -> Jam {
  Jam.of([
    cart_at(:left, has: "ri", wants: "li"),
    cart_at(:left, lane: 1, depth: 1, has: "ld", wants: "ld"),
  ])
}

fn loads(crossing: Jam) -> Text {
  crossing.carts.map(each => each.bunches.map(bunch => "{bunch.name[..1]}").join("")).join(" ")
}

test "a stop with hatches touching swaps the front bunches" {
  var crossing = neighbors()
  expect crossing.slide(0, 1) == [1]
  expect loads(crossing) == "il dr"
}

test "rolling past a hatch swaps nothing, even on the way out" {
  var crossing = neighbors()
  if each(true, false) { expect crossing.slide(0, 2).is_empty() } else { crossing.leave(1) }
  expect loads(crossing) == "ri ld"
}

test "carts that stay together don't swap again until they've parted" {
  var crossing = Jam.of(neighbors().carts + [cart_at(:left, lane: 4)])
  _ = crossing.slide(0, 1)
  _ = crossing.slide(2, 1)
  expect crossing.slide(0, 1) fails :standing_still
  _ = crossing.slide(0, 2)
  expect loads(crossing) == "il dr r"
  expect crossing.slide(1, 2) == [0]
  expect loads(crossing) == "ld ri r"
}

//   . . A a .
//   . B . D d
//   . b C c .
test "one stop can make three meetings, which take turns by number" {
  var crossing = Jam.of([
    cart_at(:left, depth: 2, has: "r"),
    cart_at(:up, lane: 1, depth: 1, has: "i"),
    cart_at(:left, lane: 2, depth: 2, has: "l"),
    cart_at(:left, lane: 1, depth: 3, has: "d"),
  ])
  expect crossing.slide(3, 2) == [0, 1, 2]
  expect loads(crossing) == "d r i l"
}
