// Where carts stand and when they meet, as the claims describe it. This reads only a cart's fields,
// and calls none of the code that it judges, so a slip in cart.stet can't change the rules.
import ./cart { Cart, Square }

// A rectangle of squares, including its edges. Columns and rows go from 0 to 4.
pub spec data Patch { left: Int, right: Int, top: Int, bottom: Int }

// The part of a cart's lane from one depth to another.
pub spec fn stretch(of: Cart, near: Int, far: Int) -> Patch {
  match of.heading {
    :left => Patch { left: near, right: far, top: of.lane, bottom: of.lane }
    :right => Patch { left: 4 - far, right: 4 - near, top: of.lane, bottom: of.lane }
    :up => Patch { left: of.lane, right: of.lane, top: near, bottom: far }
    :down => Patch { left: of.lane, right: of.lane, top: 4 - far, bottom: 4 - near }
  }
}

pub spec fn body(of: Cart) -> Patch { stretch(of, of.depth, of.depth + of.length - 1) }

pub spec fn hatch(of: Cart) -> Patch { stretch(of, of.depth + of.hatch, of.depth + of.hatch) }

pub spec fn contains(patch: Patch, square: Square) -> Bool {
  patch.left <= square.column <= patch.right and patch.top <= square.row <= patch.bottom
}

// Whether any part of this cart is on the patch.
pub spec fn stands_in(each: Cart, patch: Patch) -> Bool {
  own = body(each)
  not each.has_left
    and own.left <= patch.right
    and patch.left <= own.right
    and own.top <= patch.bottom
    and patch.top <= own.bottom
}

pub spec fn are_apart(a: Cart, b: Cart) -> Bool { a.has_left or not stands_in(b, body(a)) }

// Whether both carts are in the crossing, and their hatches share an edge.
pub spec fn are_meeting(a: Cart, b: Cart) -> Bool {
  (one, other) = (hatch(a), hatch(b))
  is_side_by_side =
    one.top == other.top and (one.left == other.left + 1 or other.left == one.left + 1)
  is_stacked = one.left == other.left and (one.top == other.top + 1 or other.top == one.top + 1)
  not a.has_left and not b.has_left and (is_side_by_side or is_stacked)
}

// Whether no other cart stands on any square that the mover rolls over on its way to this depth.
pub spec fn is_way_clear(carts: [Cart], mover: Int, to: Int) -> Bool {
  require 0 <= mover < carts.size

  rolling = carts[mover]
  way = stretch(rolling, min(rolling.depth, to), max(rolling.depth, to) + rolling.length - 1)
  every other in 0..carts.size { other == mover or not stands_in(carts[other], way) }
}

// These check the definitions above, since a cart that took up no room would never overlap.
pub proof fn a_cart_is_a_line_of_squares_in_the_crossing(each: Cart) {
  spec own = body(each)
  spec (columns, rows) = (own.right - own.left + 1, own.bottom - own.top + 1)
  claim 0 <= own.left and own.right <= 4 and 0 <= own.top and own.bottom <= 4
  claim (columns == each.length and rows == 1) or (columns == 1 and rows == each.length)
  claim each.has_left or stands_in(each, hatch(each))
}

pub proof fn carts_that_are_apart_share_no_square(a: Cart, b: Cart, square: Square) {
  require are_apart(a, b)
  claim not (a.covers(square) and b.covers(square))
}

pub proof fn a_meeting_takes_two(a: Cart, b: Cart) {
  claim are_meeting(a, b) == are_meeting(b, a) and not are_meeting(a, a)
}
