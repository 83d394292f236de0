// The rules of the puzzle. A Jam only changes by the moves in this module.
import ./cart { Cart, Coordinate, Flower, is_same_bouquet, side }
import ./geometry { are_apart, are_meeting, is_way_clear, stands_in, stretch }
import ./trading

pub type Jam { pub readonly carts: List<Cart> = [] }
  // Carts never overlap.
  claim every i in 0..@carts.size {
    every j in 0..@carts.size { i == j or are_apart(@carts[i], @carts[j]) }
  }
  // A cart that has left stays in the list, with exactly its order on board.
  claim every each in @carts {
    if each.has_left { is_same_bouquet(each.bunches, each.order) }
  }

// Either kind counts as one move, however far the cart goes.
pub type Move = slide(mover: Size, to: Int) | leave(mover: Size)

// Why a move can't be made.
pub type Refusal = already_left | standing_still | off_the_lane | blocked_by(Size) | wrong_bouquet

// Whether the rules allow this move.
pub spec fn is_legal(carts: [Cart], move: Move) -> Bool {
  match move {
    :slide(mover, to) => mover < carts.size
      and not carts[mover].has_left
      and to != carts[mover].depth
      and 0 <= to <= side - carts[mover].length
      and is_way_clear(carts, mover, to)
    :leave(mover) => mover < carts.size
      and not carts[mover].has_left
      and is_same_bouquet(carts[mover].bunches, carts[mover].order)
      and is_way_clear(carts, mover, 0)
  }
}

// Whether this move has been made, with swaps between the mover and `partners`, and nothing else.
pub spec fn was_made(move: Move, before: [Cart], after: [Cart], partners: [Size]) -> Bool {
  if after.size != before.size { return false }

  match move {
    :slide(mover, to) => mover < before.size
      // Only the mover changes its place, and nobody's order changes.
      and after[mover].depth == to
      and (every index, was in before {
        after[index].length == was.length
          and after[index]
            == Cart { ..was, depth: after[index].depth, bunches: after[index].bunches }
          and (index == mover or after[index].depth == was.depth)
      })
      // It swaps exactly once with each cart that it newly meets, lowest number first.
      and (every partner in partners { partner < before.size })
      and (every index, was in before {
        partners.has(index)
          == (are_meeting(after[mover], after[index]) and not are_meeting(before[mover], was))
      })
      and trading.is_rising(partners)
      and trading.swapped_once_each(before, after, mover, partners)
    :leave(mover) => partners.size == 0 and every index, was in before {
      after[index] == Cart { ..was, has_left: was.has_left or index == mover }
    }
  }
}

// Whether the rules allow this move, and it turns one crossing into the other.
pub spec fn leads_to(before: Jam, move: Move, after: Jam) -> Bool {
  is_legal(before.carts, move)
    and any partners: List<Size> { was_made(move, before.carts, after.carts, partners) }
}

// Whether the rules allow each of these moves in turn, and every cart has left at the end.
pub spec fn is_solution(crossing: Jam, moves: [Move]) -> Bool {
  if moves.size == 0 {
    return every each in crossing.carts { each.has_left }
  }

  any next: Jam {
    leads_to(crossing, moves[0], next) and is_solution(next, moves[1..])
  }
}

// Whether both crossings have the same flowers in all, and the same order for each cart.
pub spec fn is_same_jam(a: Jam, b: Jam) -> Bool {
  a.carts.size == b.carts.size
    and (every index, each in a.carts { each.order == b.carts[index].order })
    and every flower: Flower {
      trading.stock(a.carts, flower) == trading.stock(b.carts, flower)
    }
}

// No meeting goes without its swap, whichever two carts it's between and whatever the move.
pub proof fn no_meeting_is_missed(
  move: Move,
  before: Jam,
  after: Jam,
  partners: [Size],
  a: Size,
  b: Size,
) {
  require was_made(move, before.carts, after.carts, partners)
  require a < before.carts.size, b < before.carts.size
  require are_meeting(after.carts[a], after.carts[b]),
    not are_meeting(before.carts[a], before.carts[b])
  claim (a == move.mover() and partners.count_of(b) == 1)
    or (b == move.mover() and partners.count_of(a) == 1)
}

pub proof fn a_move_has_one_result(before: Jam, move: Move, a: Jam, b: Jam) {
  require leads_to(before, move, a), leads_to(before, move, b)
  claim a == b

  prove every met_a: List<Size> {
    every met_b: List<Size> {
      if was_made(move, before.carts, a.carts, met_a)
          and was_made(move, before.carts, b.carts, met_b) {
        a == b
      }
    }
  } by {
    if was_made(move, before.carts, a.carts, met_a)
        and was_made(move, before.carts, b.carts, met_b) {
      same_swaps(before, move, a, met_a, b, met_b)
    }
  }
}

proof fn same_swaps(before: Jam, move: Move, a: Jam, met_a: [Size], b: Jam, met_b: [Size]) {
  require was_made(move, before.carts, a.carts, met_a), was_made(move, before.carts, b.carts, met_b)
  claim a == b

  trading.rising_lists_agree(met_a, met_b)
}

pub fn Move.mover(self) -> Size {
  match self {
    :slide(mover, _) | :leave(mover) => mover
  }
}

pub fn Jam.new() -> Jam { Jam {} }

pub fn Jam.is_cleared(self) -> Bool {
  claim result == every each in @carts { each.has_left }

  @carts.all(each => each.has_left)
}

// Puts another cart in the crossing, or returns false if its squares aren't free.
pub fn Jam.add(edit self, take newcomer: Cart) -> Bool {
  require not newcomer.has_left
  claim @carts == if result { old @carts + [old newcomer] } else { old @carts }

  for depth in newcomer.depth..newcomer.depth + newcomer.length {
    if @carts.any(other => other.covers(newcomer.lane_square(depth))) { return false }
  }

  @carts.push(newcomer)
  true
}

// For carts that are known to be apart.
pub fn Jam.of(carts: [Cart]) -> Jam {
  claim result.carts == carts

  var built = Jam.new()
  for each in carts {
    if not built.add(each) { panic("the carts overlap") }
  }

  built
}

// Finds a cart that's in the way if the mover rolls to this depth.
fn Jam.blocker(self, mover: Size, to: Coordinate) -> Size? {
  require mover < @carts.size, to <= @carts[mover].max_depth()
  claim (result is none) == is_way_clear(@carts, mover, to)

  rolling = @carts[mover]
  nearest = min(rolling.depth, to)
  for depth in nearest..max(rolling.depth, to) + rolling.length {
    invariant every index, other in @carts {
      index == mover
        or depth == nearest
        or not stands_in(other, stretch(rolling, nearest, depth - 1))
    }

    for index, other in @carts {
      if index != mover and other.covers(rolling.lane_square(depth)) { return index }
    }
  }

  none
}

// Says why the mover can't roll to this depth, or returns none if it can.
pub fn Jam.obstacle(self, mover: Size, to: Int) -> Refusal? {
  require mover < @carts.size

  if @carts[mover].has_left { return :already_left }
  if not 0 <= to <= @carts[mover].max_depth() { return :off_the_lane }
  :blocked_by(try @blocker(mover, to))
}

// Rolls a cart along its lane, and stops it at this depth. Returns the carts that it meets there,
// in the order that it swaps with them.
pub fn Jam.slide(edit self, mover: Size, to: Int) -> List<Size> {
  require mover < @carts.size
  claim succeeds == is_legal(old @carts, :slide(mover, to))
  claim if fails {
    self == old self
  } else {
    was_made(:slide(mover, to), old @carts, @carts, result)
  }

  claim @carts.size == old @carts.size

  // Flowers are never lost.
  claim every flower: Flower {
    trading.stock(@carts, flower) == trading.stock(old @carts, flower)
  }

  if @obstacle(mover, to) is some(refusal) { fail refusal }
  if to == @carts[mover].depth { fail Refusal.standing_still }
  @carts[mover].depth = to

  // Every touch is a new meeting. To be beside the same hatch at two depths, the mover would have
  // had to pass through it.
  partners = trading.partners_of(@carts, mover)
  trading.swap_with_each(edit @carts, mover, partners)
  partners
}

// Drives a cart out through its gate, without stopping on the way.
pub fn Jam.leave(edit self, mover: Size) {
  require mover < @carts.size
  claim succeeds == is_legal(old @carts, :leave(mover))
  claim if fails { self == old self } else { was_made(:leave(mover), old @carts, @carts, []) }
  claim @carts.size == old @carts.size

  if @obstacle(mover, 0) is some(refusal) { fail refusal }
  if not @carts[mover].has_order() { fail Refusal.wrong_bouquet }
  @carts[mover].has_left = true
}

// Makes either kind of move, and returns the carts that the mover met.
pub fn Jam.play(edit self, move: Move) -> List<Size> {
  require move.mover() < @carts.size
  claim succeeds == is_legal(old @carts, move)
  claim if fails { self == old self } else { was_made(move, old @carts, @carts, result) }
  claim @carts.size == old @carts.size

  // Flowers are never lost.
  claim every flower: Flower {
    trading.stock(@carts, flower) == trading.stock(old @carts, flower)
  }

  match move {
    :slide(mover, to) => @slide(mover, to)
    :leave(mover) => {
      @leave(mover)
      []
    }
  }
}

// The crossing after these moves, or none if the rules forbid one of them.
pub fn Jam.after(self, moves: [Move]) -> Jam? {
  var crossing = copy self
  for move in moves {
    if move.mover() >= crossing.carts.size { return none }
    _ = crossing.play(move) catch _ { return none }
  }

  crossing
}
