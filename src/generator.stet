// Makes new jams, by trying random ones until the solver gives one the rating that was asked for.
import random { Rng }
import ./cart { Cart, Direction, Flower, is_same_bouquet, side }
import ./geometry { are_meeting }
import ./jam { Jam, Move, is_solution }
import ./rating { Rating }
import ./solver

// A jam that takes a longer search than this is thrown away, which keeps the wait short.
const max_positions = 200_000

const placement_tries = 150
const shuffling_tries = 600

// A length that's repeated is likelier.
const lengths = [2, 2, 2, 3, 3, 3, 3, 4]

pub data Puzzle { number: u32, start: Jam, shortest: Size }

pub fn Puzzle.rating(self) -> Rating { rating.for_solution(@shortest) }

// After the last number comes 0.
pub fn next_number(number: u32) -> u32 { number +% 1 }

table cart_count(wanted: Rating) -> Size {
  :gentle   => 5
  :busy     => 6
  :tangled  => 7
  :gridlock => 8
}

// Whether every cart is in the crossing, and no hatches touch.
spec fn is_fresh(carts: [Cart]) -> Bool {
  (every each in carts { not each.has_left }) and every a in carts {
    every b in carts { not are_meeting(a, b) }
  }
}

// Whether the carts differ only in their flowers and orders.
spec fn is_same_layout(a: Jam, b: Jam) -> Bool {
  a.carts.size == b.carts.size and every index, each in a.carts {
    b.carts[index].length == each.length
      and b.carts[index]
        == Cart { ..each, bunches: b.carts[index].bunches, order: b.carts[index].order }
  }
}

// The same rating and number always give the same puzzle.
pub fn generate(wanted: Rating, number: u32) -> Puzzle {
  spec carts = result.start.carts
  claim result.rating() == wanted and result.number == number

  // It can be cleared in as many moves as it says.
  claim any moves: List<Move> {
    moves.size == result.shortest and is_solution(result.start, moves)
  }

  claim match wanted {
    :gentle => carts.size == 5 and result.shortest <= 9
    :busy => carts.size == 6 and 10 <= result.shortest <= 13
    :tangled => carts.size == 7 and 14 <= result.shortest <= 17
    :gridlock => carts.size == 8 and 18 <= result.shortest
  }

  claim any each in carts { each.length != carts[0].length }
  claim is_fresh(carts)
  claim 2 * carts.count(each => not is_same_bouquet(each.bunches, each.order)) > carts.size

  var rng = random.stream(number, Int(wanted))
  loop {
    layout = random_layout(edit rng, cart_count(wanted)) else continue
    if not has_several_lengths(layout) or not is_wedged(layout) { continue }

    start = with_orders(edit rng, with_flowers(edit rng, layout))
    if not most_carts_must_trade(start) { continue }

    if solver.solve(start, max_positions) is :plan(moves)
        and rating.for_solution(moves.size) == wanted {
      return Puzzle { number, start, shortest: moves.size }
    }
  }
}

// It carries roses and wants roses, so that a layout can be solved as a plain sliding puzzle.
fn random_cart(edit rng: Rng) -> Cart {
  length = lengths[rng.below(lengths.size)]
  roses = List.filled(length - 1, Flower.rose)
  Cart {
    heading: Direction.all[rng.below(Direction.all.size)],
    lane: rng.below(side),
    depth: rng.between(0, side - length),
    length,
    hatch: rng.below(length),
    bunches: roses,
    order: roses,
  }
}

// No hatches touch, since a player couldn't tell whether those carts had swapped yet. The hatches
// are numbered in reading order. Returns none if the carts didn't all fit.
fn random_layout(edit rng: Rng, count: Size) -> Jam? {
  claim if result is some(made) { made.carts.size == count and is_fresh(made.carts) }

  var layout = Jam.new()
  for _ in 0..placement_tries {
    invariant is_fresh(layout.carts)

    newcomer = random_cart(edit rng)
    if layout.carts.any(other => other.touches_hatch_of(newcomer)) { continue }
    if layout.add(newcomer) and layout.carts.size == count {
      return Jam.of(
        layout.carts.sorted_by(each => (each.hatch_square().row, each.hatch_square().column))
      )
    }
  }

  none
}

fn has_several_lengths(layout: Jam) -> Bool {
  layout.carts.any(each => each.length != layout.carts[0].length)
}

// Whether the carts can get out, but only after one has made way for another.
fn is_wedged(layout: Jam) -> Bool {
  solver.solve(layout, max_positions) is :plan(moves) and moves.size > layout.carts.size
}

fn most_carts_must_trade(start: Jam) -> Bool {
  2 * start.carts.count(each => not each.has_order()) > start.carts.size
}

// Deals out about as many of each flower.
fn with_flowers(edit rng: Rng, layout: Jam) -> Jam {
  claim is_same_layout(layout, result)

  total = layout.carts.sum(each => each.bunches.size)
  var deck = List.filled_by(total, index => Flower.all[index % Flower.all.size])
  rng.shuffle(edit deck)

  var carts = copy layout.carts
  for edit each in carts { each.bunches = deck.split_off(deck.size - each.bunches.size) }
  Jam.of(carts)
}

// Each cart's order is what it holds after some random slides, so the orders can all be filled.
fn with_orders(edit rng: Rng, dealt: Jam) -> Jam {
  claim is_same_layout(dealt, result)

  var shuffled = copy dealt
  for _ in 0..shuffling_tries {
    // Most random slides are refused, which changes nothing.
    _ = shuffled.slide(rng.below(dealt.carts.size), rng.below(side - 1)) catch _ {}
  }

  var carts = copy dealt.carts
  for index, edit each in carts { each.order = shuffled.carts[index].bunches }
  Jam.of(carts)
}
