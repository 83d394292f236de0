// Makes new jams, by trying random ones until the solver gives one the rating that was asked for.
import random { Rng }
import ./cart { Cart, Direction, Flower, side }
import ./jam { Jam }
import ./rating { Rating }
import ./solver

// A jam that takes a longer search than this is thrown away, which keeps the wait short.
const max_positions = 200_000

const placement_tries = 150
const shuffling_tries = 600

// A length that's repeated is likelier.
const lengths = [2, 2, 2, 3, 3, 3, 3, 4]

pub data Puzzle { number: u32, start: Jam, shortest: Size }

pub fn Puzzle.rating(self) -> Rating { rating.for_solution(@shortest) }

table cart_count(wanted: Rating) -> Size {
  :gentle   => 5
  :busy     => 6
  :tangled  => 7
  :gridlock => 8
}

// The same rating and number always give the same puzzle.
pub fn generate(wanted: Rating, number: u32) -> Puzzle {
  claim result.rating() == wanted

  var rng = random.stream(number, Int(wanted))
  loop {
    layout = random_layout(edit rng, cart_count(wanted)) else continue
    if not has_several_lengths(layout) or not is_wedged(layout) { continue }

    start = with_orders(edit rng, with_flowers(edit rng, layout))
    if not most_carts_must_trade(start) { continue }

    if solver.solve(start, max_positions) is :plan(moves)
        and rating.for_solution(moves.size) == wanted {
      return Puzzle { number, start, shortest: moves.size }
    }
  }
}

// It carries roses and wants roses, so that a layout can be solved as a plain sliding puzzle.
fn random_cart(edit rng: Rng) -> Cart {
  length = lengths[rng.below(lengths.size)]
  roses = List.filled(length - 1, Flower.rose)
  Cart {
    heading: Direction.all[rng.below(Direction.all.size)],
    lane: rng.below(side),
    depth: rng.between(0, side - length),
    length,
    hatch: rng.below(length),
    bunches: roses,
    order: roses,
  }
}

// No hatches touch, since a player couldn't tell whether those carts had swapped yet. The hatches
// are numbered in reading order. Returns none if the carts didn't all fit.
fn random_layout(edit rng: Rng, count: Size) -> Jam? {
  var layout = Jam.new()
  for _ in 0..placement_tries {
    newcomer = random_cart(edit rng)
    if layout.carts.any(other => other.touches_hatch_of(newcomer)) { continue }
    if layout.add(newcomer) and layout.carts.size == count {
      return Jam.of(
        layout.carts.sorted_by(each => (each.hatch_square().row, each.hatch_square().column))
      )
    }
  }

  none
}

fn has_several_lengths(layout: Jam) -> Bool {
  layout.carts.any(each => each.length != layout.carts[0].length)
}

// Whether the carts can get out, but only after one has made way for another.
fn is_wedged(layout: Jam) -> Bool {
  solver.solve(layout, max_positions) is :plan(moves) and moves.size > layout.carts.size
}

fn most_carts_must_trade(start: Jam) -> Bool {
  2 * start.carts.count(each => each.has_order()) < start.carts.size
}

// Deals out about as many of each flower.
fn with_flowers(edit rng: Rng, layout: Jam) -> Jam {
  total = layout.carts.sum(each => each.bunches.size)
  var deck = List.filled_by(total, index => Flower.all[index % Flower.all.size])
  rng.shuffle(edit deck)

  var carts = copy layout.carts
  for edit each in carts { each.bunches = deck.split_off(deck.size - each.bunches.size) }
  Jam.of(carts)
}

// Each cart's order is what it holds after some random slides, so the orders can all be filled.
fn with_orders(edit rng: Rng, dealt: Jam) -> Jam {
  var shuffled = copy dealt
  for _ in 0..shuffling_tries {
    // Most random slides are refused, which changes nothing.
    _ = shuffled.slide(rng.below(dealt.carts.size), rng.below(side - 1)) catch _ {}
  }

  var carts = copy dealt.carts
  for index, edit each in carts { each.order = shuffled.carts[index].bunches }
  Jam.of(carts)
}
