// Carts, jams and books that the tests share.
import random
import ./book { Book }
import ./cart { Cart, Coordinate, Direction, Flower, side }
import ./entry { Attempt, Entry }
import ./game { Game }
import ./generator { Puzzle }
import ./jam { Jam, Move }

// Reads flowers by their initials, so "ri" is a rose and then an iris.
pub fn flowers(initials: Str) -> List<Flower> {
  initials.bytes.map(initial => {
    Flower.all.first_where(flower => flower.name[0] == initial) else panic("no such flower")
  })
}

pub fn cart_at(
  heading: Direction,
  lane: Coordinate = 0,
  depth: Coordinate = 0,
  hatch: Coordinate = 0,
  has: Str = "r",
  wants: Str = "r",
) -> Cart {
  Cart {
    heading,
    lane,
    depth,
    length: has.size + 1,
    hatch,
    bunches: flowers(has),
    order: flowers(wants),
  }
}

// A jam with carts wherever they fit. Their flowers are dealt out again as their orders, so it may
// or may not have a solution.
pub fn random_jam(edit rng: random.Rng, max_carts: Int) -> Jam {
  var layout = Jam.new()
  for _ in 0..200 {
    if layout.carts.size == max_carts { break }
    length = rng.between(2, 4)
    _ = layout.add(Cart {
      heading: Direction.all[rng.below(4)],
      lane: rng.below(side),
      depth: rng.between(0, side - length),
      length,
      hatch: rng.below(length),
      bunches: List.filled_by(length - 1, _ => Flower.all[rng.below(4)]),
      order: [],
    })
  }

  var deck = layout.carts.flat_map(each => each.bunches)
  rng.shuffle(edit deck)
  Jam.of(layout.carts.map(each => Cart {
    ..each,
    order: deck.split_off(deck.size - each.bunches.size),
  }))
}

// The outer carts need each other's flowers, and can only reach the middle one. That has its order
// and a clear exit from the start.
//   A a . . .
//   . . B b .
//   C c . . .
pub fn courier_jam() -> Jam {
  Jam.of([
    cart_at(:left, has: "r", wants: "i"),
    cart_at(:left, lane: 1, depth: 2, has: "l", wants: "l"),
    cart_at(:left, lane: 2, has: "i", wants: "r"),
  ])
}

pub fn courier_puzzle(number: u32 = 1) -> Puzzle {
  Puzzle { number, start: courier_jam(), shortest: 6 }
}

// Clears the courier jam in 6 moves, and two more for each detour.
pub fn courier_solution(detours: Size = 0) -> List<Move> {
  var moves = List<Move>()
  for _ in 0..detours { moves += [:slide(2, 1), :slide(2, 0)] }
  moves + [:slide(0, 2), :slide(1, 0), :slide(0, 0), :leave(0), :leave(1), :leave(2)]
}

// An attempt at the courier jam that was begun and played at this second.
pub fn courier_entry(
  moves: [Move],
  second: u32,
  had_help: Bool = false,
  number: u32 = 1,
) -> Frozen<Entry> {
  played = Game.replay(courier_puzzle(number), moves) else panic("the rules forbid a move")
  at = Moment.from_seconds(second)
  Frozen.of(Entry.new(played, Attempt { begun_at: at, played_at: at, moves }, had_help))
}

pub fn book_of(entries: [Frozen<Entry>]) -> Book {
  var book = Book.new()
  for each in entries { book.add(each) }
  book
}

// A generated attempt at a courier jam. One that's unfinished stops a move short.
pub data Play { number: u8, detours: u8, is_finished: Bool, had_help: Bool }

pub fn Play.jam(self, jam_count: u8) -> u32 { u32(@number % jam_count) }

pub fn Play.move_count(self) -> Size {
  2 * Int(@detours % 4) + if @is_finished { 6 } else { 5 }
}

pub fn Play.entry(self, turn: Size, jam_count: u8) -> Frozen<Entry> {
  moves = courier_solution(Int(@detours % 4))
  courier_entry(moves[..@move_count()], u32(turn), @had_help, @jam(jam_count))
}
