// One attempt at a puzzle, with the history that undo needs.
import ./generator { Puzzle }
import ./jam { Jam, Move, is_legal, is_same_jam, leads_to, was_made }

pub type Game {
  pub readonly puzzle: Puzzle,
  pub readonly crossing: Jam,
  pub readonly past: List<Jam> = [],  // the crossing before each move, oldest first
  pub readonly moves: List<Move> = [],
}
  // However long the game goes on, no flower is lost and no order changes.
  claim is_same_jam(@crossing, @puzzle.start)
  claim every earlier in @past { is_same_jam(earlier, @puzzle.start) }
  // The history goes from the puzzle's start to the crossing, by these legal moves.
  claim @moves.size == @past.size
    and if @past.size == 0 {
      @crossing == @puzzle.start
    } else {
      @past[0] == @puzzle.start
        and leads_to(@past[@past.size - 1], @moves[@past.size - 1], @crossing)
    }
  claim every turn in 1..@past.size { leads_to(@past[turn - 1], @moves[turn - 1], @past[turn]) }
  claim every method { @puzzle == old @puzzle }

pub fn Game.new(take puzzle: Puzzle) -> Game {
  claim result.puzzle == old puzzle and result.past.size == 0

  Game { crossing: copy puzzle.start, puzzle }
}

// The game after these moves, or none if the rules forbid one of them.
pub fn Game.replay(puzzle: Puzzle, moves: [Move]) -> Game? {
  claim if result is some(replayed) { replayed.puzzle == puzzle and replayed.moves == moves }

  var replayed = Game.new(puzzle)
  for move in moves {
    if move.mover() >= puzzle.start.carts.size { return none }
    _ = replayed.play(move) catch _ { return none }
  }

  replayed
}

pub fn Game.moves_made(self) -> Size { @past.size }

// Returns the carts that the mover met. A move that's refused doesn't count.
pub fn Game.play(edit self, move: Move) -> List<Size> {
  require move.mover() < @crossing.carts.size
  claim succeeds == is_legal(old @crossing.carts, move)
  claim if succeeds { was_made(move, old @crossing.carts, @crossing.carts, result) }
  claim if fails { self == old self } else { @past == old @past + [old @crossing] }
  claim if succeeds { @moves == old @moves + [move] }

  before = @crossing
  partners = @crossing.play(move)
  @past.push(before)
  @moves.push(move)
  partners
}

// Returns false if there's no move to take back.
pub fn Game.undo(edit self) -> Bool {
  claim result == (old @past.size > 0)
  claim if result { @past + [@crossing] == old @past } else { self == old self }

  @crossing = @past.pop() else return false
  _ = @moves.pop()
  true
}
