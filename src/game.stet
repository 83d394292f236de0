// One attempt at a puzzle, with the history that undo needs.
import ./generator { Puzzle }
import ./jam { Jam, Move, is_legal, is_same_jam, is_solution, leads_to, was_made }

pub type Game {
  pub readonly puzzle: Puzzle,
  pub readonly crossing: Jam,
  pub readonly past: List<Jam> = [],  // the crossing before each move, oldest first
  pub readonly moves: List<Move> = [],
}
  // However long the game goes on, no flower is lost and no order changes.
  claim is_same_jam(@crossing, @puzzle.start)
  claim every earlier in @past { is_same_jam(earlier, @puzzle.start) }
  // The history goes from the puzzle's start to the crossing, by these legal moves.
  claim @moves.size == @past.size
    and if @past.size == 0 {
      @crossing == @puzzle.start
    } else {
      @past[0] == @puzzle.start
        and leads_to(@past[@past.size - 1], @moves[@past.size - 1], @crossing)
    }
  claim every turn in 1..@past.size { leads_to(@past[turn - 1], @moves[turn - 1], @past[turn]) }
  claim every method { @puzzle == old @puzzle }

// The crossing after this many of the game's moves.
spec fn crossing_at(game: Game, turn: Size) -> Jam {
  if turn < game.past.size { game.past[turn] } else { game.crossing }
}

pub proof fn a_cleared_game_is_a_solution(game: Game) {
  claim if game.crossing.is_cleared() { is_solution(game.puzzle.start, game.moves) }

  if game.crossing.is_cleared() { the_rest_is_a_solution(game, 0) }
}

proof fn the_rest_is_a_solution(game: Game, turn: Size) {
  require game.crossing.is_cleared(), turn <= game.moves.size
  decreases game.moves.size - turn
  claim is_solution(crossing_at(game, turn), game.moves[turn..])

  if turn < game.moves.size { the_rest_is_a_solution(game, turn + 1) }
}

// So a game that's replayed from its moves comes back exactly, with every undo.
pub proof fn the_moves_decide_the_game(a: Game, b: Game) {
  require a.puzzle == b.puzzle, a.moves == b.moves
  claim a == b

  prove every turn in 0..=a.moves.size { crossing_at(a, turn) == crossing_at(b, turn) } by {
    same_crossing_at(a, b, turn)
  }

  same_crossing_at(a, b, a.moves.size)
}

proof fn same_crossing_at(a: Game, b: Game, turn: Size) {
  require a.puzzle == b.puzzle, a.moves == b.moves, turn <= a.moves.size
  decreases turn
  claim crossing_at(a, turn) == crossing_at(b, turn)

  if turn > 0 {
    same_crossing_at(a, b, turn - 1)
    jam.a_move_has_one_result(
      crossing_at(a, turn - 1),
      a.moves[turn - 1],
      crossing_at(a, turn),
      crossing_at(b, turn),
    )
  }
}

pub fn Game.new(take puzzle: Puzzle) -> Game {
  claim result.puzzle == old puzzle and result.past.size == 0

  Game { crossing: copy puzzle.start, puzzle }
}

// The game after these moves, or none if the rules forbid one of them.
pub fn Game.replay(puzzle: Puzzle, moves: [Move]) -> Game? {
  claim if result is some(replayed) { replayed.puzzle == puzzle and replayed.moves == moves }

  var replayed = Game.new(puzzle)
  for move in moves {
    if move.mover() >= puzzle.start.carts.size { return none }
    _ = replayed.play(move) catch _ { return none }
  }

  replayed
}

pub fn Game.moves_made(self) -> Size { @past.size }

// Returns the carts that the mover met. A move that's refused doesn't count.
pub fn Game.play(edit self, move: Move) -> List<Size> {
  require move.mover() < @crossing.carts.size
  claim succeeds == is_legal(old @crossing.carts, move)
  claim if succeeds { was_made(move, old @crossing.carts, @crossing.carts, result) }
  claim if fails { self == old self } else { @past == old @past + [old @crossing] }
  claim if succeeds { @moves == old @moves + [move] }

  before = @crossing
  partners = @crossing.play(move)
  @past.push(before)
  @moves.push(move)
  partners
}

// Returns false if there's no move to take back.
pub fn Game.undo(edit self) -> Bool {
  claim result == (old @past.size > 0)
  claim if result { @past + [@crossing] == old @past } else { self == old self }

  @crossing = @past.pop() else return false
  _ = @moves.pop()
  true
}
