// A slow, obvious search by the proved rules, for tests to compare the real one with. It shares
// nothing with packed.stet or solver.stet, and has to stay that way.
import /src/cart { side }
import /src/jam { Jam, Move }

// Every move that the real rules accept, with the jam that it leads to.
pub fn legal_moves(crossing: Jam) -> List<(Move, Jam)> {
  var found = List<(Move, Jam)>(), next = crossing
  for mover in 0..crossing.carts.size {
    for to in -1..side {
      move: Move = if to < 0 { :leave(mover) } else { :slide(mover, to) }
      _ = next.play(move) catch _ { continue }  // A refused move changes nothing.
      found.push((move, replace(edit next, crossing)))
    }
  }

  found
}

// All that a move can change, which is quicker to remember than the whole jam.
fn position(crossing: Jam) -> List<u8> {
  var key = List<u8>()
  for each in crossing.carts {
    key.push(u8(if each.has_left { side } else { each.depth }))
    for bunch in each.bunches { key.push(u8(Int(bunch))) }
  }

  key
}

pub type Answer = shortest(moves: Int) | no_plan(positions: Size)

// Tries every move, in one round for each move of the plan. With `max_moves`, it drops a position
// that has more carts to drive out than moves to spare, or a large jam would take gigabytes.
pub fn search(start: Jam, max_moves: Int = Int.max_value()) -> Answer {
  var seen = Set.of([position(start)]), round: List<Jam> = [start], moves = 0
  while not round.is_empty() {
    if round.any(crossing => crossing.is_cleared()) { return :shortest(moves) }

    moves += 1
    var next_round = List<Jam>()
    for crossing in round {
      for (_, next) in legal_moves(crossing) {
        if moves + next.carts.count(each => not each.has_left) > max_moves { continue }
        if seen.add(position(next)) { next_round.push(next) }
      }
    }

    round = next_round
  }

  :no_plan(seen.size)
}
