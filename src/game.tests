import ./samples { courier_puzzle }

fn new_game() -> Game { Game.new(courier_puzzle()) }

test "undo brings back a cart that left, and then the flowers that were swapped" {
  var attempt = new_game()
  for move in [Move.slide(2, 2), :slide(2, 0), :slide(0, 2), :leave(0)] { _ = attempt.play(move) }
  expect attempt.moves_made() == 4

  expect attempt.undo()
  expect not attempt.crossing.carts[0].has_left and attempt.crossing.carts[0].bunches == [:iris]
  for _ in 0..3 { expect attempt.undo() }
  expect not attempt.undo()
  expect attempt == new_game()
}

test "a refused move isn't counted" {
  var attempt = new_game()
  expect attempt.play(:leave(0)) fails :wrong_bouquet
  expect attempt.moves_made() == 0
}

test "a game's moves bring it back exactly, with every undo" (steps: List<(u8, u8)>) {
  var attempt = new_game()
  for (cart, action) in steps {
    mover = Int(cart) % 3
    match Int(action) % 6 {
      4 => _ = attempt.undo()
      5 => _ = attempt.play(:leave(mover)) catch _ {}
      to => _ = attempt.play(:slide(mover, to)) catch _ {}
    }
  }

  expect Game.replay(attempt.puzzle, attempt.moves) == attempt
}

test "moves that the rules forbid aren't replayed" {
  forbidden = each(Move.leave(0), :leave(3), :slide(0, 0), :slide(0, -1), :slide(0, 4), :leave(1))
  expect Game.replay(courier_puzzle(), [:leave(1), forbidden]) is none
}
