import random
import /test/plain { legal_moves }
import ./samples { cart_at, random_jam }

// Makes random moves, and compares the two sets of rules at every step.
fn expect_same_rules(take crossing: Jam, edit rng: random.Rng) {
  rules = Rules.new(crossing)
  for _ in 0..40 {
    state = rules.pack(crossing)
    var found = List<(Move, State)>()
    rules.each_move(state, (move, next) => found.push((move, next)))

    legal = legal_moves(crossing)
    expect found == legal.map(((move, next)) => (move, rules.pack(next)))

    var exits = List<State>()
    rules.each_exit(state, next => exits.push(next))
    expect exits == found.filter(((move, _)) => move is :leave(_)).map(((_, next)) => next)
    expect rules.is_cleared(state) == crossing.is_cleared()
    chosen = rng.choice(legal) else return
    crossing = chosen.1
  }
}

test "the packed rules allow the real rules' moves, with the same results" (seed: u32) {
  var rng = random.new(seed)
  crossing = random_jam(edit rng, 2 + Int(seed) % 9)
  expect_same_rules(crossing, edit rng)
}

test "the most carts that a crossing can hold fit in a word" (seed: u8) {
  var carts = [0, 2].map(depth => cart_at(:up, lane: 4, depth: depth, has: "d"))
  for lane in 0..side {
    for depth in [0, 2] {
      carts.push(cart_at(:left, lane: lane, depth: depth, has: "l", wants: "l"))
    }
  }

  var rng = random.new(seed)
  expect_same_rules(Jam.of(carts), edit rng)
}
