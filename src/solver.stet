// Finds a shortest way to clear a jam.
import ./jam { Jam, Move, is_solution }
import ./packed { Rules, State }

pub type Outcome =
  | plan(List<Move>)  // no shorter plan clears the jam
  | dead_end          // every position that can be reached was tried
  | ran_out           // the search reached its limit, so there may or may not be a plan

// A breadth-first search. Every plan has one exit for each cart, so only the slides need counting,
// and a state that follows by an exit is queued right behind the state before it.
type Search {
  rules: Rules,
  queue: Deque<State> = Deque(),
  parents: Map<State, State> = Map(),  // The start is its own parent.
  cleared: State? = none,
}

fn Search.discover(edit self, state: State, parent: State) {
  if @parents.has(state) { return }

  @parents[state] = parent
  @queue.push_back(state)
  if @rules.is_cleared(state) { @cleared = state }

  var exits = List<State>()
  @rules.each_exit(state, next => exits.push(next))
  for next in exits { @discover(next, state) }
}

fn Search.moves_to(self, end: State) -> List<Move> {
  var moves = List<Move>(), state = end
  while @parents.get(state) is some(parent) and parent != state {
    @rules.each_move(parent, (move, next) => if next == state { moves.push(move) })
    state = parent
  }

  moves.reversed()
}

fn explore(crossing: Jam, max_positions: Size) -> Outcome {
  var search = Search { rules: Rules.new(crossing) }, successors = List<State>()
  start = search.rules.pack(crossing)
  search.discover(start, start)
  loop {
    if search.cleared is some(end) { return :plan(search.moves_to(end)) }
    state = search.queue.pop_front() else return :dead_end
    if search.parents.size > max_positions { return :ran_out }

    successors.clear()
    search.rules.each_move(state, (_, next) => successors.push(next))
    for next in successors { search.discover(next, state) }
  }
}

// Whether the real rules accept each of these moves, and every cart has left at the end.
pub fn clears(take crossing: Jam, moves: [Move]) -> Bool {
  claim if result { is_solution(old crossing, moves) }

  for turn, move in moves {
    invariant if is_solution(crossing, moves[turn..]) { is_solution(old crossing, moves) }

    if move.mover() >= crossing.carts.size { return false }
    _ = crossing.play(move) catch _ { return false }
  }

  crossing.is_cleared()
}

// Gives up once it has seen more than `max_positions` arrangements of carts and flowers.
pub fn solve(crossing: Jam, max_positions: Size) -> Outcome {
  claim if result is :plan(moves) { is_solution(crossing, moves) }

  outcome = explore(crossing, max_positions)
  if outcome is :plan(moves) and not clears(crossing, moves) {
    panic("the packed rules disagree with the real ones")
  }

  outcome
}
