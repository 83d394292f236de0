// What the player can do, and what the program has to tell them. It knows nothing of the screen.
import ./cart { Cart, Coordinate, Direction, Flower }
import ./game { Game }
import ./generator { Puzzle }
import ./jam { Jam, Move, Refusal }

pub type Command = choose(Size) | choose_next | roll(Direction) | stop | put_back | undo | restart

// One swap, as the cart that moved sees it.
pub data Swap { partner: Size, given: Flower, received: Flower }

// What the last command did, or why it did nothing.
pub type Notice =
  | quiet
  | rolling(List<Swap>)  // what a stop here would cause
  | stopped(List<Swap>)
  | departed(Size)
  | refused(mover: Size, Refusal)
  | across_the_lane(Size)
  | no_such_cart(Size)
  | undone
  | nothing_to_undo

pub type App {
  pub readonly game: Game,
  pub readonly selected: Size? = none,
  pub readonly notice: Notice = :quiet,
  // How far the selected cart has rolled. The game only hears of it when the cart stops.
  rolled_to: Coordinate? = none,
}

pub fn App.new(take puzzle: Puzzle) -> App { App { game: Game.new(puzzle) } }

// The carts as the player sees them, including one that's still rolling.
pub fn App.shown_carts(self) -> List<Cart> {
  var carts = @game.crossing.carts
  if @pending_slide() is some(:slide(mover, to)) { carts[mover].depth = to }
  carts
}

pub fn App.perform(edit self, command: Command) {
  @notice = :quiet
  match command {
    :choose(index) => @choose(index)
    :choose_next => @choose_next()
    :roll(direction) => @roll(direction)
    :stop => @stop()
    :put_back => @rolled_to = none
    :undo => @undo()
    :restart => self = App.new(@game.puzzle)
  }
}

fn App.pending_slide(self) -> Move? { :slide(try @selected, try @rolled_to) }

fn App.choose(edit self, index: Size) {
  if index >= @game.crossing.carts.size {
    @notice = :no_such_cart(index)
  } else if @game.crossing.carts[index].has_left {
    @notice = :refused(index, :already_left)
  } else {
    @stop()
    @selected = index
  }
}

fn App.choose_next(edit self) {
  count = @game.crossing.carts.size
  first = if @selected is some(current) { current + 1 } else { 0 }
  for step in 0..count {
    index = (first + step) % count
    if not @game.crossing.carts[index].has_left { return @choose(index) }
  }
}

fn App.roll(edit self, direction: Direction) {
  mover = @selected else return
  Cart { heading, depth, .. } = @game.crossing.carts[mover]
  to = (@rolled_to else depth) + if direction == heading { -1 } else { 1 }
  if direction.is_horizontal != heading.is_horizontal {
    @notice = :across_the_lane(mover)
  } else if to < 0 {
    @play(:leave(mover))
  } else if @game.crossing.obstacle(mover, to) is some(refusal) {
    @notice = :refused(mover, refusal)
  } else if to == depth {
    @rolled_to = none
  } else {
    @rolled_to = to
    @notice = :rolling(foresee(@game.crossing, :slide(mover, to)))
  }
}

fn App.stop(edit self) {
  if @pending_slide() is some(move) { @play(move) }
}

fn App.play(edit self, move: Move) {
  before = @game.crossing
  partners = @game.play(move) catch refusal {
    @notice = :refused(move.mover(), refusal)
    return
  }

  @rolled_to = none
  match move {
    :slide(_, _) => @notice = :stopped(swaps_between(before, @game.crossing, partners))
    // No other cart is chosen, or an arrow key that's still held would roll that one too.
    :leave(mover) => (@notice, @selected) = (:departed(mover), none)
  }
}

// If a cart is rolling, this only puts it back.
fn App.undo(edit self) {
  if @rolled_to.take() is none {
    @notice = if @game.undo() { :undone } else { :nothing_to_undo }
  }
}

fn swaps_between(before: Jam, after: Jam, partners: [Size]) -> List<Swap> {
  partners.map(partner => {
    load = after.carts[partner].bunches
    Swap { partner, given: load[load.size - 1], received: before.carts[partner].bunches[0] }
  })
}

// The swaps that a legal move would cause.
fn foresee(crossing: Jam, move: Move) -> List<Swap> {
  var after = copy crossing
  partners = after.play(move) catch _ { panic("the move should have been legal") }
  swaps_between(crossing, after, partners)
}
