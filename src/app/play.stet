// Choosing, rolling and stopping carts, and taking moves back.
part of app

// The carts as the player sees them, including one that's still rolling.
pub fn App.shown_carts(self) -> List<Cart> {
  claim result.size == @game.crossing.carts.size
  claim every index, each in @game.crossing.carts {
    result[index]
      == if @selected == index and @rolled_to is some(to) {
        Cart { ..each, depth: to }
      } else {
        each
      }
  }

  // Carts don't overlap on the screen either.
  claim every i in 0..result.size {
    every j in 0..result.size { i == j or are_apart(result[i], result[j]) }
  }

  var carts = @game.crossing.carts
  if @pending_slide() is some(:slide(mover, to)) { carts[mover].depth = to }
  carts
}

// The swaps that a stop would cause now, or none if no cart is rolling.
pub fn App.coming_swaps(self) -> List<Swap>? { foresee(@game.crossing, try @pending_slide()) }

fn App.pending_slide(self) -> Move? { :slide(try @selected, try @rolled_to) }

fn App.choose(edit self, index: Size) {
  require @job is none
  claim has_obeyed(old self, :choose(index), self)
  claim has_booked_play(old self, self)

  if index >= @game.crossing.carts.size {
    @notice = :no_such_cart(index)
  } else if @game.crossing.carts[index].has_left {
    @notice = :refused(index, :already_left)
  } else {
    @stop()
    @selected = index
  }
}

fn App.choose_next(edit self) {
  require @job is none
  claim has_stopped(old self, self)
  claim has_booked_play(old self, self)

  count = @game.crossing.carts.size
  first = if @selected is some(current) { current + 1 } else { 0 }
  for step in 0..count {
    index = (first + step) % count
    if not @game.crossing.carts[index].has_left { return @choose(index) }
  }
}

fn App.roll(edit self, direction: Direction) {
  require @notice is :quiet and @job is none
  claim has_rolled(old self, direction, self)
  claim has_booked_play(old self, self)

  mover = @selected else return
  Cart { heading, depth, .. } = @game.crossing.carts[mover]
  to = (@rolled_to else depth) + if direction == heading { -1 } else { 1 }
  if direction.is_horizontal != heading.is_horizontal {
    @notice = :across_the_lane(mover)
  } else if to < 0 {
    @play(:leave(mover))
  } else if @game.crossing.obstacle(mover, to) is some(refusal) {
    @notice = :refused(mover, refusal)
  } else {
    @rolled_to = if to == depth { none } else { to }
  }
}

fn App.stop(edit self) {
  require @job is none
  claim has_stopped(old self, self)
  claim has_booked_play(old self, self)

  if @pending_slide() is some(move) { @play(move) }
}

fn App.play(edit self, move: Move) {
  require @job is none
  claim has_booked_play(old self, self)
  claim if is_legal(old @game.crossing.carts, move) {
    has_played(old @game, move, @game)
  } else {
    @game == old @game
  }

  before = @game.crossing
  partners = @game.play(move) catch refusal {
    @notice = :refused(move.mover(), refusal)
    return
  }

  @keeper.record(@game)
  @rolled_to = none
  match move {
    :slide(_, _) => @notice = :stopped(swaps_between(before, @game.crossing, partners))
    // No other cart is chosen, or an arrow key that's still held would roll that one too.
    :leave(mover) => (@notice, @selected) = (:departed(mover), none)
  }
}

// If a cart is rolling, this only puts it back.
fn App.undo(edit self) {
  require @job is none
  claim has_obeyed(old self, :undo, self)
  claim has_booked_play(old self, self)

  if @rolled_to.take() is not none { return }
  if @game.undo() {
    @notice = :undone
    @keeper.record(@game)
  } else if @keeper.take_back_restart(@game.puzzle) is some(earlier) {
    (@game, @selected, @notice) = (earlier, none, :restart_undone)
  } else {
    @notice = :nothing_to_undo
  }
}

fn App.restart(edit self) {
  claim has_obeyed(old self, :restart, self)
  claim has_booked_restart(old self, self)

  @keeper.restart(@game)
  self = App.at_start(@game.puzzle, @keeper, @max_hint_positions)
  if @keeper.thrown_away() is not none { @notice = :restarted }
}

fn swaps_between(before: Jam, after: Jam, partners: [Size]) -> List<Swap> {
  partners.map(partner => {
    load = after.carts[partner].bunches
    Swap { partner, given: load[load.size - 1], received: before.carts[partner].bunches[0] }
  })
}

// The swaps that a legal move would cause.
fn foresee(crossing: Jam, move: Move) -> List<Swap> {
  proved require is_legal(crossing.carts, move)
  claim any after: Jam {
    was_made(move, crossing.carts, after.carts, result.map(each => each.partner))
      and every each in result {
        crossing.carts[each.partner].bunches.first() == each.received
          and after.carts[each.partner].bunches.last() == each.given
      }
  }

  var after = copy crossing
  partners = after.play(move) catch _ { panic("the move should have been legal") }
  swaps_between(crossing, after, partners)
}
