// What the program says to the player.
import ./app { App, Hint, Swap }
import ./bookkeeper { LastPlay }
import ./cart { Cart, Flower }
import ./game { Game }
import ./jam { Refusal }
import ./shelf { Condition }

pub const rules = """
  Get every cart out through its gate, carrying exactly its order.

  Choose a cart by its number, roll it along its lane with the arrows,
  and press Space to stop. That's one move, however far it rolled.

  The striped square with the number is the cart's hatch. When a cart
  stops with its hatch next to another hatch, the two swap once. Each
  gives its FRONT bunch, and puts the new one at the back. Rolling
  past doesn't count. To swap again, they have to part and meet again.
  A cart that meets several at once starts with the lowest number.

  A cart with its order, in any arrangement, can roll out of the gate
  that it points at. But it may have to stay a while, to carry flowers
  between carts that can never meet.
  """

pub fn status(state: App) -> Text {
  // Unless there's work under way, the screen gives the search's answer. App claims that this is
  // for the current flowers and positions.
  spec carts = state.game.crossing.carts
  claim if state.job is none and not state.game.crossing.is_cleared() {
    match state.notice {
      :hint(hint) => result == advice(hint, carts[hint.move.mover()])
      :dead_end => result.starts_with("There's no way")
      :search_ran_out(_) => result.starts_with("The search ran out")
      else => true
    }
  }

  // No other message passes for one of those answers.
  claim if result.starts_with("Hint:") { state.notice is :hint(_) }
  claim if result.starts_with("There's no way") { state.notice is :dead_end }
  claim if result.starts_with("The search") { state.notice is :search_ran_out(_) }

  if state.job is some(:find_hint(_, _)) { return "Looking for a way out… Esc calls it off." }
  if state.job?.jam_name() is some((wanted, _)) {
    return "Wedging carts into a {wanted} jam… Esc calls it off."
  }

  if state.game.crossing.is_cleared() { return victory(state.game, state.keeper.last_play) }

  swaps = state.coming_swaps() else return news(state)
  offer = if swaps.is_empty() {
    "Press Space to stop here, with nobody to meet."
  } else {
    "Press Space to stop here and swap {trades(swaps)}."
  }

  if state.notice is :quiet { offer } else { "{news(state)}\n{offer}" }
}

pub fn warning(condition: Condition) -> Text? {
  damage = "The book was damaged and has been set aside."
  match (condition.was_set_aside, condition.saving) {
    (false, :keeping_up) => none
    (false, :behind) => "Saving is behind, so the last few moves aren't in the book yet."
    (false, :failing) => "The book isn't being saved. You can play on, and it will keep trying."
    (true, :keeping_up) => "{damage} A new one begins."
    (true, :behind) => "{damage} Saving the new one is behind."
    (true, :failing) => "{damage} The new one isn't being saved."
  }
}

fn news(state: App) -> Text {
  carts = state.game.crossing.carts
  match state.notice {
    :quiet => prompt(carts, state.selected)
    :picked_up => "Picked up where you left off."
    :stopped([]) => "Stopped, with nobody to meet."
    :stopped(swaps) => "Swapped {trades(swaps)}."
    :departed(mover) => "Cart {mover + 1} rolls away with {bouquet(carts[mover].bunches)}."
    :refused(mover, refusal) => explain(refusal, mover + 1, carts[mover])
    :across_the_lane(mover) => "Cart {mover + 1} only rolls {axis(carts[mover])}."
    :no_such_cart(index) => "There's no cart {index + 1}."
    :undone => "Took back a move."
    :restarted => "Restarted. Press u to take that back."
    :restart_undone => "Took back the restart."
    :nothing_to_undo => "There's no move to take back."
    :hint(hint) => advice(hint, carts[hint.move.mover()])
    :dead_end => "There's no way to fill every order from here. Press u to take back a move."
    :search_ran_out(positions) => "The search ran out after {positions.with_commas()} positions, so there's no hint. There may still be a way: make a move or take one back, and ask again."
  }
}

fn victory(won: Game, last_play: LastPlay?) -> Text {
  (moves, shortest) = (won.moves_made(), won.puzzle.shortest)
  verdict = if moves == shortest {
    "There's no shorter way."
  } else {
    "It can be done in {shortest}."
  }

  credit = if last_play?.counted_as_helped == true { "You had help." } else { "You did it alone." }
  praise = if last_play?.is_new_best == true { "{credit} A new best!" } else { "{credit}" }
  "Every order delivered in {moves} moves! {verdict}\n{praise} Press n for another jam, or + for a harder one."
}

fn prompt(carts: [Cart], selected: Size?) -> Text {
  index = selected
    else return "Choose a cart by its number. Stop it with its hatch beside another hatch, and the two swap their FRONT bunches."
  if carts[index].has_order() {
    "Cart {index + 1} has its order. Roll it {carts[index].heading} through its gate, unless the others still need it."
  } else {
    "Cart {index + 1} rolls {axis(carts[index])}. Its order is {bouquet(carts[index].order)}."
  }
}

fn advice(hint: Hint, mover: Cart) -> Text {
  action = match hint.move {
    :leave(_) => "{mover.heading} through its gate"
    :slide(_, to) => {
      direction = if to < mover.depth { mover.heading } else { mover.heading.opposite() }
      "{direction} {(to - mover.depth).abs().with_noun("square", "squares")} and stop"
    }
  }

  purpose = if hint.swaps.is_empty() { "" } else { ", to swap {trades(hint.swaps)}" }
  rest = "{hint.moves_to_go} to go; h plays it."
  "Hint: roll cart {hint.move.mover() + 1} {action}{purpose}. {rest}"
}

fn explain(refusal: Refusal, number: Int, mover: Cart) -> Text {
  match refusal {
    :already_left => "Cart {number} has already left."
    :standing_still => "Cart {number} is already there."
    :off_the_lane => "Cart {number} is at the curb. Its gate is the other way."
    :blocked_by(other) => "Cart {other + 1} is in the way."
    :wrong_bouquet => "Cart {number} can't leave until it has exactly {bouquet(mover.order)}."
  }
}

fn axis(mover: Cart) -> Str {
  if mover.heading.is_horizontal { "left and right" } else { "up and down" }
}

fn trades(swaps: [Swap]) -> Text {
  swaps.map(each => "{each.given} for {each.received} with cart {each.partner + 1}").join(", then ")
}

fn bouquet(bunches: [Flower]) -> Text {
  var parts = List<Text>()
  for flower in Flower.all {
    count = bunches.count(bunch => bunch == flower)
    if count > 0 { parts.push(count.with_noun(flower.name, plural(flower))) }
  }

  last = parts.pop() else return "no flowers"
  if parts.is_empty() { last } else { "{parts.join(", ")} and {last}" }
}

expect bouquet([:daisy, :rose, :daisy]) == "1 rose and 2 daisies"
expect bouquet([:lily, :iris, :rose]) == "1 rose, 1 iris and 1 lily"

table plural(flower: Flower) -> Str {
  :rose  => "roses"
  :iris  => "irises"
  :lily  => "lilies"
  :daisy => "daisies"
}
