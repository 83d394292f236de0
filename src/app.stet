// What the player can do, and what the program has to tell them. It knows nothing of the screen.
// Each command comes in at `perform`, which hands it to one of the parts.
part app/browsing, app/play, app/promises, app/waits

import ./book { Book, loses_nothing, name_of }
import ./bookkeeper { Bookkeeper }
import ./cart { Cart, Coordinate, Direction, Flower }
import ./entry { Entry, ThrownAway }
import ./game { Game, the_moves_decide_the_game }
import ./generator { Puzzle }
import ./geometry { are_apart }
import ./jam { Jam, Move, Refusal, is_legal, is_solution, leads_to, was_made }
import ./jobs { Finished, Job }
import ./rating
import ./solver { Outcome }

// A search this long takes a second or two, and about 100 MB.
const hint_positions = 2_000_000

pub type Command =
  | choose(Size)
  | choose_next
  | roll(Direction)
  | stop
  | put_back
  | undo
  | restart
  | hint
  | new_jam(Challenge)
  | toggle_rules
  | open_book

pub type Challenge = easier | same | harder

// One swap, as the cart that moved sees it.
pub data Swap { partner: Size, given: Flower, received: Flower }

// The first move of a shortest plan, which `moves_to_go` includes.
pub data Hint { move: Move, swaps: List<Swap>, moves_to_go: Size }

// What the last command did, or why it did nothing.
pub type Notice =
  | quiet
  | picked_up
  | stopped(List<Swap>)
  | departed(Size)
  | refused(mover: Size, Refusal)
  | across_the_lane(Size)
  | no_such_cart(Size)
  | undone
  | restarted
  | restart_undone
  | nothing_to_undo
  | hint(Hint)
  | dead_end
  | search_ran_out(positions: Size)

pub type App {
  pub readonly game: Game,
  pub readonly keeper: Bookkeeper,
  pub readonly selected: Size? = none,
  pub readonly notice: Notice = :quiet,
  // What the player is waiting for. A command only asks for it, and never does the work.
  pub readonly job: Job? = none,
  pub readonly shows_rules: Bool = false,
  pub readonly reading: Reading? = none,
  // How far the selected cart has rolled. The game only hears of it when the cart stops.
  rolled_to: Coordinate? = none,
  max_hint_positions: Size,
}
  // What a search said is only shown while it's still the answer, and nothing is under way.
  claim if is_from_search(@notice) {
    reports_search(@notice, @game.crossing, @max_hint_positions) and @rolled_to is none
  }
  claim if @job is not none { @notice is :quiet and @reading is none }
  // Help is never shown in an attempt that counts as alone.
  claim if @notice is :hint(_) | :dead_end { @keeper.is_marked_as_helped() }
  // A restart can only be taken back until the next move, and is only offered while it can be.
  claim if @keeper.thrown_away() is not none { @game.past.size == 0 }
  claim if @notice is :restarted { @keeper.thrown_away() is not none }
  // A search is only awaited while it's for the current flowers and positions.
  claim if @job is some(:find_hint(searched, max_positions)) {
    searched == @game.crossing and max_positions == @max_hint_positions and @rolled_to is none
  }
  // A cart only rolls to where it may stop.
  claim if @selected is some(mover) { mover < @game.crossing.carts.size }
  claim if @rolled_to is some(to) {
    @selected is some(mover) and is_legal(@game.crossing.carts, :slide(mover, to))
  }
  claim every method { @max_hint_positions == old @max_hint_positions }

pub fn App.new(
  puzzle: Puzzle,
  take book: Book = Book.new(),
  max_hint_positions: Size = hint_positions,
) -> App {
  claim result.game.puzzle == puzzle and has_just_opened(result)

  var state = App.at_start(puzzle, Bookkeeper.new(book), max_hint_positions)
  state.open(puzzle)
  state
}

pub fn App.catch_up(edit self, take book: Book, now: Moment) { @keeper.catch_up(book, now) }

pub fn App.hand_over_play(edit self) -> Book? { @keeper.hand_over() }

pub fn App.perform(edit self, command: Command) {
  claim has_responded(old self, command, self)
  claim has_kept_book(old self, command, self)

  // No move is played that wasn't offered, and calling off a wait costs nothing.
  claim if command is :hint and old @notice is not :hint(_) { @game == old @game }
  claim if command is :put_back and old @job is not none {
    @game == old @game and @selected == old @selected and @rolled_to == old @rolled_to
  }

  // Nobody waits for an answer that's already known, and no command is held up by a search.
  claim if is_from_search(old @notice) { @job is not some(:find_hint(_, _)) }
  claim solver.solve never called

  if @reading is not none { return }
  job = @job else return @obey(command)
  match command {
    :put_back => @job = none
    :new_jam(_) => @obey(command)
    :hint => {}
    // The others aren't kept for a new jam, since the player hasn't seen it yet.
    else => if job is :find_hint(_, _) {
      @job = none
      @obey(command)
    }
  }
}

fn App.obey(edit self, command: Command) {
  require @reading is none, @job is none or command is :new_jam(_)
  claim has_obeyed(old self, command, self)
  claim has_kept_book(old self, command, self)

  // A hint goes with any command that could move a cart, so it can't go stale.
  last_notice = replace(edit @notice, :quiet)
  match command {
    :choose(index) => @choose(index)
    :choose_next => @choose_next()
    :roll(direction) => @roll(direction)
    :stop => @stop()
    :put_back => @rolled_to = none
    :undo => @undo()
    :restart => @restart()
    :hint => match last_notice {
      :hint(shown) => @play(shown.move)
      :dead_end | :search_ran_out(_) => @notice = last_notice
      else => (@rolled_to, @job) = (none, :find_hint(@game.crossing, @max_hint_positions))
    }
    :new_jam(challenge) => @ask_for_jam(challenge)
    :toggle_rules => (@shows_rules, @notice) = (not @shows_rules, last_notice)
    :open_book =>
      (@reading, @notice) = (Reading { lines: @keeper.book.most_recent_first() }, last_notice)
  }
}

fn App.open(edit self, puzzle: Puzzle) {
  claim @game.puzzle == puzzle and has_just_opened(self)
  claim identical(@keeper.book, old @keeper.book)

  unfinished = @keeper.pick_up(puzzle)
  self = App.at_start(puzzle, @keeper, @max_hint_positions)
  if unfinished is some(game) { (@game, @notice) = (game, :picked_up) }
}

// No cart is chosen or rolling, and no message is showing.
fn App.at_start(take puzzle: Puzzle, take keeper: Bookkeeper, max_hint_positions: Size) -> App {
  App { game: Game.new(puzzle), keeper, max_hint_positions }
}
