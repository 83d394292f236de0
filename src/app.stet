// What the player can do, and what the program has to tell them. It knows nothing of the screen.
part app/promises

import ./book { Book, loses_nothing, name_of }
import ./bookkeeper { Bookkeeper }
import ./cart { Cart, Coordinate, Direction, Flower }
import ./entry { Entry, ThrownAway }
import ./game { Game, the_moves_decide_the_game }
import ./generator { Puzzle }
import ./geometry { are_apart }
import ./jam { Jam, Move, Refusal, is_legal, is_solution, leads_to, was_made }
import ./jobs { Finished, Job }
import ./rating
import ./solver { Outcome }

// A search this long takes a second or two, and about 100 MB.
const hint_positions = 2_000_000

pub type Command =
  | choose(Size)
  | choose_next
  | roll(Direction)
  | stop
  | put_back
  | undo
  | restart
  | hint
  | new_jam(Challenge)
  | toggle_rules
  | open_book

pub type Challenge = easier | same | harder

// One swap, as the cart that moved sees it.
pub data Swap { partner: Size, given: Flower, received: Flower }

// The first move of a shortest plan, which `moves_to_go` includes.
pub data Hint { move: Move, swaps: List<Swap>, moves_to_go: Size }

// The open book. Its lines are fixed when it opens, so that another window can't shift the choice.
pub data Reading { lines: List<Frozen<Entry>>, chosen: Size = 0 }

pub type BookCommand = choose_line(Size) | open_chosen | close

// What the last command did, or why it did nothing.
pub type Notice =
  | quiet
  | picked_up
  | stopped(List<Swap>)
  | departed(Size)
  | refused(mover: Size, Refusal)
  | across_the_lane(Size)
  | no_such_cart(Size)
  | undone
  | restarted
  | restart_undone
  | nothing_to_undo
  | hint(Hint)
  | dead_end
  | search_ran_out(positions: Size)

pub type App {
  pub readonly game: Game,
  pub readonly keeper: Bookkeeper,
  pub readonly selected: Size? = none,
  pub readonly notice: Notice = :quiet,
  // What the player is waiting for. A command only asks for it, and never does the work.
  pub readonly job: Job? = none,
  pub readonly shows_rules: Bool = false,
  pub readonly reading: Reading? = none,
  // How far the selected cart has rolled. The game only hears of it when the cart stops.
  rolled_to: Coordinate? = none,
  max_hint_positions: Size,
}
  // What a search said is only shown while it's still the answer, and nothing is under way.
  claim if is_from_search(@notice) {
    reports_search(@notice, @game.crossing, @max_hint_positions) and @rolled_to is none
  }
  claim if @job is not none { @notice is :quiet and @reading is none }
  // Help is never shown in an attempt that counts as alone.
  claim if @notice is :hint(_) | :dead_end { @keeper.is_marked_as_helped() }
  // A restart can only be taken back until the next move, and is only offered while it can be.
  claim if @keeper.thrown_away() is not none { @game.past.size == 0 }
  claim if @notice is :restarted { @keeper.thrown_away() is not none }
  // A search is only awaited while it's for the current flowers and positions.
  claim if @job is some(:find_hint(searched, max_positions)) {
    searched == @game.crossing and max_positions == @max_hint_positions and @rolled_to is none
  }
  // A cart only rolls to where it may stop.
  claim if @selected is some(mover) { mover < @game.crossing.carts.size }
  claim if @rolled_to is some(to) {
    @selected is some(mover) and is_legal(@game.crossing.carts, :slide(mover, to))
  }
  claim every method { @max_hint_positions == old @max_hint_positions }

pub fn App.new(
  puzzle: Puzzle,
  take book: Book = Book.new(),
  max_hint_positions: Size = hint_positions,
) -> App {
  claim result.game.puzzle == puzzle and has_just_opened(result)

  var state = App.at_start(puzzle, Bookkeeper.new(book), max_hint_positions)
  state.open(puzzle)
  state
}

pub fn App.catch_up(edit self, take book: Book, now: Moment) { @keeper.catch_up(book, now) }

pub fn App.hand_over_play(edit self) -> Book? { @keeper.hand_over() }

// The carts as the player sees them, including one that's still rolling.
pub fn App.shown_carts(self) -> List<Cart> {
  claim result.size == @game.crossing.carts.size
  claim every index, each in @game.crossing.carts {
    result[index]
      == if @selected == index and @rolled_to is some(to) {
        Cart { ..each, depth: to }
      } else {
        each
      }
  }

  // Carts don't overlap on the screen either.
  claim every i in 0..result.size {
    every j in 0..result.size { i == j or are_apart(result[i], result[j]) }
  }

  var carts = @game.crossing.carts
  if @pending_slide() is some(:slide(mover, to)) { carts[mover].depth = to }
  carts
}

// The swaps that a stop would cause now, or none if no cart is rolling.
pub fn App.coming_swaps(self) -> List<Swap>? { foresee(@game.crossing, try @pending_slide()) }

pub fn App.perform(edit self, command: Command) {
  claim has_responded(old self, command, self)
  claim has_kept_book(old self, self, may_restart: command is :restart)

  // No move is played that wasn't offered, and calling off a wait costs nothing.
  claim if command is :hint and old @notice is not :hint(_) { @game == old @game }
  claim if command is :put_back and old @job is not none {
    @game == old @game and @selected == old @selected and @rolled_to == old @rolled_to
  }

  // Nobody waits for an answer that's already known, and no command is held up by a search.
  claim if is_from_search(old @notice) { @job is not some(:find_hint(_, _)) }
  claim solver.solve never called

  if @reading is not none { return }
  job = @job else return @obey(command)
  match command {
    :put_back => @job = none
    :new_jam(_) => @obey(command)
    :hint => {}
    // The others aren't kept for a new jam, since the player hasn't seen it yet.
    else => if job is :find_hint(_, _) {
      @job = none
      @obey(command)
    }
  }
}

fn App.obey(edit self, command: Command) {
  require @reading is none, @job is none or command is :new_jam(_)
  claim has_obeyed(old self, command, self)
  claim has_kept_book(old self, self, may_restart: command is :restart)

  // A hint goes with any command that could move a cart, so it can't go stale.
  last_notice = replace(edit @notice, :quiet)
  match command {
    :choose(index) => @choose(index)
    :choose_next => @choose_next()
    :roll(direction) => @roll(direction)
    :stop => @stop()
    :put_back => @rolled_to = none
    :undo => @undo()
    :restart => @restart()
    :hint => match last_notice {
      :hint(shown) => @play(shown.move)
      :dead_end | :search_ran_out(_) => @notice = last_notice
      else => (@rolled_to, @job) = (none, :find_hint(@game.crossing, @max_hint_positions))
    }
    :new_jam(challenge) => @ask_for_jam(challenge)
    :toggle_rules => (@shows_rules, @notice) = (not @shows_rules, last_notice)
    :open_book =>
      (@reading, @notice) = (Reading { lines: @keeper.book.most_recent_first() }, last_notice)
  }
}

// Does nothing unless the book is open.
pub fn App.browse(edit self, command: BookCommand) {
  // Only opening a jam touches the game, and nothing here is play.
  claim if command is :open_chosen
      and old @reading is some(was)
      and was.lines.get(was.chosen) is some(chosen) {
    @game.puzzle == chosen.puzzle and has_just_opened(self) and @reading is none
  } else {
    identical(self, App { ..old self, reading: @reading })
  }

  claim if command is :close { @reading is none }
  claim identical(@keeper.book, old @keeper.book)

  edit reading = @reading else return
  match command {
    :choose_line(index) => reading.chosen = index
    :open_chosen => if reading.lines.get(reading.chosen) is some(line) { @open(copy line.puzzle) }
    :close => @reading = none
  }
}

// Does nothing unless this is the job that the player is waiting for.
pub fn App.finish_job(edit self, finished: Finished) {
  claim if old @job == finished.job { has_finished_job(old self, self) } else { self == old self }

  // Help is written in the book, and no other answer is.
  claim if old @job == finished.job and @notice is :hint(_) | :dead_end {
    @keeper.has_written(@game)
  } else {
    @keeper.book == old @keeper.book
  }

  claim if old @job is some(:find_hint(_, _)) and @notice is not :hint(_) | :dead_end {
    @keeper == old @keeper
  }

  if @job != finished.job { return }
  @job = none
  match finished.answer {
    :searched(outcome) => @report_search(outcome)
    :made(puzzle) => @open(puzzle)
  }
}

fn App.open(edit self, puzzle: Puzzle) {
  claim @game.puzzle == puzzle and has_just_opened(self)
  claim identical(@keeper.book, old @keeper.book)

  unfinished = @keeper.pick_up(puzzle)
  self = App.at_start(puzzle, @keeper, @max_hint_positions)
  if unfinished is some(game) { (@game, @notice) = (game, :picked_up) }
}

fn App.restart(edit self) {
  claim has_obeyed(old self, :restart, self)
  claim has_kept_book(old self, self, may_restart: true)

  @keeper.restart(@game)
  self = App.at_start(@game.puzzle, @keeper, @max_hint_positions)
  if @keeper.thrown_away() is not none { @notice = :restarted }
}

// No cart is chosen or rolling, and no message is showing.
fn App.at_start(take puzzle: Puzzle, take keeper: Bookkeeper, max_hint_positions: Size) -> App {
  App { game: Game.new(puzzle), keeper, max_hint_positions }
}

fn App.ask_for_jam(edit self, challenge: Challenge) {
  require @notice is :quiet and @reading is none

  (latest, number) = @job?.jam_name() else name_of(@game.puzzle)
  wanted = match challenge {
    :easier => rating.easier(latest)
    :same => latest
    :harder => rating.harder(latest)
  }

  @job = jobs.for_jam((wanted, generator.next_number(number)), @keeper.book)
}

fn App.report_search(edit self, outcome: Outcome) {
  require @job is none and @rolled_to is none

  // Asking costs no move, and the search started from the crossing as it is now.
  proved require solver.solve(@game.crossing, @max_hint_positions) returns _
  proved require outcome == solver.solve(@game.crossing, @max_hint_positions)
  claim @game == old @game

  // There's always an answer, unless every cart has left.
  claim is_from_search(@notice) or @game.crossing.is_cleared()

  match outcome {
    :plan(moves) => if moves.first() is some(move) {
      @selected = move.mover()
      @notice = :hint(Hint { move, swaps: foresee(@game.crossing, move), moves_to_go: moves.size })
    }
    :dead_end => @notice = :dead_end
    :ran_out => @notice = :search_ran_out(@max_hint_positions)
  }

  if @notice is :hint(_) | :dead_end { @keeper.record(@game, shows_help: true) }
}

fn App.pending_slide(self) -> Move? { :slide(try @selected, try @rolled_to) }

fn App.choose(edit self, index: Size) {
  require @job is none
  claim has_obeyed(old self, :choose(index), self)
  claim has_kept_book(old self, self, may_restart: false)

  if index >= @game.crossing.carts.size {
    @notice = :no_such_cart(index)
  } else if @game.crossing.carts[index].has_left {
    @notice = :refused(index, :already_left)
  } else {
    @stop()
    @selected = index
  }
}

fn App.choose_next(edit self) {
  require @job is none
  claim has_stopped(old self, self)
  claim has_kept_book(old self, self, may_restart: false)

  count = @game.crossing.carts.size
  first = if @selected is some(current) { current + 1 } else { 0 }
  for step in 0..count {
    index = (first + step) % count
    if not @game.crossing.carts[index].has_left { return @choose(index) }
  }
}

fn App.roll(edit self, direction: Direction) {
  require @notice is :quiet and @job is none
  claim has_rolled(old self, direction, self)
  claim has_kept_book(old self, self, may_restart: false)

  mover = @selected else return
  Cart { heading, depth, .. } = @game.crossing.carts[mover]
  to = (@rolled_to else depth) + if direction == heading { -1 } else { 1 }
  if direction.is_horizontal != heading.is_horizontal {
    @notice = :across_the_lane(mover)
  } else if to < 0 {
    @play(:leave(mover))
  } else if @game.crossing.obstacle(mover, to) is some(refusal) {
    @notice = :refused(mover, refusal)
  } else {
    @rolled_to = if to == depth { none } else { to }
  }
}

fn App.stop(edit self) {
  require @job is none
  claim has_stopped(old self, self)
  claim has_kept_book(old self, self, may_restart: false)

  if @pending_slide() is some(move) { @play(move) }
}

fn App.play(edit self, move: Move) {
  require @job is none
  claim has_kept_book(old self, self, may_restart: false)
  claim if is_legal(old @game.crossing.carts, move) {
    has_played(old @game, move, @game)
  } else {
    @game == old @game
  }

  before = @game.crossing
  partners = @game.play(move) catch refusal {
    @notice = :refused(move.mover(), refusal)
    return
  }

  @keeper.record(@game)
  @rolled_to = none
  match move {
    :slide(_, _) => @notice = :stopped(swaps_between(before, @game.crossing, partners))
    // No other cart is chosen, or an arrow key that's still held would roll that one too.
    :leave(mover) => (@notice, @selected) = (:departed(mover), none)
  }
}

// If a cart is rolling, this only puts it back.
fn App.undo(edit self) {
  require @job is none
  claim has_obeyed(old self, :undo, self)
  claim has_kept_book(old self, self, may_restart: false)

  if @rolled_to.take() is not none { return }
  if @game.undo() {
    @notice = :undone
    @keeper.record(@game)
  } else if @keeper.take_back_restart(@game.puzzle) is some(earlier) {
    (@game, @selected, @notice) = (earlier, none, :restart_undone)
  } else {
    @notice = :nothing_to_undo
  }
}

fn swaps_between(before: Jam, after: Jam, partners: [Size]) -> List<Swap> {
  partners.map(partner => {
    load = after.carts[partner].bunches
    Swap { partner, given: load[load.size - 1], received: before.carts[partner].bunches[0] }
  })
}

// The swaps that a legal move would cause.
fn foresee(crossing: Jam, move: Move) -> List<Swap> {
  proved require is_legal(crossing.carts, move)
  claim any after: Jam {
    was_made(move, crossing.carts, after.carts, result.map(each => each.partner))
      and every each in result {
        crossing.carts[each.partner].bunches.first() == each.received
          and after.carts[each.partner].bunches.last() == each.given
      }
  }

  var after = copy crossing
  partners = after.play(move) catch _ { panic("the move should have been legal") }
  swaps_between(crossing, after, partners)
}
