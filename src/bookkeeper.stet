// Writes the attempt that's being played into this window's copy of the book.
import ./book { Book, loses_nothing }
import ./entry { Entry, ThrownAway, is_no_worse }
import ./game { Game }
import ./generator { Puzzle }

pub type Bookkeeper {
  pub readonly book: Book,
  // These four are about the attempt that's being played.
  pub readonly had_help: Bool = false,
  pub readonly is_new_best: Bool = false,        // whether its last play set or lowered a score
  pub readonly thrown_away: ThrownAway? = none,  // by the restart that began it, until a move
  begun_at: Moment? = none,                      // none until it's played
  now: Moment = Moment.epoch(),
  unsaved: Book = Book.new(),
}

pub fn Bookkeeper.new(take book: Book) -> Bookkeeper { Bookkeeper { book } }

// Call this before each command, with a book that has every play that was handed over.
pub fn Bookkeeper.catch_up(edit self, take book: Book, now: Moment) { (@book, @now) = (book, now) }

// Returns what has been played since the last call, for saving.
pub fn Bookkeeper.hand_over(edit self) -> Book? {
  if @unsaved.entries.is_empty() { none } else { replace(edit @unsaved, Book.new()) }
}

fn Bookkeeper.begin_attempt(edit self, take thrown_away: ThrownAway?) {
  (@had_help, @is_new_best, @thrown_away, @begun_at) = (false, false, thrown_away, none)
}

// Begins and records a new attempt in place of this game, unless that would change nothing. If it
// has no moves, an earlier restart can still be taken back.
pub fn Bookkeeper.restart(edit self, game: Game) {
  if game.moves_made() == 0 and not @knows_of_help(game.puzzle) { return }

  had_help = @has_help_to_carry(game.puzzle)
  @begin_attempt(
    if game.moves_made() > 0 {
      begun_at = @begun_at else panic("every move is recorded")
      ThrownAway { begun_at, had_help, moves: game.moves }
    } else {
      @thrown_away.map(earlier => ThrownAway { ..earlier, had_help })
    }
  )

  @record(Game.new(game.puzzle))
}

// Continues the attempt that a restart threw away, or returns none if there isn't one.
pub fn Bookkeeper.take_back_restart(edit self, puzzle: Puzzle) -> Game? {
  earlier = try @thrown_away
  game = Game.replay(puzzle, earlier.moves) else panic("those moves were made in this jam")
  (@had_help, @begun_at) = (@has_help_to_carry(puzzle), earlier.begun_at)

  // A victory was scored when it was won. Help since then mustn't make a second score of it.
  @record(game, may_score: false)
  game
}

// Taking a restart back brings along any help from before or since, in this window or another.
fn Bookkeeper.has_help_to_carry(self, puzzle: Puzzle) -> Bool {
  @knows_of_help(puzzle) or @thrown_away?.had_help == true
}

// Whether the attempt has had help in any window. `had_help` only learns of another's at a play.
pub fn Bookkeeper.knows_of_help(self, puzzle: Puzzle) -> Bool {
  @had_help
    or @begun_at is some(begun_at)
      and @book.entry_for(puzzle)?.helped_attempts.has(begun_at) == true
}

// Continues this jam's latest attempt if that's unfinished. Otherwise it begins a new one, and
// returns none.
pub fn Bookkeeper.pick_up(edit self, puzzle: Puzzle) -> Game? {
  claim identical(@book, old @book)
  claim if @book.entry_for(puzzle) is some(kept) and not kept.is_cleared {
    result is some(game)
      and game.puzzle == puzzle
      and game.moves == kept.latest.moves
      and @had_help == kept.had_help()
      and @thrown_away == kept.latest.thrown_away
  } else {
    result is none and not @had_help and @thrown_away is none
  }

  @begin_attempt(none)
  kept = try @book.entry_for(puzzle)
  if kept.is_cleared { return none }

  (@had_help, @thrown_away, @begun_at) =
    (kept.had_help(), kept.latest.thrown_away, kept.latest.begun_at)
  Game.replay(puzzle, kept.latest.moves) else panic("an entry only holds legal moves")
}

// Whether the book's latest attempt at this jam is this game, with or without help as it stands.
pub spec fn Bookkeeper.has_written(self, game: Game) -> Bool {
  @book.entry_for(game.puzzle) is some(kept)
    and kept.latest.moves == game.moves
    and kept.is_cleared == game.crossing.is_cleared()
    and kept.had_help() == @had_help
    and kept.latest.thrown_away == @thrown_away
}

// Call this after each play.
pub fn Bookkeeper.record(edit self, game: Game, shows_help: Bool = false, may_score: Bool = true) {
  claim if old @had_help or shows_help { @had_help }
  claim loses_nothing(old @book, @book) and @has_written(game)
  claim @thrown_away == if game.past.size > 0 { none } else { old @thrown_away }

  // A score only ever changes to this game, once it's finished, and to "alone" only without help.
  spec was = (old @book).entry_for(game.puzzle)
  spec is_won = may_score and game.crossing.is_cleared()
  claim @book.entry_for(game.puzzle) is some(now)
    and (now.best_alone == (was?.best_alone)
      or (is_won and not @had_help and now.best_alone == game.moves))
    and (now.best_with_help == (was?.best_with_help)
      or (is_won and @had_help and now.best_with_help == game.moves))
    and @is_new_best
      == (now.best_alone != was?.best_alone or now.best_with_help != was?.best_with_help)
    and if is_won {
      is_no_worse(if @had_help { now.best_with_help } else { now.best_alone }, game.moves)
    }

  kept = @book.entry_for(game.puzzle)
  played_at = @book.time_for_play(@now)
  begun_at = @begun_at else played_at
  @begun_at = begun_at

  @had_help = shows_help or @knows_of_help(game.puzzle)
  if game.moves_made() > 0 { @thrown_away = none }

  played = Frozen.of(Entry.new(game, begun_at, played_at, @had_help, @thrown_away, may_score))
  @is_new_best = if kept is some(earlier) {
    played.has_new_best_over(earlier.value)
  } else {
    played.is_cleared and may_score
  }

  @book.add(played)
  @unsaved.add(played)
}
