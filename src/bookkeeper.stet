// Writes the attempt that's being played into this window's copy of the book.
import ./book { Book, loses_nothing }
import ./entry { Attempt, Entry, ThrownAway, is_no_worse }
import ./game { Game }
import ./generator { Puzzle }

// The attempt that's being played, as this window last wrote it or picked it up.
pub data LastPlay {
  attempt: Attempt,
  // A victory is credited by this. Another window may have shown help since, so to ask whether the
  // attempt has had any, call `has_had_help`.
  counted_as_helped: Bool,
  is_new_best: Bool = false,  // whether that play set or lowered a score
}

pub type Bookkeeper {
  pub readonly book: Book,
  pub readonly last_play: LastPlay? = none,  // none until a fresh attempt is played
  now: Moment = Moment.epoch(),
  unsaved: Book = Book.new(),
}

pub fn Bookkeeper.new(take book: Book) -> Bookkeeper { Bookkeeper { book } }

// Call this before each command, with a book that has every play that was handed over.
pub fn Bookkeeper.catch_up(edit self, take book: Book, now: Moment) { (@book, @now) = (book, now) }

// Returns what has been played since the last call, for saving.
pub fn Bookkeeper.hand_over(edit self) -> Book? {
  if @unsaved.entries.is_empty() { none } else { replace(edit @unsaved, Book.new()) }
}

// Whether the attempt has had help, in this window or another.
pub fn Bookkeeper.has_had_help(self, puzzle: Puzzle) -> Bool {
  @last_play is some(last)
    and (last.counted_as_helped or @book.lists_help_for(puzzle, last.attempt))
}

// What the restart that began the attempt threw away, until a move makes that final.
pub fn Bookkeeper.thrown_away(self) -> ThrownAway? { @last_play?.attempt.thrown_away }

// The window's own mark of help, which no copy of the book can take away.
pub spec fn Bookkeeper.is_marked_as_helped(self) -> Bool { @last_play?.counted_as_helped == true }

// Whether the book's latest attempt at this jam is this game, with or without help as it stands.
pub spec fn Bookkeeper.has_written(self, game: Game) -> Bool {
  @book.entry_for(game.puzzle) is some(kept)
    and kept.latest.moves == game.moves
    and kept.is_cleared == game.crossing.is_cleared()
    and kept.lists_help_for(kept.latest) == @is_marked_as_helped()
    and kept.latest.thrown_away == @thrown_away()
}

// A score only ever changes to this game, once it's finished, and to "alone" only without help.
spec fn has_scored_fairly(before: Bookkeeper, game: Game, after: Bookkeeper) -> Bool {
  was = before.book.entry_for(game.puzzle)
  now = after.book.entry_for(game.puzzle) else return false
  (is_won, is_helped) = (game.crossing.is_cleared(), after.is_marked_as_helped())
  (now.best_alone == (was?.best_alone)
      or (is_won and not is_helped and now.best_alone == game.moves))
    and (now.best_with_help == (was?.best_with_help)
      or (is_won and is_helped and now.best_with_help == game.moves))
    and after.last_play?.is_new_best
      == (now.best_alone != was?.best_alone or now.best_with_help != was?.best_with_help)
    and if is_won {
      is_no_worse(if is_helped { now.best_with_help } else { now.best_alone }, game.moves)
    }
}

// Continues this jam's latest attempt if that's unfinished. Otherwise it begins a new one, and
// returns none.
pub fn Bookkeeper.pick_up(edit self, puzzle: Puzzle) -> Game? {
  claim identical(@book, old @book)
  claim if @book.entry_for(puzzle) is some(kept) and not kept.is_cleared {
    result is some(game)
      and game.puzzle == puzzle
      and game.moves == kept.latest.moves
      and @is_marked_as_helped() == kept.lists_help_for(kept.latest)
      and @thrown_away() == kept.latest.thrown_away
  } else {
    result is none and @last_play is none
  }

  @last_play = none
  kept = try @book.entry_for(puzzle)
  if kept.is_cleared { return none }

  @last_play = LastPlay {
    attempt: kept.latest,
    counted_as_helped: kept.lists_help_for(kept.latest),
  }

  Game.replay(puzzle, kept.latest.moves) else panic("an entry only holds legal moves")
}

// Call this after a move or an undo, and when help is shown.
pub fn Bookkeeper.record(edit self, game: Game, shows_help: Bool = false) {
  claim if (old self).is_marked_as_helped() or shows_help { @is_marked_as_helped() }
  claim loses_nothing(old @book, @book) and @has_written(game)
  claim @thrown_away() == if game.past.size > 0 { none } else { (old self).thrown_away() }
  claim has_scored_fairly(old self, game, self)

  var attempt = @new_attempt(game)
  if @last_play is some(last) { attempt.begun_at = last.attempt.begun_at }
  if game.moves_made() == 0 { attempt.thrown_away = @thrown_away() }
  @write(@entry_of(game, attempt, had_help: shows_help or @has_had_help(game.puzzle)))
}

// Begins and records a new attempt in place of this game, unless that would change nothing. If it
// has no moves, an earlier restart can still be taken back.
pub fn Bookkeeper.restart(edit self, game: Game) {
  claim self == old self or has_scored_fairly(old self, Game.new(game.puzzle), self)

  had_help = @has_had_help(game.puzzle)
  if game.moves_made() == 0 and not had_help { return }

  thrown_away = if game.moves_made() > 0 {
    last = @last_play else panic("every move is recorded")
    some(ThrownAway { begun_at: last.attempt.begun_at, had_help, moves: game.moves })
  } else {
    @attempt_to_take_back(game.puzzle)
  }

  fresh = Game.new(game.puzzle)
  @write(@entry_of(fresh, Attempt { ..@new_attempt(fresh), thrown_away }, had_help: false))
}

// Continues the attempt that a restart threw away, or returns none if there isn't one.
pub fn Bookkeeper.take_back_restart(edit self, puzzle: Puzzle) -> Game? {
  earlier = try @attempt_to_take_back(puzzle)
  game = Game.replay(puzzle, earlier.moves) else panic("those moves were made in this jam")
  attempt = Attempt { ..@new_attempt(game), begun_at: earlier.begun_at }

  // A victory was scored when it was won. Help since then mustn't make a second score of it.
  @write(@entry_of(game, attempt, earlier.had_help).without_scores())
  game
}

// Help that has been shown since a restart comes back with what that threw away.
fn Bookkeeper.attempt_to_take_back(self, puzzle: Puzzle) -> ThrownAway? {
  earlier = try @thrown_away()
  ThrownAway { ..earlier, had_help: earlier.had_help or @has_had_help(puzzle) }
}

// This game, as an attempt that's begun and played now.
fn Bookkeeper.new_attempt(self, game: Game) -> Attempt {
  now = @book.time_for_play(@now)
  Attempt { begun_at: now, played_at: now, moves: game.moves }
}

// The entry for one play. Any help that the book lists for the attempt counts too.
fn Bookkeeper.entry_of(self, game: Game, attempt: Attempt, had_help: Bool) -> Entry {
  Entry.new(game, attempt, had_help or @book.lists_help_for(game.puzzle, attempt))
}

fn Bookkeeper.write(edit self, take played: Entry) {
  is_new_best = if @book.entry_for(played.puzzle) is some(kept) {
    played.has_new_best_over(kept.value)
  } else {
    played.best_alone is not none or played.best_with_help is not none
  }

  counted_as_helped = played.lists_help_for(played.latest)
  @last_play = LastPlay { attempt: played.latest, counted_as_helped, is_new_best }

  shared_entry = Frozen.of(played)
  @book.add(shared_entry)
  @unsaved.add(shared_entry)
}
