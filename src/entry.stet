// What the book holds about one jam: the latest attempt, and the two best scores.
import ./cart { Cart }
import ./game { Game, a_cleared_game_is_a_solution }
import ./generator { Puzzle }
import ./jam { Jam, Move, is_solution }
import ./solver

// An attempt is known by when it was first played, even in another window that picks it up.
pub data Attempt {
  begun_at: Moment,
  played_at: Moment,
  moves: List<Move>,
  thrown_away: ThrownAway? = none,
}

// An attempt that a restart threw away, for as long as that can be taken back.
pub data ThrownAway { begun_at: Moment, had_help: Bool, moves: List<Move> } where moves.size > 0

// The moves of a game that was finished, or none if there hasn't been one.
pub type Score = List<Move>?

pub type Entry {
  pub readonly puzzle: Puzzle,  // so that it needn't be made again
  pub readonly latest: Attempt,
  pub readonly is_cleared: Bool,  // by the latest attempt
  // When each attempt that has had help was begun. Another window may still be playing an old one.
  pub readonly helped_attempts: Set<Moment>,
  pub readonly best_alone: Score,
  pub readonly best_with_help: Score,
}
  // A best score is a game that clears the jam by the rules.
  claim if @best_alone is some(moves) { is_solution(@puzzle.start, moves) }
  claim if @best_with_help is some(moves) { is_solution(@puzzle.start, moves) }
  // A move makes a restart final.
  claim if @latest.thrown_away is not none { @latest.moves.size == 0 }

// Whether `score` is at least as good as `other`.
pub spec fn is_no_worse(score: Score, other: Score) -> Bool {
  if other is some(longer) { score is some(moves) and moves.size <= longer.size }
}

pub spec fn keeps_scores(entry: Entry, other: Entry) -> Bool {
  is_no_worse(entry.best_alone, other.best_alone)
    and is_no_worse(entry.best_with_help, other.best_with_help)
}

// The entry for a jam that has had only this attempt, which has got as far as this game.
pub fn Entry.new(game: Game, attempt: Attempt, had_help: Bool) -> Entry {
  require attempt.moves == game.moves
  require attempt.thrown_away is none or game.moves_made() == 0
  claim result.puzzle == game.puzzle and result.latest == attempt
  claim result.lists_help_for(attempt) == had_help
    and result.is_cleared == game.crossing.is_cleared()
  spec score = if game.crossing.is_cleared() { some(game.moves) } else { none }
  claim result.best_alone == if had_help { none } else { score }
  claim result.best_with_help == if had_help { score } else { none }

  proof a_cleared_game_is_a_solution(game)
  is_cleared = game.crossing.is_cleared()
  var helped_attempts = Set<Moment>()
  if had_help { helped_attempts.add(attempt.begun_at) }
  Entry {
    puzzle: game.puzzle,
    latest: attempt,
    is_cleared,
    helped_attempts,
    best_alone: if is_cleared and not had_help { game.moves } else { none },
    best_with_help: if is_cleared and had_help { game.moves } else { none },
  }
}

pub fn Entry.without_scores(self) -> Entry {
  Entry { ..self, best_alone: none, best_with_help: none }
}

pub fn Entry.lists_help_for(self, attempt: Attempt) -> Bool {
  @helped_attempts.has(attempt.begun_at)
}

pub fn Entry.has_new_best_over(self, other: Entry) -> Bool {
  claim result == not keeps_scores(other, self)

  beats(@best_alone, other.best_alone) or beats(@best_with_help, other.best_with_help)
}

// A tie isn't more, or two windows could each go on saving their own side of it.
pub fn Entry.has_more_than(self, other: Entry) -> Bool {
  @has_new_best_over(other)
    or @latest.played_at > other.latest.played_at
    or not other.helped_attempts.has_all(@helped_attempts)
}

pub fn Entry.is_cleared_alone_in_shortest(self) -> Bool { @best_alone?.size == @puzzle.shortest }

// Keeps the attempt that was played last, and the better of each score.
pub fn Entry.merged_with(self, other: Entry) -> Entry {
  require other.puzzle == @puzzle
  claim result.puzzle == @puzzle and keeps_scores(result, self) and keeps_scores(result, other)
  claim result.best_alone == @best_alone or result.best_alone == other.best_alone
  claim result.best_with_help == @best_with_help or result.best_with_help == other.best_with_help
  claim result.latest
    == if other.latest.played_at < @latest.played_at { @latest } else { other.latest }
  claim every begun_at: Moment {
    result.helped_attempts.has(begun_at)
      == (@helped_attempts.has(begun_at) or other.helped_attempts.has(begun_at))
  }

  Entry {
    ..if other.latest.played_at < @latest.played_at { self } else { other },
    helped_attempts: @helped_attempts.union(other.helped_attempts),
    best_alone: better(@best_alone, other.best_alone),
    best_with_help: better(@best_with_help, other.best_with_help),
  }
}

fn beats(score: Score, other: Score) -> Bool {
  moves = score else return false
  moves.size < (other?.size else return true)
}

fn better(score: Score, other: Score) -> Score {
  if beats(other, score) { other } else { score }
}

// An entry as it's saved, which nothing vouches for.
pub data SavedEntry {
  number: u32,
  carts: List<Cart>,
  shortest: Size,
  latest: Attempt,
  helped_attempts: Set<Moment>,
  best_alone: Score,
  best_with_help: Score,
}

pub fn Entry.to_saved(self) -> SavedEntry {
  SavedEntry {
    number: @puzzle.number,
    carts: @puzzle.start.carts,
    shortest: @puzzle.shortest,
    latest: @latest,
    helped_attempts: @helped_attempts,
    best_alone: @best_alone,
    best_with_help: @best_with_help,
  }
}

// Plays all that was saved, and returns none if the rules forbid any of it.
pub fn Entry.from_saved(saved: SavedEntry) -> Entry? {
  claim if result is some(read) { identical(read.to_saved(), saved) }

  var start = Jam.new()
  for each in saved.carts {
    if each.has_left or not start.add(each) { return none }
  }

  for score in [saved.best_alone, saved.best_with_help] {
    if score is some(moves) and not solver.clears(copy start, moves) { return none }
  }

  // A restart can only be taken back if no move has been made since.
  if saved.latest.thrown_away is some(earlier) {
    if not saved.latest.moves.is_empty() { return none }
    _ = try start.after(earlier.moves)
  }

  reached = try start.after(saved.latest.moves)
  Entry {
    puzzle: Puzzle { number: saved.number, start, shortest: saved.shortest },
    latest: saved.latest,
    is_cleared: reached.is_cleared(),
    helped_attempts: saved.helped_attempts,
    best_alone: saved.best_alone,
    best_with_help: saved.best_with_help,
  }
}
