// The terms that App's claims use. They check the other parts, so never merge them with those.
part of app

spec fn is_from_search(notice: Notice) -> Bool {
  notice is :hint(_) | :dead_end | :search_ran_out(_)
}

// Whether the notice gives the answer of a search from this crossing.
spec fn reports_search(notice: Notice, crossing: Jam, max_positions: Size) -> Bool {
  match solver.solve(crossing, max_positions) {
    :plan(moves) => notice is :hint(hint)
      and is_solution(crossing, moves)
      and moves.first() == hint.move
      and moves.size == hint.moves_to_go
      and hint.swaps == foresee(crossing, hint.move)
    :dead_end => notice is :dead_end
    :ran_out => notice == :search_ran_out(max_positions)
  }
}

// Whether just this move has been made, and can be undone.
spec fn has_played(before: Game, move: Move, after: Game) -> Bool {
  leads_to(before.crossing, move, after.crossing) and after.past == before.past + [before.crossing]
}

// Whether the chosen cart has gone one square along its lane, or out, if the rules allow that, and
// has otherwise stayed where it was.
spec fn has_rolled(before: App, direction: Direction, after: App) -> Bool {
  mover = before.selected else return after.game == before.game
  carts = before.game.crossing.carts
  Cart { heading, depth, .. } = carts[mover]
  at = before.rolled_to else depth
  to = if direction == heading {
    at - 1
  } else if direction == heading.opposite() {
    at + 1
  } else {
    at
  }

  if to < 0 and is_legal(carts, :leave(mover)) {
    return has_played(before.game, :leave(mover), after.game)
  }

  is_allowed = to == depth or is_legal(carts, :slide(mover, to))
  after.game == before.game
    and after.selected == mover
    and (after.rolled_to else depth) == if is_allowed { to } else { at }
}

// Whether a cart that was rolling has stopped where it was shown, and no other move has been made.
spec fn has_stopped(before: App, after: App) -> Bool {
  after.rolled_to is none
    and if before.selected is some(mover) and before.rolled_to is some(to) {
      has_played(before.game, :slide(mover, to), after.game)
    } else {
      after.game == before.game
    }
}

// Whether a restart has kept the moves that it threw away, or else an earlier restart's, with any
// help, and says so.
spec fn has_kept_thrown_moves(before: App, after: App) -> Bool {
  (was, now) = (before.keeper.thrown_away(), after.keeper.thrown_away())
  now?.moves == (if before.game.past.size > 0 { some(before.game.moves) } else { was?.moves })
    and if now is some(kept) {
      after.notice is :restarted
        and if before.keeper.is_marked_as_helped() or was?.had_help == true { kept.had_help }
    } else {
      after.notice is :quiet
    }
}

// Whether the attempt that was thrown away is back, with its help, and no score has changed.
spec fn has_taken_back(before: App, earlier: ThrownAway, after: App) -> Bool {
  was = before.keeper.book.entry_for(before.game.puzzle)
  now = after.keeper.book.entry_for(before.game.puzzle)
  after.game.puzzle == before.game.puzzle
    and after.game.moves == earlier.moves
    and after.selected is none
    and after.notice is :restart_undone
    and (after.keeper.is_marked_as_helped() or not earlier.had_help)
    and after.keeper.last_play?.is_new_best == false
    and now?.best_alone == was?.best_alone
    and now?.best_with_help == was?.best_with_help
}

// What each command does to the game, and to a cart that's rolling.
spec fn has_obeyed(before: App, command: Command, after: App) -> Bool {
  (was, now) = (before.game, after.game)
  is_at_rest = after.rolled_to is none
  has_not_moved =
    now == was and after.selected == before.selected and after.rolled_to == before.rolled_to
  match command {
    :stop | :choose_next => has_stopped(before, after)
    :choose(index) => if index < was.crossing.carts.size
        and not was.crossing.carts[index].has_left {
      has_stopped(before, after) and after.selected == index
    } else {
      has_not_moved
    }
    :roll(direction) => has_rolled(before, direction, after)
    :put_back => now == was and is_at_rest
    :hint => match before.notice {
      :hint(shown) => has_played(was, shown.move, now) and is_at_rest
      :dead_end | :search_ran_out(_) => after == before
      else => now == was and is_at_rest and after.job is some(:find_hint(_, _))
    }
    :undo => is_at_rest
      and if before.rolled_to is none and was.past.size > 0 {
        now.past + [now.crossing] == was.past
      } else if before.rolled_to is none and before.keeper.thrown_away() is some(earlier) {
        has_taken_back(before, earlier, after)
      } else {
        now == was
      }
    :restart => now.puzzle == was.puzzle
      and now.crossing == was.puzzle.start
      and now.past.size == 0
      and is_at_rest
      and has_kept_thrown_moves(before, after)
    :new_jam(_) | :toggle_rules => has_not_moved
    :open_book => after.reading is not none
      and identical(after, App { ..before, job: none, reading: after.reading })
  }
}

// Undo gives exactly the game from before a restart, in any later state of that jam that still has
// the moves which it threw away.
pub proof fn a_restart_is_taken_back_exactly(before: App, restarted: App, later: App, after: App) {
  require before.game.past.size > 0, has_obeyed(before, :restart, restarted)
  require later.game.puzzle == before.game.puzzle
  require later.keeper.thrown_away()?.moves == restarted.keeper.thrown_away()?.moves
  require later.rolled_to is none, has_obeyed(later, :undo, after)
  claim after.game == before.game

  the_moves_decide_the_game(after.game, before.game)
}

// What each command does, whether or not the player is waiting for a job.
spec fn has_responded(before: App, command: Command, after: App) -> Bool {
  if before.reading is not none { return after == before }
  if before.job is none { return has_obeyed(before, command, after) }

  is_searching = before.job is some(:find_hint(_, _))
  match command {
    :put_back => after == App { ..before, job: none }
    :new_jam(_) =>
      has_obeyed(before, command, after) and after.job is some(:make_jam(_, _) | :reopen(_))
    :hint => after == before
    else => if is_searching {
      has_obeyed(before, command, after) and after.job is none
    } else {
      after == before
    }
  }
}

// What each command does to the book.
spec fn has_kept_book(before: App, command: Command, after: App) -> Bool {
  if command is :restart {
    has_booked_restart(before, after)
  } else {
    has_booked_play(before, after)
  }
}

// The rules for every command but a restart.
spec fn has_booked_play(before: App, after: App) -> Bool {
  loses_nothing(before.keeper.book, after.keeper.book)
    and has_written_any_change(before, after)
    and has_kept_help(before, after)
    and has_kept_restart_until_a_change(before, after)
}

// A restart that washes help out may be written in the book, even if the game is the same.
spec fn has_booked_restart(before: App, after: App) -> Bool {
  had_help = before.keeper.has_had_help(before.game.puzzle)
  loses_nothing(before.keeper.book, after.keeper.book)
    and (has_written_any_change(before, after)
      or (had_help and after.keeper.has_written(after.game)))
}

// A change to the game is written in the book, and a command that makes none leaves no trace.
spec fn has_written_any_change(before: App, after: App) -> Bool {
  if after.game == before.game {
    after.keeper == before.keeper
  } else {
    after.keeper.has_written(after.game)
  }
}

spec fn has_kept_help(before: App, after: App) -> Bool {
  if before.keeper.is_marked_as_helped() { after.keeper.is_marked_as_helped() }
}

spec fn has_kept_restart_until_a_change(before: App, after: App) -> Bool {
  after.keeper.thrown_away()
    == if after.game == before.game { before.keeper.thrown_away() } else { none }
}

// A search gives an answer and costs no move, and a new jam is the one that was asked for.
spec fn has_finished_job(before: App, after: App) -> Bool {
  now = after.game
  after.job is none and match before.job {
    none => after == before
    some(:find_hint(_, _)) => now == before.game
      and after.keeper.thrown_away() == before.keeper.thrown_away()
      and (is_from_search(after.notice) or now.crossing.is_cleared())
    some(:make_jam(wanted, number)) =>
      now.puzzle.rating() == wanted and now.puzzle.number == number and has_just_opened(after)
    some(:reopen(puzzle)) => now.puzzle == puzzle and has_just_opened(after)
  }
}

// Whether the game is the book's unfinished attempt at this jam, or else a fresh one.
spec fn has_just_opened(state: App) -> Bool {
  state.selected is none
    and state.rolled_to is none
    and state.job is none
    and if state.keeper.book.entry_for(state.game.puzzle) is some(kept) and not kept.is_cleared {
      state.game.moves == kept.latest.moves
        and state.keeper.is_marked_as_helped() == kept.lists_help_for(kept.latest)
        and state.keeper.thrown_away() == kept.latest.thrown_away
        and state.notice is :picked_up
    } else {
      state.game.past.size == 0
        and not state.keeper.is_marked_as_helped()
        and state.keeper.thrown_away() is none
        and state.notice is :quiet
    }
}
