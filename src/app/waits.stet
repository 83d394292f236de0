// Waiting for a hint or a new jam, and taking the answer.
part of app

fn App.ask_for_jam(edit self, challenge: Challenge) {
  require @notice is :quiet and @reading is none

  (latest, number) = @job?.jam_name() else name_of(@game.puzzle)
  wanted = match challenge {
    :easier => rating.easier(latest)
    :same => latest
    :harder => rating.harder(latest)
  }

  @job = jobs.for_jam((wanted, generator.next_number(number)), @keeper.book)
}

// Does nothing unless this is the job that the player is waiting for.
pub fn App.finish_job(edit self, finished: Finished) {
  claim if old @job == finished.job { has_finished_job(old self, self) } else { self == old self }

  // Help is written in the book, and no other answer is.
  claim if old @job == finished.job and @notice is :hint(_) | :dead_end {
    @keeper.has_written(@game)
  } else {
    @keeper.book == old @keeper.book
  }

  claim if old @job is some(:find_hint(_, _)) and @notice is not :hint(_) | :dead_end {
    @keeper == old @keeper
  }

  if @job != finished.job { return }
  @job = none
  match finished.answer {
    :searched(outcome) => @report_search(outcome)
    :made(puzzle) => @open(puzzle)
  }
}

fn App.report_search(edit self, outcome: Outcome) {
  require @job is none and @rolled_to is none

  // Asking costs no move, and the search started from the crossing as it is now.
  proved require solver.solve(@game.crossing, @max_hint_positions) returns _
  proved require outcome == solver.solve(@game.crossing, @max_hint_positions)
  claim @game == old @game

  // There's always an answer, unless every cart has left.
  claim is_from_search(@notice) or @game.crossing.is_cleared()

  match outcome {
    :plan(moves) => if moves.first() is some(move) {
      @selected = move.mover()
      @notice = :hint(Hint { move, swaps: foresee(@game.crossing, move), moves_to_go: moves.size })
    }
    :dead_end => @notice = :dead_end
    :ran_out => @notice = :search_ran_out(@max_hint_positions)
  }

  if @notice is :hint(_) | :dead_end { @keeper.record(@game, shows_help: true) }
}
