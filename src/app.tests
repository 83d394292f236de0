// Plays at random, and checks each command against the rules as the spec words them. The geometry
// here is written afresh, so that it shares no mistake with the code's or with the claims'.
import random
import ./book_format
import ./samples { courier_puzzle, courier_solution, random_jam }

// A cart's squares as (column, row), nose first.
fn squares(of: Cart) -> List<(Int, Int)> {
  if of.has_left { return [] }

  List.filled_by(of.length, behind => match of.heading {
    :left => (of.depth + behind, of.lane)
    :right => (4 - of.depth - behind, of.lane)
    :up => (of.lane, of.depth + behind)
    :down => (of.lane, 4 - of.depth - behind)
  })
}

fn are_meeting(a: Cart, b: Cart) -> Bool {
  (x, y) = squares(a).get(a.hatch) else return false
  hatch = squares(b).get(b.hatch) else return false
  [(x - 1, y), (x + 1, y), (x, y - 1), (x, y + 1)].has(hatch)
}

fn loads_after_new_meetings(before: [Cart], after: [Cart]) -> List<List<Flower>> {
  var loads = before.map(each => copy each.bunches)
  for a in 0..before.size {
    for b in a + 1..before.size {
      if are_meeting(after[a], after[b]) and not are_meeting(before[a], before[b]) {
        (from_a, from_b) = (loads[a].remove(0), loads[b].remove(0))
        loads[a].push(from_b)
        loads[b].push(from_a)
      }
    }
  }

  loads
}

fn sorted(bunches: [Flower]) -> List<Flower> { bunches.sorted_by(bunch => Int(bunch)) }

fn App.wait(edit self) {
  if @job is some(job) { @finish_job(jobs.run(job)) }
}

fn random_command(edit rng: random.Rng) -> Command {
  match rng.below(20) {
    0..=10 => :roll(Direction.all[rng.below(4)])
    11..=13 => :choose(rng.below(7))
    14 => :choose_next
    15 => :stop
    16 => :put_back
    17 => :undo
    else => :hint
  }
}

test "the rules hold whatever the player does" (seed: u32) {
  var rng = random.new(seed)
  start = random_jam(edit rng, 3 + Int(seed) % 4)
  var state = App.new(Puzzle { number: 0, start, shortest: 0 }, max_hint_positions: 100)
  var history: List<Jam> = [start]
  for _ in 0..150 {
    command = random_command(edit rng)
    state.perform(command)
    if rng.below(2) == 0 { state.wait() }

    now = state.game.crossing
    latest = history[history.size - 1]
    if state.notice is :undone {
      _ = history.pop()
      expect history.last() == now
    } else if now != latest {
      expect now.carts.map(each => copy each.bunches)
        == loads_after_new_meetings(latest.carts, now.carts)
      history.push(copy now)
    }

    shown = state.shown_carts()
    taken = shown.flat_map(each => squares(each))
    expect Set.of(taken).size == taken.size and taken.all(((x, y)) => 0 <= x < 5 and 0 <= y < 5)
    expect sorted(shown.flat_map(each => each.bunches))
      == sorted(start.carts.flat_map(each => each.bunches))
    expect shown.all(each => not each.has_left or sorted(each.bunches) == sorted(each.order))
    expect state.game.moves_made() == history.size - 1
  }
}

// One jam, as the player remembers it.
data Memory { game: Game, before_restart: Game? = none }

test "undo gives back just what a restart threw away, in whichever jam" (seed: u32) {
  var rng = random.new(seed)
  var jams = List.filled_by(2, number => {
    Memory {
      game: Game.new(Puzzle { number: u32(number), start: random_jam(edit rng, 4), shortest: 0 }),
    }
  })

  var at = 0, state = App.new(jams[0].game.puzzle, max_hint_positions: 100)
  for _ in 0..150 {
    if rng.below(20) == 0 {
      at = rng.below(2)
      saved = book_format.decode(book_format.encode(state.keeper.book)) else panic("it's damaged")
      was = jams[at].game
      state = App.new(was.puzzle, saved, max_hint_positions: 100)
      if was.crossing.is_cleared() { jams[at].game = Game.new(was.puzzle) }
      expect state.game == jams[at].game
    }

    edit memory = jams[at]
    command: Command = match rng.below(10) {
      0 => :restart
      1 => :undo
      else => random_command(edit rng)
    }

    is_rolling = state.shown_carts() != memory.game.crossing.carts
    state.perform(command)
    if rng.below(2) == 0 { state.wait() }

    if command is :restart {
      if memory.game.moves_made() > 0 { memory.before_restart = memory.game }
      expect (state.notice is :restarted) == (memory.before_restart is not none)
    } else if command is :undo
        and not is_rolling
        and memory.before_restart.take() is some(earlier) {
      expect state.game == earlier
        and state.selected is none
        and state.keeper.last_play?.is_new_best == false
    } else if state.game.moves_made() > memory.game.moves_made() {
      expect command is not :undo
      memory.before_restart = none
    }

    memory.game = state.game
  }
}

type Step = move | undo | restart | hint | reopen

// Takes the steps, clears the jam, and returns the best scores alone and with help. Each hint is
// shown in the player's window, or else in another that has picked up the same attempt.
fn scores_after(steps: [Step], hints_elsewhere: Bool) -> (Size?, Size?) {
  puzzle = courier_puzzle()
  var player = App.new(puzzle)
  player.play(:slide(2, 1))
  player.perform(:undo)

  var other = App.new(puzzle, player.keeper.book)
  for step in steps {
    match step {
      :move => player.play(:slide(2, 1 - player.game.crossing.carts[2].depth))
      :undo => player.perform(:undo)
      :restart => player.perform(:restart)
      :reopen => player = App.new(puzzle, player.keeper.book)
      :hint => {
        edit asker = if hints_elsewhere { other } else { player }
        asker.perform(:put_back)
        asker.perform(:hint)
        asker.wait()
        player.catch_up(copy asker.keeper.book, Moment.epoch())
      }
    }

    if player.hand_over_play() is not none { other = App.new(puzzle, player.keeper.book) }
  }

  while player.game.moves_made() > 0 { player.perform(:undo) }
  for move in courier_solution() { player.play(move) }
  kept = player.keeper.book.entry_for(puzzle) else panic("it has been played")
  (kept.best_alone?.size, kept.best_with_help?.size)
}

test "help counts the same whichever window showed it" {
  steps = List.filled_by(5, _ => each(Step.all))
  expect scores_after(steps, hints_elsewhere: true) == scores_after(steps, hints_elsewhere: false)
}

test "a hint's search has a limit of 2,000,000 positions, in each jam" {
  var state = App.new(generator.generate(:gentle, 1))
  state.perform(each(Command.put_back, :restart, :new_jam(:same)))
  state.wait()
  expect state.max_hint_positions == 2_000_000
}

test "after any detour, hints count down one by one until the jam is cleared" {
  number: u32 = each(1, 2, 3, 4, 5, 6)
  var state = App.new(generator.generate(:gentle, number)), rng = random.new(number)
  for _ in 0..100 {
    state.perform(random_command(edit rng))
    state.wait()
  }

  // Driving off every cart that can go is the usual way into a dead end.
  for index, each in state.shown_carts() {
    state.perform(:choose(index))
    for _ in 0..4 { state.perform(:roll(each.heading)) }
  }

  var to_go: Int? = none
  while not state.game.crossing.is_cleared() {
    state.perform(:put_back)
    state.perform(:hint)
    state.wait()
    if state.notice is :hint(hint) {
      expect to_go is none or to_go == hint.moves_to_go
      to_go = hint.moves_to_go - 1
      state.perform(:hint)
    } else {
      expect state.notice is :dead_end and to_go is none and state.game.moves_made() > 0
      state.perform(:undo)
    }
  }

  expect to_go == 0
}

test "an answer that comes after its job was called off or replaced changes nothing" {
  var state = App.new(generator.generate(:gentle, 1))
  state.perform(:hint)
  state.wait()
  state.perform(:hint)

  state.perform(each(Command.hint, :new_jam(:same)))
  late = jobs.run(state.job else panic("it asked for nothing"))
  state.perform(:put_back)
  state.perform(:undo)
  state.perform(each(Command.put_back, :hint, :new_jam(:harder)))

  before = copy state
  state.finish_job(late)
  expect state == before
}
