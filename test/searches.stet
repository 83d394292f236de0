// Compares the search with a plain one on the jams that players get, of 5 to 8 carts. It's a script
// because tests aren't optimized, and this would take minutes as one.
import random
import /src/generator
import /src/jam { Jam }
import /src/rating { Rating }
import /src/solver
import ./plain

const jams_per_rating = 4
const walks_per_jam = 30

// A position on a walk is skipped if it needs a longer search than this. A jam's start never is.
const max_positions = 5000

type Tally { plans: Int = 0, dead_ends: Int = 0 }

fn Tally.compare(edit self, crossing: Jam, where_from: Str) {
  match solver.solve(crossing, max_positions) {
    :plan(moves) => {
      if plain.search(crossing, moves.size) != :shortest(moves.size) {
        panic("{where_from} has a plan of under {moves.size} moves")
      }

      @plans += 1
    }
    :dead_end => {
      if plain.search(crossing) is :shortest(_) { panic("{where_from} isn't a dead end") }
      @dead_ends += 1
    }
    :ran_out => {}
  }
}

// Makes random moves. Driving off a cart too soon is the usual way into a dead end, so it likes to.
fn wander(take crossing: Jam, edit rng: random.Rng) -> Jam {
  for _ in 0..rng.between(1, 200) {
    options = plain.legal_moves(crossing)
    if options.is_empty() { break }

    exit = if rng.below(4) == 0 {
      options.find_where(((move, _)) => move is :leave(_))
    } else {
      none
    }

    crossing = options[exit else rng.below(options.size)].1
  }

  crossing
}

fn main() {
  for wanted in Rating.all {
    var tally = Tally {}
    for number in u32(1)..=jams_per_rating {
      puzzle = generator.generate(wanted, number)
      if plain.search(puzzle.start, puzzle.shortest) != :shortest(puzzle.shortest) {
        panic("the shortest solution of {wanted} {number} isn't {puzzle.shortest} moves")
      }

      var rng = random.new(number)
      for walk in 0..walks_per_jam {
        tally.compare(wander(puzzle.start, edit rng), "{wanted} {number}, after walk {walk},")
      }
    }

    Log.line("{wanted}: {tally.plans} plans and {tally.dead_ends} dead ends")
    if tally.plans < 10 or tally.dead_ends < 10 {
      panic("too few {wanted} positions were compared")
    }
  }
}
