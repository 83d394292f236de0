// Work that can be slow. A job holds all that it needs, so it can be done away from the game.
import ./book { Book, JamName, name_of }
import ./generator { Puzzle }
import ./jam { Jam }
import ./rating { Rating }
import ./solver { Outcome }

pub type Job =
  | find_hint(Jam, max_positions: Size)
  | make_jam(Rating, number: u32)
  | reopen(Puzzle)  // a jam from the book, which takes no time but arrives as a new one does

pub type Answer = searched(Outcome) | made(Puzzle)

// An answer stays with its job, so it can't be taken for the answer to another.
pub type Finished { pub readonly job: Job, pub readonly answer: Answer }
  claim match @job {
    :find_hint(crossing, max_positions) => solver.solve(crossing, max_positions) returns _
      and @answer == :searched(solver.solve(crossing, max_positions))
    :make_jam(wanted, number) => generator.generate(wanted, number) returns _
      and @answer == :made(generator.generate(wanted, number))
    :reopen(puzzle) => @answer == :made(puzzle)
  }

pub fn for_jam(name: JamName, book: Book) -> Job {
  claim result.jam_name() == name

  if book.puzzle_named(name) is some(puzzle) { :reopen(puzzle) } else { :make_jam(name.0, name.1) }
}

// The jam that this job gives, unless it's a search.
pub fn Job.jam_name(self) -> JamName? {
  match self {
    :find_hint(_, _) => none
    :make_jam(wanted, number) => (wanted, number)
    :reopen(puzzle) => name_of(puzzle)
  }
}

pub fn run(job: Job) -> Finished {
  claim result.job == job

  answer: Answer = match job {
    :find_hint(crossing, max_positions) => :searched(solver.solve(crossing, max_positions))
    :make_jam(wanted, number) => :made(generator.generate(wanted, number))
    :reopen(puzzle) => :made(puzzle)
  }

  Finished { job, answer }
}
