// An entry for each jam that has been played.
import ./entry { Attempt, Entry, keeps_scores }
import ./generator { Puzzle }
import ./rating { Rating }

pub type JamName = (Rating, u32)

// The entries are shared, since the book is copied several times for each key.
pub type Book { pub readonly entries: Map<JamName, Frozen<Entry>> = Map() }
  claim every name, kept in @entries { name == name_of(kept.puzzle) }

pub fn name_of(puzzle: Puzzle) -> JamName { (puzzle.rating(), puzzle.number) }

// Whether no jam has left the book, and no score has got worse.
pub spec fn loses_nothing(before: Book, after: Book) -> Bool {
  every name, _ in before.entries { keeps(after, before, name) }
}

spec fn keeps(book: Book, other: Book, name: JamName) -> Bool {
  was = other.entries.get(name) else return true
  book.entries.get(name) is some(now)
    and (now.puzzle != was.puzzle or keeps_scores(now.value, was.value))
}

pub fn Book.new() -> Book { Book {} }

pub fn Book.entry_for(self, puzzle: Puzzle) -> Frozen<Entry>? {
  kept = try @entries.get(name_of(puzzle))
  if kept.puzzle == puzzle { kept } else { none }
}

pub fn Book.lists_help_for(self, puzzle: Puzzle, attempt: Attempt) -> Bool {
  @entry_for(puzzle) is some(kept) and kept.lists_help_for(attempt)
}

pub fn Book.puzzle_named(self, name: JamName) -> Puzzle? { @entries.get(name)?.puzzle }

// Adding something twice changes nothing, so a save that may have worked can be tried again.
pub fn Book.add(edit self, take added: Frozen<Entry>) {
  claim loses_nothing(old self, self)
  claim @entries.get(name_of(old added.puzzle)) is some(now)
    and now.puzzle == old added.puzzle
    and keeps_scores(now.value, old added.value)

  // The entry is this one, merged with any that was there, and no other jam's changes.
  claim @entries.get(name_of(old added.puzzle)) is some(now)
    and now.value
      == if (old self).entry_for(old added.puzzle) is some(kept) {
        kept.merged_with(old added.value)
      } else {
        old added.value
      }

  claim every name: JamName {
    name == name_of(old added.puzzle) or identical(@entries.get(name), (old @entries).get(name))
  }

  // If another version of the game made other carts for this name, its moves mean nothing here.
  name = name_of(added.puzzle)
  @entries[name] = if @entry_for(added.puzzle) is some(kept) {
    Frozen.of(kept.merged_with(added.value))
  } else {
    added
  }
}

pub fn Book.add_all(edit self, other: Book) {
  claim loses_nothing(old self, self) and loses_nothing(other, self)

  for _, added in other.entries {
    invariant every name: JamName {
      if _rest.has(name) or not other.entries.has(name) {
        identical(@entries.get(name), (old @entries).get(name))
      } else {
        keeps(self, old self, name) and keeps(self, other, name)
      }
    }

    @add(added)
  }
}

// Whether this has a jam, a better score, a later attempt or help that the other lacks.
pub fn Book.has_more_than(self, other: Book) -> Bool {
  claim result or loses_nothing(self, other)

  @entries.any((name, own) => {
    kept = other.entries.get(name) else return true
    kept.puzzle == own.puzzle and own.has_more_than(kept.value)
  })
}

pub fn Book.played_last(self) -> Frozen<Entry>? {
  @entries.values().max_by(each => each.latest.played_at)
}

pub fn Book.most_recent_first(self) -> List<Frozen<Entry>> {
  @entries.values().sorted_by(each => each.latest.played_at).reversed()
}

// The time to give a play. It's after every other, even if the clock has been put back.
pub fn Book.time_for_play(self, now: Moment) -> Moment {
  claim every _, kept in @entries { kept.latest.played_at <= result }

  last = @played_last() else return now
  max(now, last.latest.played_at + 1us)
}
