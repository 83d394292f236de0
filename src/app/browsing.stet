// Choosing a jam in the open book.
part of app

// The open book. Its lines are fixed when it opens, so that another window can't shift the choice.
pub data Reading { lines: List<Frozen<Entry>>, chosen: Size = 0 }

pub type BookCommand = choose_line(Size) | open_chosen | close

// Does nothing unless the book is open.
pub fn App.browse(edit self, command: BookCommand) {
  // Only opening a jam touches the game, and nothing here is play.
  claim if command is :open_chosen
      and old @reading is some(was)
      and was.lines.get(was.chosen) is some(chosen) {
    @game.puzzle == chosen.puzzle and has_just_opened(self) and @reading is none
  } else {
    identical(self, App { ..old self, reading: @reading })
  }

  claim if command is :close { @reading is none }
  claim identical(@keeper.book, old @keeper.book)

  edit reading = @reading else return
  match command {
    :choose_line(index) => reading.chosen = index
    :open_chosen => if reading.lines.get(reading.chosen) is some(line) { @open(copy line.puzzle) }
    :close => @reading = none
  }
}
