// What each key does, however the terminal sends it.
import extra/tui
import ./app { BookCommand, Command }

// What an event is taken for, whichever page is showing.
pub type Press =
  | quit
  | missed_quit     // such as Ctrl-Q, which doesn't quit
  | interrupt       // which term_ui handles
  | for_terminal    // redrawing and suspending, which it handles too
  | plain(tui.Key)  // with any letter in lower case
  | other_key
  | not_a_key

pub fn press_of(event: tui.Event) -> Press {
  match event {
    :key(:char('q' | 'Q'), mods) => if mods is :plain { :quit } else { :missed_quit }
    :key(:char('c'), :ctrl) => :interrupt
    :key(:char('l' | 'z'), :ctrl) => :for_terminal
    // Some terminals send Backspace as Ctrl-H, and an Enter that's typed ahead arrives as Ctrl-J.
    :key(:char('h'), :ctrl) => :plain(:backspace)
    :key(:char('j'), :ctrl) => :plain(:enter)
    :key(:char(letter), :plain) => :plain(:char(letter.lower_ascii()))
    :key(key, :plain) => :plain(key)
    :key(_, _) => :other_key
    else => :not_a_key
  }
}

// Whether the player is trying to leave. While the rules are showing, q only closes them.
pub fn Press.is_way_out(self, shows_rules: Bool) -> Bool {
  self is :interrupt or (self is :quit | :missed_quit and not shows_rules)
}

pub fn Press.closes_rules(self) -> Bool { self is not :interrupt | :for_terminal | :not_a_key }

pub fn Press.game_command(self) -> Command? {
  :plain(key) = self else return none
  match key {
    :char(digit) if digit is '1'..='9' => :choose(Int(digit) - Int('1'))
    :tab => :choose_next
    :left => :roll(:left)
    :right => :roll(:right)
    :up => :roll(:up)
    :down => :roll(:down)
    :char(' ') | :enter => :stop
    :escape => :put_back
    :char('u') | :backspace => :undo
    :char('h') => :hint
    :char('r') => :restart
    :char('n') => :new_jam(:same)
    :char('+' | '=') => :new_jam(:harder)
    :char('-') => :new_jam(:easier)
    :char('b') => :open_book
    :char('?') => :toggle_rules
    else => none
  }
}

// The book's list takes the keys that move its choice.
pub fn Press.book_command(self) -> BookCommand? {
  match self {
    :plain(:enter) => :open_chosen
    :plain(:escape | :char('b')) => :close
    else => none
  }
}
