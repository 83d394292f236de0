// Saves each play, and fetches what other windows have saved, without holding up the keys for long.
import cores
import tasks
import ./book { Book }
import ./book_file { BookFile }
import ./patience { KeyWaits }
import ./quitting
import ./saver { Saver }
import ./shelf { Store }

// A play may always wait this long, since not even a held key comes as often.
const time_between_keys = 25ms

locked port Threads = cores.Crew<()>

// Keeps the book while `play` runs, which has to end with `quitting.wind_up`. That takes a thread,
// since even under `cores.without_blocking` a rename holds up the other tasks.
pub fn keep_during<R: Copy + Owned>(file: BookFile, play: concurrent fn() -> R) -> R {
  with Threads = cores.Crew<()>.new(max_threads: 1) {
    cores.with_threads(
      Threads,
      () => {
        if not Threads.start(()) { panic("there's no thread to save the book on") }
        play()
      },
      // A signal ends `play`, but mustn't throw away a save that's under way.
      _ => tasks.uncanceled(forever, () => run_saving_thread(file)),
    )
  }
}

fn run_saving_thread(take file: BookFile) {
  failure = saver.keep_up(edit file)
  quitting.make_last_save(edit file, failure)
}

// Asks for what other windows have saved, and waits for it unless an earlier update is in the way.
// While saving fails, the thread's own retries do that.
pub fn refresh() {
  if Store.condition().saving is :failing { return }
  if Saver.ask_for_update() { wait_briefly(0ms, () => Saver.is_idle()) }
}

// Returns at once, unless the play before this one hasn't been saved yet.
pub fn save(play: Book) {
  Store.add_play(play)
  _ = Saver.ask_for_update()
  wait_briefly(time_between_keys, () => not Store.holds_up_play())
  Store.fall_behind()
}

fn wait_briefly(at_least: Duration, is_done: nonblocking fn() -> Bool) {
  began = Clock.monotonic()
  _ = saver.update_ended.wait_until(max(KeyWaits.left_at(began), at_least), is_done)
  KeyWaits.spend(began, Clock.monotonic())
}
