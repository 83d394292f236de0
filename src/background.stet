// Does the job that the player is waiting for on another thread, so that keys are still answered.
import cores
import tasks
import ./jobs { Finished, Job }

// Woken when another task has something for the screen.
pub const news = tasks.Notify.new()
const job_changed = tasks.Notify.new()

pub shared port Work = Desk { want, unfinished, finish, finished }

pub type Desk { wanted: Job? = none, done: Finished? = none }

pub fn Desk.new() -> Desk { Desk {} }

// Calls off any other job, and forgets its answer.
pub fn Desk.want(edit self, job: Job?) {
  if job == @wanted { return }
  (@wanted, @done) = (job, none)
  job_changed.wake_all()
}

fn Desk.unfinished(self) -> Job? {
  if @done is none { @wanted } else { none }
}

fn Desk.finish(edit self, take finished: Finished) {
  if @wanted != finished.job { return }
  @done = finished
  news.wake_all()
}

pub fn Desk.finished(self) -> Finished? { @done }

// Runs until it's canceled.
pub fn do_jobs() {
  // The first count opens some files, which would otherwise hold up the key for the first job.
  _ = cores.count()

  while job_changed.wait_for_item(() => Work.unfinished()) is :ok(job) {
    // A cancel stops the other thread, and drops what it has done.
    outcome = tasks.cancel_on_wake(job_changed, () => cores.compute(() => jobs.run(job)))
    if outcome is some(finished) { Work.finish(finished) }
  }
}
