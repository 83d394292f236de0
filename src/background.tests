import sim
import ./samples { courier_jam }

with Work = Desk.new()

fn sample_job(choice: u8) -> Job? {
  match choice % 4 {
    0 => none
    1 => :find_hint(courier_jam(), 5)
    2 => :find_hint(courier_jam(), 1000)
    else => :make_jam(:gentle, 1)
  }
}

test "only the job that's wanted is answered, however the player and the worker take turns" (
  choices: [u8; 6],
) {
  simulate(
    () => tasks.cancel_when(() => {
      for choice in choices {
        job = sample_job(choice)
        Work.want(job)
        _ = tasks.sleep(1ms * (choice / 64))
        expect Work.finished() is none or Work.finished()?.job == job
      }

      last = sample_job(2) else panic("it's a search")
      Work.want(last)
      expect news.wait_until(() => Work.finished() is not none)
      expect Work.finished() == jobs.run(last)
    }, do_jobs)
  )
}

test "a job that's called off is forgotten, and done afresh if it's wanted again" {
  job: Job = :find_hint(courier_jam(), 1000)
  Work.want(job)
  Work.finish(jobs.run(job))
  Work.want(job)
  expect Work.finished() is not none and Work.unfinished() is none

  Work.want(none)
  Work.finish(jobs.run(job))
  expect Work.finished() is none

  Work.want(job)
  expect Work.finished() is none and Work.unfinished() == job
}
