// A cabinet with a job in it.
import ./job { Job, Run }

// A finished job stays on show for this long, so that the operator can see how it ended.
const unloading_minutes = 3

pub type Cabinet { pub readonly run: Run, minutes_unloading: Size = 0 }

pub fn Cabinet.new(take job: Job) -> Cabinet { Cabinet { run: Run.new(job) } }

pub fn Cabinet.is_running(self) -> Bool { not @run.has_finished() }

pub fn Cabinet.is_unloaded(self) -> Bool {
  not @is_running() and @minutes_unloading >= unloading_minutes
}

// Lets a minute pass, and returns whether the job finished in it.
pub fn Cabinet.advance(edit self) -> Bool {
  claim @run.job == old @run.job
  claim @run.age == old @run.age + if (old self).is_running() { 1 } else { 0 }
  claim result == ((old self).is_running() and not @is_running())

  if not @is_running() {
    @minutes_unloading += 1
    return false
  }

  @run.step()
  @run.has_finished()
}
