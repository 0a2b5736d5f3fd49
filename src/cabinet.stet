// A cabinet with a job in it, and what the operator has done to keep an eye on that job.
import ./job { Job, Run }
import ./machine { Lamps, Row, is_done_after, lamps_after, row_count }

// A finished job stays on show for this long, so that the operator can see how it ended.
const unloading_minutes = 3

// The lamps as they were when the job had run for `age` minutes.
pub data FrozenCopy { lamps: Lamps, age: Size }

// What the copy has done for one job, in the job's own minutes. This outlasts the copy.
pub data CopyHistory {
  last_frozen_at: Size? = none,
  // When the lamps first came back to a frozen copy, and so the job got its mark.
  matched_at: Size? = none,
}

pub type Cabinet {
  pub readonly run: Run,
  pub readonly frozen: FrozenCopy? = none,
  pub readonly copy_history: CopyHistory = CopyHistory {},
  pub readonly is_dimmed: [Bool; row_count] = [false; row_count],
  pub readonly minutes_unloading: Size = 0,
}
  // The time on show is counted from the minute that the job finishes.
  claim @run.has_finished() or @minutes_unloading == 0
  // The copy is a pattern that this job really showed.
  claim if @frozen is some(frozen) {
    frozen.age <= @run.age
      and @copy_history.last_frozen_at == frozen.age
      and frozen.lamps == lamps_after(@run.job.program, @run.job.start, frozen.age)
  }
  // A working job is never called a loop.
  claim if @copy_history.matched_at is not none { @run.job.fate is :loops(_, _) }
  // No repeat of the copy is missed.
  claim if @frozen is some(frozen) and @copy_history.matched_at is none {
    every age in frozen.age + 1..@run.age + 1 {
      lamps_after(@run.job.program, @run.job.start, age) != frozen.lamps
    }
  }
  // The mark appears only when every lamp matches the copy, so it can't give a fate away sooner.
  // Once it's there, it stays, and keeps the minute of that first match.
  claim every method {
    if (old @copy_history).matched_at is none
        and @run.age > old @run.age
        and @frozen?.lamps == @run.lamps {
      @copy_history.matched_at == @run.age
    } else {
      @copy_history.matched_at == (old @copy_history).matched_at
    }
  }

pub fn Cabinet.new(take job: Job) -> Cabinet { Cabinet { run: Run.new(job) } }

pub fn Cabinet.is_running(self) -> Bool {
  claim result == not is_done_after(@run.job.program, @run.job.start, @run.age)

  not @run.has_finished()
}

pub fn Cabinet.has_repeated(self) -> Bool { @copy_history.matched_at is not none }

pub fn Cabinet.is_unloaded(self) -> Bool {
  not @is_running() and @minutes_unloading >= unloading_minutes
}

// How long ago the job came in. Unlike the job's age, this counts its time on show.
pub fn Cabinet.minutes_occupied(self) -> Int { @run.age + @minutes_unloading }

// Lets a minute pass, and returns whether the job finished in it.
pub fn Cabinet.advance(edit self) -> Bool {
  claim @run.job == old @run.job and @frozen == old @frozen and @is_dimmed == old @is_dimmed
  claim @run.age == old @run.age + if (old self).is_running() { 1 } else { 0 }
  claim result == ((old self).is_running() and not @is_running())
  claim @minutes_unloading == old @minutes_unloading + if (old self).is_running() { 0 } else { 1 }

  if not @is_running() {
    @minutes_unloading += 1
    return false
  }

  @run.step()
  if @frozen is some(frozen) and frozen.lamps == @run.lamps {
    proof machine.repeat_means_endless(@run.job.program, @run.job.start, frozen.age, @run.age)
    if @copy_history.matched_at is none { @copy_history.matched_at = @run.age }
  }

  @run.has_finished()
}

pub fn Cabinet.freeze(edit self) {
  claim @run == old @run and @frozen == FrozenCopy { lamps: @run.lamps, age: @run.age }

  @frozen = FrozenCopy { lamps: @run.lamps, age: @run.age }
  @copy_history.last_frozen_at = @run.age
}

pub fn Cabinet.discard_copy(edit self) { @frozen = none }

pub fn Cabinet.toggle_dimming(edit self, row: Row) { @is_dimmed[row] = not @is_dimmed[row] }
