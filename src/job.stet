// A job is a program whose fate is known. The only way to make one is to run the program until it
// finishes or repeats.
import ./kinds { Kind }
import ./machine {
  Lamps, Program, has_no_repeat_before, is_done_after, is_unfinished_before, lamps_after,
  never_finishes,
}

// Times are in minutes, and a job takes one step each minute.
pub type Fate = finishes(length: Size) | loops(lead_in: Size, period: Size)

pub type Job {
  pub readonly kind: Kind,
  pub readonly program: Program,
  pub readonly start: Lamps,
  pub readonly fate: Fate,
}
  // A job that's said to finish does so on that very minute, and no sooner.
  claim if @fate is :finishes(length) {
    length > 0
      and is_done_after(@program, @start, length)
      and is_unfinished_before(@program, @start, length)
  }
  // A job that's said to loop never finishes, and comes back to the same lamps after its period.
  claim if @fate is :loops(lead_in, period) {
    period > 0
      and never_finishes(@program, @start)
      and lamps_after(@program, @start, lead_in) == lamps_after(@program, @start, lead_in + period)
  }
  // No pattern comes back before then, so the loop is no shorter and begins no sooner.
  claim if @fate is :loops(lead_in, period) {
    has_no_repeat_before(@program, @start, lead_in + period)
  }

// Runs the program to establish its fate. Returns none if it has nothing to do, or if it has
// neither finished nor repeated after `max_minutes`.
pub fn Job.from_trial(kind: Kind, program: Program, start: Lamps, max_minutes: Size) -> Job? {
  claim if result is some(job) {
    job.kind == kind and job.program == program and job.start == start
  }

  claim if result?.fate is some(:finishes(length)) { length <= max_minutes }

  if program.goal.is_met(start) { return none }
  var seen = List<Lamps>(), lamps = start
  while seen.size < max_minutes {
    invariant lamps == lamps_after(program, start, seen.size)

    // `seen` is the whole history, so finding the lamps in it is a true repeat.
    invariant every minute in 0..seen.size { seen[minute] == lamps_after(program, start, minute) }

    // The trial stops at the first repeat.
    invariant has_no_repeat_before(program, start, seen.size + 1)

    // The goal hasn't been met yet, so the first time that it is gives the length.
    invariant is_unfinished_before(program, start, seen.size + 1)

    seen.push(lamps)
    lamps = program.step(lamps)
    if program.goal.is_met(lamps) {
      return Job { kind, program, start, fate: :finishes(seen.size) }
    }

    if seen.find(lamps) is some(lead_in) {
      proof machine.repeat_means_endless(program, start, lead_in, seen.size)
      return Job { kind, program, start, fate: :loops(lead_in, seen.size - lead_in) }
    }
  }

  none
}

// A job that has been running for `age` minutes.
pub type Run { pub readonly job: Job, pub readonly age: Size, pub readonly lamps: Lamps }
  claim @lamps == lamps_after(@job.program, @job.start, @age)
  claim if @job.fate is :finishes(length) { @age <= length }

pub fn Run.new(take job: Job) -> Run {
  claim result.job == job and result.age == 0

  Run { lamps: job.start, job, age: 0 }
}

// This goes by the lamps alone, as the operator has to.
pub fn Run.has_finished(self) -> Bool {
  claim result == (@job.fate is :finishes(length) and @age == length)

  @job.program.goal.is_met(@lamps)
}

pub fn Run.step(edit self) {
  require not @has_finished()

  claim @job == old @job and @age == old @age + 1

  @lamps = @job.program.step(@lamps)
  @age += 1
}

// If a job shows the same lamps at two different times, it's one that loops.
pub proof fn repeat_means_loop(earlier: Run, later: Run) {
  require earlier.job == later.job, earlier.age < later.age, earlier.lamps == later.lamps

  claim later.job.fate is :loops(_, _)

  machine.repeat_means_endless(later.job.program, later.job.start, earlier.age, later.age)
}
