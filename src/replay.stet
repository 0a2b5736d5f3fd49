// A job from the morning report, run again so that the player can study it. Every minute here is
// the job's own, counted from 0 at its admission.
import ./cabinet { FrozenCopy }
import ./job { Job, Run }
import ./machine { Lamps, Row, is_done_after, lamps_after, never_finishes, row_count }
import ./night { Entry }
import ./speed { Speed }

pub type Replay {
  pub readonly entry: Entry,
  // The lamps in every minute, since the machine can't step backwards.
  history: List<Lamps>,
  pub readonly minute: Size,
  pub readonly is_playing: Bool = false,
  pub speed: Speed,
  pub readonly charted_row: Row,
  // The replay's own copy. What the night's copy did is in `entry`.
  pub readonly frozen: FrozenCopy? = none,
  // The minute in which that copy's pattern first came back, and so the job got its mark.
  pub readonly matched_at: Size? = none,
}
  // No key can lead to other lamps than the job's own.
  claim every minute in 0..@history.size { @history[minute] == lamps_of(@entry.run.job, minute) }
  claim is_last_minute(@entry.run, @history.size - 1)
  claim @minute < @history.size
  // Play stops at the end.
  claim if @is_playing { @minute < @history.size - 1 }
  // Nothing that's done here changes what the night did, or what became of its copy.
  claim every method { @entry == old @entry }
  // The copy has the job's lamps at the minute that it names.
  claim if @frozen is some(frozen) {
    frozen.age < @history.size and frozen.lamps == lamps_of(@entry.run.job, frozen.age)
  }
  // A mark names a true repeat of the present copy.
  claim if @matched_at is some(minute) { is_repeat(@entry.run.job, @frozen, minute) }
  // A working job is never called a loop.
  claim if @matched_at is not none { never_finishes(@entry.run.job.program, @entry.run.job.start) }
  // A repeat is never on show without the mark.
  claim if is_repeat(@entry.run.job, @frozen, @minute) { @matched_at is not none }

spec fn lamps_of(job: Job, minute: Int) -> Lamps { lamps_after(job.program, job.start, minute) }

spec fn is_repeat(job: Job, frozen: FrozenCopy?, minute: Int) -> Bool {
  frozen is some(held) and minute != held.age and lamps_of(job, minute) == lamps_of(job, held.age)
}

spec fn is_between(minute: Int, from: Int, to: Int) -> Bool {
  from <= minute <= to or to <= minute <= from
}

// The copy stays, and so does a mark. Otherwise the first repeat on the way gives the mark.
spec fn keeps_watch(before: Replay, after: Replay) -> Bool {
  if after.frozen != before.frozen { return false }
  if before.matched_at is not none { return after.matched_at == before.matched_at }
  reached = after.matched_at else after.minute
  is_between(reached, before.minute, after.minute) and every minute: Int {
    if is_between(minute, before.minute, reached) {
      is_repeat(before.entry.run.job, before.frozen, minute) == (after.matched_at == minute)
    }
  }
}

// Whether a replay ends at this minute. A working job's ends at its finish. A loop's ends one whole
// loop after its first repeat or the opening minute, whichever is later.
spec fn is_last_minute(opening: Run, minute: Int) -> Bool {
  match opening.job.fate {
    :finishes(length) => minute == length
    :loops(lead_in, period) => minute == max(lead_in + 2 * period, opening.age + period)
  }
}

pub fn Replay.new(take entry: Entry, speed: Speed) -> Replay {
  claim result.entry == entry and result.minute == entry.run.age
  claim not result.is_playing and result.speed == speed
  claim result.frozen is none and result.matched_at is none

  // It opens on the lamps that the cabinet last showed.
  claim result.lamps_at(result.minute) == entry.run.lamps

  job = entry.run.job
  var history = List<Lamps>(), lamps = job.start
  for minute in 0..last_minute_of(entry.run) + 1 {
    invariant history.size == minute and lamps == lamps_of(job, minute)

    history.push(lamps)
    lamps = job.program.step(lamps)
  }

  Replay { minute: entry.run.age, charted_row: job.program.goal.first_row(), entry, history, speed }
}

// A loop's replay goes round at least twice, so that each of the loop's patterns comes back.
fn last_minute_of(run: Run) -> Size {
  match run.job.fate {
    :finishes(length) => length
    :loops(lead_in, period) => max(lead_in + period, run.age) + period
  }
}

pub fn Replay.last_minute(self) -> Size {
  claim is_last_minute(@entry.run, result)

  @history.size - 1
}

pub fn Replay.lamps_at(self, minute: Size) -> Lamps {
  require minute <= @last_minute()

  claim result == lamps_of(@entry.run.job, minute)

  @history[minute]
}

pub fn Replay.shows_finish(self) -> Bool {
  claim result == is_done_after(@entry.run.job.program, @entry.run.job.start, @minute)

  @entry.run.job.fate == :finishes(@minute)
}

// Pauses at that minute, or at the nearer end. This goes a minute at a time, so that a jump can't
// carry the copy past a repeat.
pub fn Replay.go_to(edit self, minute: Int) {
  claim @minute == minute.clamp(0, @last_minute()) and not @is_playing
  claim keeps_watch(old self, self)

  target = minute.clamp(0, @last_minute())
  @is_playing = false
  while @minute != target {
    invariant is_between(@minute, old @minute, target) and keeps_watch(old self, self)

    @step_to(@minute + (target - @minute).sign())
  }
}

fn Replay.step_to(edit self, minute: Size) {
  require minute <= @last_minute(), (minute - @minute).abs() == 1

  claim @minute == minute and keeps_watch(old self, self)
  claim @is_playing == (old @is_playing and minute < @last_minute())

  if minute == @last_minute() { @is_playing = false }
  @minute = minute

  // Even a working job matches its copy in the minute that was frozen, so that's no repeat.
  if @frozen is some(frozen) and minute != frozen.age and @history[minute] == frozen.lamps {
    spec job = @entry.run.job
    proof machine.repeat_means_endless(
      job.program,
      job.start,
      min(minute, frozen.age),
      max(minute, frozen.age),
    )
    if @matched_at is none { @matched_at = minute }
  }
}

// At the end, there's nothing left to play.
pub fn Replay.toggle_play(edit self) {
  claim keeps_watch(old self, self)

  @is_playing = not @is_playing and @minute < @last_minute()
}

pub fn Replay.play_minute(edit self) {
  require @is_playing

  claim @minute == old @minute + 1 and @is_playing == (@minute < @last_minute())
  claim keeps_watch(old self, self)

  @step_to(@minute + 1)
}

pub fn Replay.freeze(edit self) {
  claim @minute == old @minute and @is_playing == old @is_playing
  claim if @shows_finish() {
    identical(self, old self)
  } else {
    @frozen?.age == @minute and @matched_at is none
  }

  if @shows_finish() { return }
  @frozen = FrozenCopy { lamps: @history[@minute], age: @minute }
  @matched_at = none
}

// Charts that row, or the nearer of A and E.
pub fn Replay.chart(edit self, row: Int) {
  claim keeps_watch(old self, self)

  @charted_row = row.clamp(0, row_count - 1)
}

// Wherever a copy was frozen, and wherever the player has gone since, End and then Home leave the
// job marked if the copy is from inside its loop, and unmarked if it isn't.
pub proof fn every_good_copy_can_match(replay: Replay, frozen: FrozenCopy) {
  require replay.frozen == frozen

  spec job = replay.entry.run.job

  claim (after_end_and_home(replay).matched_at is not none)
    == (job.fate is :loops(lead_in, _) and frozen.age >= lead_in)

  if job.fate is :loops(lead_in, period) {
    // The pattern is there a loop later, or in the replay's last loop, a loop earlier.
    spec is_late = frozen.age + period > replay.last_minute()
    spec twin = if is_late { frozen.age - period } else { frozen.age + period }
    machine.when_lamps_return(job.program, job.start, lead_in, period, min(frozen.age, twin))
    prove if frozen.age >= lead_in { is_repeat(job, frozen, twin) }
  }
}

fn after_end_and_home(take replay: Replay) -> Replay {
  replay.go_to(replay.last_minute())
  replay.go_to(0)
  replay
}

// Why the night's copy did or didn't catch a loop.
pub type CopyOutcome =
  | matched(at: Size)
  | never_frozen
  | frozen_too_early(at: Size)
  | given_up(frozen_at: Size, match_due_at: Size)

// Returns none for a working job, which no copy could have matched.
pub fn copy_outcome(entry: Entry) -> CopyOutcome? {
  spec job = entry.run.job
  spec copy_history = entry.copy_history

  claim match result {
    none => job.fate is :finishes(_)
    some(:matched(at)) => copy_history.matched_at == at
    some(:never_frozen) => copy_history.matched_at is none and copy_history.last_frozen_at is none
    some(:frozen_too_early(at)) | some(:given_up(at, _)) =>
      copy_history.matched_at is none and copy_history.last_frozen_at == at
  }

  // However long the player had waited, that pattern would never have come back.
  claim if result is some(:frozen_too_early(at)) {
    every later: Int {
      if later > at { lamps_of(job, later) != lamps_of(job, at) }
    }
  }

  // That pattern would have come back on that very minute, and no sooner.
  claim if result is some(:given_up(at, due_at)) {
    at < due_at
      and lamps_of(job, due_at) == lamps_of(job, at)
      and every later in at + 1..due_at { lamps_of(job, later) != lamps_of(job, at) }
  }

  :loops(lead_in, period) = entry.run.job.fate else return none
  if entry.copy_history.matched_at is some(minute) { return :matched(minute) }
  frozen_at = entry.copy_history.last_frozen_at else return :never_frozen
  proof machine.when_lamps_return(job.program, job.start, lead_in, period, frozen_at)
  if frozen_at < lead_in { return :frozen_too_early(frozen_at) }
  :given_up(frozen_at, frozen_at + period)
}
