// A job from the morning report, run again so that the player can study it. Every minute here is
// the job's own, counted from 0 at its admission.
import ./job { Run }
import ./machine { Lamps, Row, row_count }
import ./night { Entry }
import ./speed { Speed }

pub type Replay {
  pub readonly entry: Entry,
  // The lamps in every minute, since the machine can't step backwards.
  history: List<Lamps>,
  pub readonly minute: Size,
  pub readonly is_playing: Bool = false,
  pub speed: Speed,
  pub readonly charted_row: Row,
}

pub fn Replay.new(take entry: Entry, speed: Speed) -> Replay {
  job = entry.run.job
  var history = List<Lamps>(), lamps = job.start
  for _ in 0..last_minute_of(entry.run) + 1 {
    history.push(lamps)
    lamps = job.program.step(lamps)
  }

  Replay { minute: entry.run.age, charted_row: job.program.goal.first_row(), entry, history, speed }
}

// A loop's replay has its first repeat, and one whole loop after the minute that it opens at.
fn last_minute_of(run: Run) -> Size {
  match run.job.fate {
    :finishes(length) => length
    :loops(lead_in, period) => max(lead_in, run.age) + period
  }
}

pub fn Replay.last_minute(self) -> Size { @history.size - 1 }

pub fn Replay.lamps_at(self, minute: Size) -> Lamps {
  require minute <= @last_minute()

  @history[minute]
}

pub fn Replay.shows_finish(self) -> Bool { @entry.run.job.fate == :finishes(@minute) }

// Pauses at that minute, or at the nearer end.
pub fn Replay.go_to(edit self, minute: Int) {
  @minute = minute.clamp(0, @last_minute())
  @is_playing = false
}

// At the end, there's nothing left to play.
pub fn Replay.toggle_play(edit self) { @is_playing = not @is_playing and @minute < @last_minute() }

pub fn Replay.play_minute(edit self) {
  require @is_playing

  @minute += 1
  @is_playing = @minute < @last_minute()
}

// Charts that row, or the nearer of A and E.
pub fn Replay.chart(edit self, row: Int) { @charted_row = row.clamp(0, row_count - 1) }

// Why the copy did or didn't catch a loop.
pub type CopyOutcome =
  | matched(at: Size)
  | never_frozen
  | frozen_too_early(at: Size)
  | given_up(frozen_at: Size, match_due_at: Size)

// Returns none for a working job, which no copy could have matched.
pub fn copy_outcome(entry: Entry) -> CopyOutcome? {
  :loops(lead_in, period) = entry.run.job.fate else return none
  if entry.copy_history.matched_at is some(minute) { return :matched(minute) }
  frozen_at = entry.copy_history.last_frozen_at else return :never_frozen
  if frozen_at < lead_in { return :frozen_too_early(frozen_at) }
  :given_up(frozen_at, frozen_at + period)
}
