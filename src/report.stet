// What the morning report says. This is where the player learns each job's fate.
import ./job { Job, Run }
import ./machine { is_done_after, is_unfinished_before, never_finishes }
import ./night { Entry, Night, cabinet_count }

// How close a job was to finishing.
pub type Closeness = short_by(minutes: Size) | endless(period: Size)

pub fn closeness(run: Run) -> Closeness {
  // It would have finished in just that many more minutes, and no sooner.
  claim if result is :short_by(minutes) {
    is_done_after(run.job.program, run.job.start, run.age + minutes)
      and is_unfinished_before(run.job.program, run.job.start, run.age + minutes)
  }

  claim if result is :endless(period) {
    never_finishes(run.job.program, run.job.start)
      and run.job.fate is :loops(_, actual)
      and period == actual
  }

  match run.job.fate {
    :finishes(length) => :short_by(length - run.age)
    :loops(_, period) => :endless(period)
  }
}

pub data Report {
  score: Size,
  // What the same jobs earn if nothing is ever canceled.
  idle_score: Size,
  // What they earn if every loop is canceled on sight.
  seer_score: Size,
  finished: List<Entry>,
  canceled: List<Entry>,
  still_running: List<Entry>,
}

// `jobs` is the night's whole queue, as it was dealt.
pub fn Report.new(played: Night, jobs: [Job]) -> Report {
  claim result.score == played.score
  claim result.canceled == played.log.filter(entry => entry.ending is :canceled)
  claim result.finished == played.log.filter(entry => entry.ending is :finished)

  // A job that's running at dawn is reported as it then was, with what the copy had done for it.
  claim every entry in result.still_running {
    played.cabinets[entry.place] is some(cabinet)
      and cabinet.is_running()
      and entry.run == cabinet.run
      and entry.copy_history == cabinet.copy_history
      and entry.ending is :met_dawn
  }

  // The screen says "earned" of a job that has no minutes left, so a canceled one must have some.
  claim every entry in result.canceled { closeness(entry.run) != :short_by(0) }

  var still_running = List<Entry>()
  for place, occupant in played.cabinets {
    if occupant is some(cabinet) and cabinet.is_running() {
      still_running.push(Entry.new(played.minute, place, cabinet, :met_dawn))
    }
  }

  Report {
    score: played.score,
    idle_score: score_of(:idler, jobs),
    seer_score: score_of(:seer, jobs),
    finished: played.log.filter(entry => entry.ending is :finished),
    canceled: played.log.filter(entry => entry.ending is :canceled),
    still_running,
  }
}

type Rival = idler | seer

// Plays a whole night as one of the operators that the player is measured against.
fn score_of(rival: Rival, jobs: [Job]) -> Size {
  var shift = Night.new(copy jobs)
  while not shift.is_over() {
    if rival is :seer { cancel_loops(edit shift) }
    shift.advance()
  }

  shift.score
}

fn cancel_loops(edit shift: Night) {
  for place in 0..cabinet_count {
    while shift.cabinets[place]?.run.job.fate is some(:loops(_, _)) { shift.cancel(place) }
  }
}

pub table Rank | title: Str {
  menace       | "Worse than an empty chair"
  sleeper      | "Asleep at the console"
  trainee      | "Trainee"
  operator     | "Night operator"
  senior       | "Senior operator"
  oracle       | "Halting oracle"
}

pub fn Report.rank(self) -> Rank {
  if @score < @idle_score { return :menace }
  if @score == @idle_score { return :sleeper }
  if @score * 100 >= @seer_score * 75 { return :oracle }
  if @score * 100 >= @seer_score * 60 { return :senior }
  if @score * 100 >= @seer_score * 45 { :operator } else { :trainee }
}
