// The rules of a night: six cabinets, a queue of jobs, and a log of those that have left.
import ./cabinet { Cabinet, CopyHistory }
import ./job { Job, Run }
import ./machine { Row }

pub const cabinet_count = 6
pub const night_minutes = 8 * 60

pub type Place = Int where 0 <= it < cabinet_count
pub type Minute = Int where 0 <= it <= night_minutes

pub type Ending = finished | canceled | met_dawn

// A job as it was when it ended.
pub data Entry { minute: Minute, place: Place, run: Run, copy_history: CopyHistory, ending: Ending }

pub fn Entry.new(minute: Minute, place: Place, cabinet: Cabinet, ending: Ending) -> Entry {
  Entry { minute, place, run: cabinet.run, copy_history: cabinet.copy_history, ending }
}

pub type Night {
  pub readonly minute: Minute = 0,
  // A cabinet is none once the queue has nothing left for it.
  pub readonly cabinets: [Cabinet?; cabinet_count] = [none, none, none, none, none, none],
  pub readonly queue: List<Job>,
  pub readonly log: List<Entry> = [],
  pub readonly score: Size = 0,
}
  // The log is right about which jobs finished.
  claim every entry in @log { (entry.ending is :finished) == entry.run.has_finished() }
  // A job that meets the dawn stays in its cabinet, so only the report has an entry for it.
  claim every entry in @log { entry.ending is not :met_dawn }
  // The score is the running time of the jobs that finished, and of no others.
  claim @score == @log.sum(entry => if entry.ending is :finished { entry.run.age } else { 0 })
  // No job is lost or run twice.
  claim every method {
    every job: Job { times_held(self, job) == times_held(old self, job) }
  }

// How often a job is waiting, running or in the log. That's once, unless it was dealt twice.
spec fn times_held(night: Night, job: Job) -> Int {
  night.queue.count(waiting => waiting == job)
    + night.cabinets.count(occupant => is_running_job(occupant, job))
    + night.log.count(entry => entry.run.job == job)
}

spec fn is_running_job(occupant: Cabinet?, job: Job) -> Bool {
  occupant is some(cabinet) and cabinet.is_running() and cabinet.run.job == job
}

pub fn Night.new(take jobs: List<Job>) -> Night {
  claim every job: Job { times_held(result, job) == jobs.count(dealt => dealt == job) }
  claim result.minute == 0 and result.log.is_empty()
  claim every place: Place { has_just_admitted(result.cabinets[place], jobs.get(place)) }
  claim result.queue == without_first(jobs, cabinet_count)

  var night = Night { queue: jobs }
  for place in 0..cabinet_count {
    invariant night.queue == without_first(old jobs, place)

    night.cabinets[place] = admit_next(edit night.queue)
  }

  night
}

pub fn Night.is_over(self) -> Bool {
  claim result == (@minute >= 480)

  @minute == night_minutes
}

pub fn Night.is_running(self, place: Place) -> Bool {
  claim result == (@cabinets[place]?.run is some(run) and run.job.fate != :finishes(run.age))

  @cabinets[place] is some(cabinet) and cabinet.is_running()
}

// What's left of a queue once it has been asked for this many jobs.
spec fn without_first(queue: [Job], count: Int) -> [Job] { queue[count.clamp(0, queue.size)..] }

// Whether the cabinet has this job at its start, with nothing left over from the one before. If
// there's no job, it has to be empty.
spec fn has_just_admitted(occupant: Cabinet?, job: Job?) -> Bool {
  cabinet = occupant else return job is none
  job == cabinet.run.job
    and cabinet.run.age == 0
    and cabinet.frozen is none
    and cabinet.copy_history == CopyHistory { last_frozen_at: none, matched_at: none }
    and every row: Row { not cabinet.is_dimmed[row] }
}

// Whether the next minute is a finished job's third on show, which is when it leaves.
spec fn is_leaving(occupant: Cabinet?) -> Bool {
  occupant is some(cabinet) and not cabinet.is_running() and cabinet.minutes_unloading + 1 >= 3
}

spec fn leaving_count(cabinets: [Cabinet?]) -> Int {
  cabinets.count(cabinet => is_leaving(cabinet))
}

// What a cabinet has to earn in the next minute: its job's length, if that's the job's last minute.
spec fn pay_due(cabinet: Cabinet?) -> Int {
  some(Cabinet { run, .. }) = cabinet else return 0
  if run.job.fate is :finishes(length) and run.age + 1 == length { length } else { 0 }
}

// Whether a job that was running is still in its cabinet, watched as it was, and one step on.
spec fn has_run_on(before: Cabinet?, after: Cabinet?) -> Bool {
  earlier = before else return true
  if not earlier.is_running() { return true }
  later = after else return false
  later.run.job == earlier.run.job
    and later.run.age == earlier.run.age + 1
    and later.minutes_unloading == 0
    and later.frozen == earlier.frozen
    and later.is_dimmed == earlier.is_dimmed
    and later.copy_history.last_frozen_at == earlier.copy_history.last_frozen_at
    and if earlier.copy_history.matched_at is none and earlier.frozen?.lamps == later.run.lamps {
      later.copy_history.matched_at == later.run.age
    } else {
      later.copy_history.matched_at == earlier.copy_history.matched_at
    }
}

// Whether a finished job that wasn't leaving has been on show a minute longer, and is otherwise
// just as it was.
spec fn has_stayed_on_show(before: Cabinet?, after: Cabinet?) -> Bool {
  earlier = before else return true
  if earlier.is_running() or is_leaving(before) { return true }
  later = after else return false
  later.minutes_unloading == earlier.minutes_unloading + 1
    and later.run == earlier.run
    and later.frozen == earlier.frozen
    and later.is_dimmed == earlier.is_dimmed
}

// Lets a minute pass.
pub fn Night.advance(edit self) {
  require not @is_over()

  claim @minute == old @minute + 1
  claim @score == old @score + (old @cabinets).sum(cabinet => pay_due(cabinet))
  claim every place: Place { has_run_on((old @cabinets)[place], @cabinets[place]) }
  claim every place: Place { has_stayed_on_show((old @cabinets)[place], @cabinets[place]) }
  claim @log.starts_with(old @log)

  // The jobs that follow finished ones come from the front of the queue, lowest cabinet first, and
  // nothing else leaves the queue.
  claim @queue == without_first(old @queue, leaving_count(old @cabinets))
  claim every place: Place {
    if is_leaving((old @cabinets)[place]) {
      has_just_admitted(@cabinets[place], (old @queue).get(leaving_count((old @cabinets)[..place])))
    } else {
      @cabinets[place]?.run.job == (old @cabinets)[place]?.run.job
    }
  }

  @minute += 1
  for place in 0..cabinet_count {
    invariant @score == old @score + (old @cabinets)[..place].sum(cabinet => pay_due(cabinet))
    invariant every later in place..cabinet_count { @cabinets[later] == (old @cabinets)[later] }
    invariant @queue == without_first(old @queue, leaving_count((old @cabinets)[..place]))

    @advance_cabinet(place)
  }
}

fn Night.advance_cabinet(edit self, place: Place) {
  claim @minute == old @minute and @log.starts_with(old @log)
  claim @score == old @score + pay_due(old @cabinets[place])
  claim has_run_on(old @cabinets[place], @cabinets[place])
  claim has_stayed_on_show(old @cabinets[place], @cabinets[place])
  claim if is_leaving(old @cabinets[place]) {
    has_just_admitted(@cabinets[place], (old @queue).first())
      and @queue == without_first(old @queue, 1)
  } else {
    @cabinets[place]?.run.job == (old @cabinets)[place]?.run.job and @queue == old @queue
  }

  claim every other: Place { other == place or @cabinets[other] == (old @cabinets)[other] }

  edit cabinet = @cabinets[place] else return
  if cabinet.advance() {
    @score += cabinet.run.age
    @log.push(Entry.new(@minute, place, cabinet, :finished))
  } else if cabinet.is_unloaded() {
    @cabinets[place] = admit_next(edit @queue)
  }
}

// Throws out a running job, and admits the next. It's too late for one that has just finished.
pub fn Night.cancel(edit self, place: Place) {
  require not @is_over()

  claim @score == old @score and @minute == old @minute
  claim if (old @cabinets)[place] is some(before) and before.is_running() {
    @log
        == old @log + [
          Entry {
            minute: @minute,
            place,
            run: before.run,
            copy_history: before.copy_history,
            ending: :canceled,
          },
        ]
      and has_just_admitted(@cabinets[place], (old @queue).first())
      and @queue == without_first(old @queue, 1)
  } else {
    self == old self
  }

  claim every other: Place { other == place or @cabinets[other] == (old @cabinets)[other] }

  cabinet = @cabinets[place] else return
  if not cabinet.is_running() { return }
  @log.push(Entry.new(@minute, place, cabinet, :canceled))
  @cabinets[place] = admit_next(edit @queue)
}

// Whether a chosen cabinet has a copy of its lamps as they are now, and any other has none.
spec fn has_copy_if_chosen(is_chosen: Bool, occupant: Cabinet?) -> Bool {
  some(Cabinet { run, frozen: some(frozen), .. }) = occupant else return not is_chosen
  is_chosen and frozen.lamps == run.lamps and frozen.age == run.age
}

// Freezes a copy of a running job's lamps. There's only one copy, so any other is given up.
pub fn Night.freeze(edit self, place: Place) {
  claim has_same_work(self, old self)
  claim if (old self).is_running(place) {
    every other: Place { has_copy_if_chosen(other == place, @cabinets[other]) }
  } else {
    self == old self
  }

  claim every other: Place {
    @cabinets[other]?.is_dimmed == (old @cabinets)[other]?.is_dimmed
  }

  // A job that gives up the copy still knows when it was frozen.
  claim every other: Place {
    other == place or @cabinets[other]?.copy_history == (old @cabinets)[other]?.copy_history
  }

  if not @is_running(place) { return }
  for other in 0..cabinet_count {
    // Saying this here saves the prover a long search.
    invariant every earlier in 0..other { has_copy_if_chosen(earlier == place, @cabinets[earlier]) }

    edit cabinet = @cabinets[other] else continue
    if other == place { cabinet.freeze() } else { cabinet.discard_copy() }
  }
}

pub fn Night.toggle_dimming(edit self, place: Place, row: Row) {
  claim has_same_work(self, old self)
  claim every other: Place { @cabinets[other]?.frozen == (old @cabinets)[other]?.frozen }
  claim every other: Place {
    @cabinets[other]?.copy_history == (old @cabinets)[other]?.copy_history
  }

  // That row of that cabinet changes, and no other does.
  claim every other: Place {
    if @cabinets[other] is some(after) and (old @cabinets)[other] is some(before) {
      every other_row: Row {
        (after.is_dimmed[other_row] != before.is_dimmed[other_row])
          == (other == place and other_row == row)
      }
    }
  }

  if edit @cabinets[place] is some(cabinet) { cabinet.toggle_dimming(row) }
}

// Whether two nights differ only in how they're being watched.
spec fn has_same_work(night: Night, other: Night) -> Bool {
  night.minute == other.minute
    and night.queue == other.queue
    and night.log == other.log
    and every place: Place {
      night.cabinets[place]?.run == other.cabinets[place]?.run
        and night.cabinets[place]?.minutes_unloading == other.cabinets[place]?.minutes_unloading
        and night.cabinets[place]?.copy_history.matched_at
          == other.cabinets[place]?.copy_history.matched_at
    }
}

fn admit_next(edit queue: List<Job>) -> Cabinet? {
  if queue.is_empty() { none } else { Cabinet.new(queue.remove(0)) }
}

// The night starts at ten in the evening.
pub fn clock_time(minute: Minute) -> Text {
  "{((22 + minute / 60) % 24).zero_pad(2)}:{(minute % 60).zero_pad(2)}"
}

expect clock_time(0) == "22:00" and clock_time(125) == "00:05" and clock_time(480) == "06:00"
