// A slow, plain version of a night, written from README.md and NOTES.md. It shares only the machine
// with the game, and never looks at a fate: it finds out what would have become of a job by running
// it.
import ./job { Job }
import ./machine { Lamps }

pub data PlainCabinet {
  job: Job,
  place: Size,
  lamps: Lamps,
  age: Size = 0,
  finished_at: Size? = none,
  // The lamps in each minute that the job has run, starting with its admission.
  shown: List<Lamps>,
  // The job's age at each freeze, at each match, and in the last minute that it had the copy.
  freezes: List<Size> = [],
  matches: List<Size> = [],
  had_copy_until: Size = 0,
  dim_presses: [Size; 5] = [0; 5],
}

pub data PlainCopy { place: Size, lamps: Lamps, frozen_at: Size }

pub data PlainNight {
  queue: List<Job>,
  cabinets: List<PlainCabinet?> = List.filled(6, none),
  minute: Size = 0,
  score: Size = 0,
  chosen: Size = 0,
  frozen: PlainCopy? = none,
  // Each job that has ended, with the minute.
  canceled: List<(Size, PlainCabinet)> = [],
  finished: List<(Size, PlainCabinet)> = [],
}

pub fn PlainNight.new(take queue: List<Job>) -> PlainNight {
  var night = PlainNight { queue }
  for place in 0..6 { night.admit(place) }
  night
}

fn PlainNight.admit(edit self, place: Size) {
  if @frozen?.place == place { @frozen = none }
  @cabinets[place] = none
  if @queue.is_empty() { return }
  job = @queue.remove(0)
  @cabinets[place] = PlainCabinet { lamps: job.start, shown: [job.start], job, place }
}

fn PlainNight.running_at(self, place: Size) -> PlainCabinet? {
  cabinet = try @cabinets[place]
  if cabinet.finished_at is none { cabinet } else { none }
}

pub fn PlainNight.freeze(edit self) {
  if @running_at(@chosen) is none { return }
  edit cabinet = @cabinets[@chosen] else return
  cabinet.freezes.push(cabinet.age)
  @frozen = PlainCopy { place: @chosen, lamps: cabinet.lamps, frozen_at: @minute }
}

pub fn PlainNight.dim(edit self, row: Size) {
  if edit @cabinets[@chosen] is some(cabinet) { cabinet.dim_presses[row] += 1 }
}

pub fn PlainNight.cancel(edit self) {
  cabinet = @running_at(@chosen) else return
  @canceled.push((@minute, cabinet))
  @admit(@chosen)
}

pub fn PlainNight.pass_minute(edit self) {
  @minute += 1
  for place in 0..6 {
    edit cabinet = @cabinets[place] else continue
    if cabinet.finished_at is some(finished_at) {
      if @minute == finished_at + 3 { @admit(place) }
      continue
    }

    cabinet.lamps = cabinet.job.program.step(cabinet.lamps)
    cabinet.age += 1
    cabinet.shown.push(cabinet.lamps)
    if @frozen?.place == place {
      cabinet.had_copy_until = cabinet.age
      if @frozen?.lamps == cabinet.lamps { cabinet.matches.push(cabinet.age) }
    }

    if cabinet.job.program.goal.is_met(cabinet.lamps) {
      cabinet.finished_at = @minute
      @score += cabinet.age
      @finished.push((@minute, cabinet))
    }
  }
}

pub fn PlainCabinet.dimmed_rows(self) -> Text {
  var letters = ""
  for row, letter in ["A", "B", "C", "D", "E"] {
    if @dim_presses[row] % 2 == 1 { letters.add(letter) }
  }

  letters
}

pub fn PlainCabinet.has_repeated(self) -> Bool { not @matches.is_empty() }

pub fn PlainCabinet.status(self) -> Text {
  if @finished_at is not none { return "FINISHED +{@age}" }
  if @has_repeated() { "REPEATS FOREVER" } else { "ran {@age} min" }
}

// Runs the job on, and returns what becomes of it, after a key that sorts the closest first.
fn PlainCabinet.verdict(self) -> (Int, Text) {
  if @finished_at is not none { return (0, "earned {@age}") }
  var lamps = @lamps, first_seen = Map<Lamps, Int>()
  loop {
    minutes = first_seen.size
    if @job.program.goal.is_met(lamps) { return (minutes, "{minutes} min from finishing") }
    if first_seen.get(lamps) is some(earlier) {
      return (Int.max_value(), "would never finish: a loop of {minutes - earlier} min")
    }

    first_seen[lamps] = minutes
    lamps = @job.program.step(lamps)
  }
}

// The report's jobs in order, each with the minute of the night when it ended.
pub fn PlainNight.listed(self) -> List<(Size, PlainCabinet)> {
  var ended = @canceled.sorted_by(((_, cabinet)) => cabinet.verdict().0)
  for place in 0..6 {
    if @running_at(place) is some(cabinet) { ended.push((480, cabinet)) }
  }

  ended + @finished
}

// The report's line for a job, without its bar.
pub fn PlainCabinet.report_line(self, minute: Size) -> Text {
  of_day = (22 * 60 + minute) % (24 * 60)
  time = "{(of_day / 60).zero_pad(2)}:{(of_day % 60).zero_pad(2)}"
  "{time} {@place + 1} {@job.kind.title} ran {@age} min {@verdict().1}"
}
