// A slow, plain version of a replay, written from README.md and NOTES.md. It starts from the lamps
// that a plain night showed, and never looks at a fate.
import ./eyes { Chart }
import ./machine { Lamps }
import ./plain_night { PlainCabinet }

pub type ReplayKey = left | right | page_up | page_down | home | end | up | down | freeze

pub data PlainReplay {
  cabinet: PlainCabinet,
  was_canceled: Bool,
  timeline: List<Lamps>,
  minute: Int,
  row: Int,
  // Every minute that was shown since the last freeze, beginning with the frozen one.
  stops: List<Int> = [],
}

// `ended_at` is a minute of the night.
pub fn PlainReplay.new(cabinet: PlainCabinet, ended_at: Size) -> PlainReplay {
  program = cabinet.job.program

  // Run on to the finish or the first repeat, unless the night already did.
  var timeline = copy cabinet.shown, lamps = cabinet.lamps
  while not program.goal.is_met(lamps) and timeline.count(seen => seen == lamps) < 2 {
    lamps = program.step(lamps)
    timeline.push(lamps)
  }

  // From there, a loop goes round once more.
  last_lap = timeline.size - 1
  while not program.goal.is_met(lamps) and timeline[last_lap..].count(seen => seen == lamps) < 2 {
    lamps = program.step(lamps)
    timeline.push(lamps)
  }

  row = match program.goal {
    :dark(only) | :full(only) => only
    :same(first, _) => first
  }

  was_canceled = cabinet.finished_at is none and ended_at < 480
  PlainReplay { cabinet, was_canceled, timeline, minute: cabinet.age, row }
}

pub fn PlainReplay.press(edit self, key: ReplayKey) {
  last = @timeline.size - 1
  match key {
    :left => @minute = max(@minute - 1, 0)
    :right => @minute = min(@minute + 1, last)
    :page_up => @minute = max(@minute - 10, 0)
    :page_down => @minute = min(@minute + 10, last)
    :home => @minute = 0
    :end => @minute = last
    :up => @row = max(@row - 1, 0)
    :down => @row = min(@row + 1, 4)
    :freeze => if not @cabinet.job.program.goal.is_met(@timeline[@minute]) { @stops = [@minute] }
  }

  if not @stops.is_empty() { @stops.push(@minute) }
}

pub fn PlainReplay.frozen_lamps(self) -> Lamps? { @timeline[try @stops.first()] }

pub fn PlainReplay.matching_rows(self) -> Text {
  var letters = ""
  for row, letter in ["A", "B", "C", "D", "E"] {
    if @frozen_lamps() is some(lamps) and lamps[row] == @timeline[@minute][row] {
      letters.add(letter)
    }
  }

  letters
}

pub fn PlainReplay.matched_at(self) -> Int? {
  for at in 1..@stops.size {
    (from, to) = (@stops[at - 1], @stops[at])
    passed = List.filled_by((to - from).abs() + 1, offset => min(from, to) + offset)
    repeats = passed.filter(minute => minute != @stops[0] and @timeline[minute] == @frozen_lamps())
    if repeats.min_by(minute => (minute - from).abs()) is some(first) { return first }
  }

  none
}

pub fn PlainReplay.status(self) -> Text {
  if not @cabinet.job.program.goal.is_met(@timeline[@minute]) { return "minute {@minute}" }
  if @cabinet.finished_at is none { "would have finished" } else { @cabinet.status() }
}

pub fn PlainReplay.chart(self) -> Chart {
  var lines = List.filled(6, Text()), numbers = List<(Int, Int)>()
  for column in 0..73 {
    minute = @minute - 72 + column
    lamps = if minute < 0 { " ".repeat(6) } else { @timeline[minute][@row].to_radix(2, 6) }
    for lamp, char in lamps.char_list() { lines[lamp].push_char(char) }
    if minute >= 0 and minute % 10 == 0 { numbers.push((column, minute)) }
  }

  span = "from minute {max(@minute - 72, 0)} to {@minute}"
  letter = ["A", "B", "C", "D", "E"][@row]
  Chart { title: "Row {letter} {span}, with its leftmost lamp on top", lines, numbers }
}

pub fn PlainReplay.facts(self) -> Text {
  age = @cabinet.age
  if @cabinet.finished_at is not none {
    return "It finished at {age}. It earned a point for each minute."
  }

  ending = if @was_canceled { "It was canceled at {age}." } else { "It met the dawn at {age}." }
  for minute, lamps in @timeline {
    if @cabinet.job.program.goal.is_met(lamps) {
      return "{ending} Given the time, it finishes at {minute}."
    }

    if @timeline[..minute].find(lamps) is some(begins) {
      fate = "Its loop begins at {begins} and first repeats at {minute}."
      return "{ending} {fate} THE NIGHT'S COPY {@copy_facts()}"
    }
  }

  panic("it neither finishes nor repeats")
}

// This looks for the copy's pattern, so it doesn't need to know where the loop begins.
fn PlainReplay.copy_facts(self) -> Text {
  if @cabinet.matches.first() is some(minute) { return "Your copy matched at {minute}." }
  frozen_at = @cabinet.freezes.last() else return "You never froze this job."
  wait = @timeline[frozen_at + 1..].find(@timeline[frozen_at])
    else return "Your last copy was frozen at {frozen_at}, before the loop began."

  due_at = frozen_at + 1 + wait
  if @cabinet.had_copy_until >= due_at { panic("the copy missed a repeat") }
  "Your last copy, frozen at {frozen_at}, was given up too soon. It would have matched at {due_at}."
}
