// The tiny computer in each cabinet. Its whole state is five counters, which are shown as rows of
// lamps. It has no program counter: each step runs the whole program, from top to bottom.

pub const row_count = 5
pub const lamps_per_row = 6
pub const all_lit = 63

pub type Row = Int where 0 <= it < row_count
pub type Counter = Int where 0 <= it <= all_lit
pub type Lamps = [Counter; row_count]

// Lamps are counted from the left, where a counter has its highest bit.
pub fn is_lit(counter: Counter, lamp: Size) -> Bool {
  require lamp < lamps_per_row

  (counter >> (lamps_per_row - 1 - lamp)) % 2 == 1
}

pub type Condition = shows(Row, Counter) | any_lit(Row)

// Counters wrap around, as an odometer does.
pub type Operation =
  | set(Counter)
  | add(Counter)
  | subtract(Counter)
  | count_to(Counter)              // Counts up to this value, and then starts again from 0.
  | roll                           // Lamps move right, and the last comes back on the left.
  | drain                          // Lamps move right, and the last is lost.
  | fill                           // Lamps move left, and a lit one comes in on the right.
  | twist                          // Lamps move left, and the first comes back inverted.
  | light(Row)                     // Lights the lamps that are lit in that row.
  | jumble(Row, Counter, Counter)  // Becomes that row times one number, plus another.

// Changes one row, if all of the conditions hold.
pub data Instruction { row: Row, operation: Operation, conditions: List<Condition> = [] }

pub type Goal = dark(Row) | full(Row) | same(Row, Row)

pub data Program { instructions: List<Instruction>, goal: Goal }

fn Condition.holds(self, lamps: Lamps) -> Bool {
  match self {
    :shows(row, value) => lamps[row] == value
    :any_lit(row) => lamps[row] != 0
  }
}

fn wrapped(number: Int) -> Counter { number.floor_mod(all_lit + 1) }

fn Operation.applied(self, value: Counter, lamps: Lamps) -> Counter {
  match self {
    :set(constant) => constant
    :add(amount) => wrapped(value + amount)
    :subtract(amount) => wrapped(value - amount)
    :count_to(last) => if value < last { value + 1 } else { 0 }
    :roll => value / 2 + value % 2 * 32
    :drain => value / 2
    :fill => wrapped(value * 2 + 1)
    :twist => wrapped(value * 2 + 1 - value / 32)
    :light(row) => value | lamps[row]
    :jumble(row, factor, offset) => wrapped(lamps[row] * factor + offset)
  }
}

// Returns the lamps one step later.
pub fn Program.step(self, lamps: Lamps) -> Lamps {
  var next = lamps
  for instruction in @instructions {
    if instruction.conditions.all(condition => condition.holds(next)) {
      next[instruction.row] = instruction.operation.applied(next[instruction.row], next)
    }
  }

  next
}

pub fn Goal.is_met(self, lamps: Lamps) -> Bool {
  match self {
    :dark(row) => lamps[row] == 0
    :full(row) => lamps[row] == all_lit
    :same(first, second) => lamps[first] == lamps[second]
  }
}

pub fn Goal.first_row(self) -> Row {
  match self {
    :dark(row) | :full(row) | :same(row, _) => row
  }
}

// The lamps after this many steps.
pub spec fn lamps_after(program: Program, start: Lamps, steps: Int) -> Lamps {
  if steps <= 0 { start } else { program.step(lamps_after(program, start, steps - 1)) }
}

pub spec fn is_done_after(program: Program, start: Lamps, steps: Int) -> Bool {
  program.goal.is_met(lamps_after(program, start, steps))
}

pub spec fn is_unfinished_before(program: Program, start: Lamps, steps: Int) -> Bool {
  every earlier in 0..steps { not is_done_after(program, start, earlier) }
}

pub spec fn has_no_repeat_before(program: Program, start: Lamps, steps: Int) -> Bool {
  every later in 0..steps {
    every earlier in 0..later {
      lamps_after(program, start, earlier) != lamps_after(program, start, later)
    }
  }
}

pub spec fn never_finishes(program: Program, start: Lamps) -> Bool {
  every steps: Int {
    if steps >= 0 { not is_done_after(program, start, steps) }
  }
}

// A program that shows the same lamps twice before it has finished will never finish.
pub proof fn repeat_means_endless(program: Program, start: Lamps, first: Int, second: Int) {
  require 0 <= first < second, is_unfinished_before(program, start, second)
  require lamps_after(program, start, first) == lamps_after(program, start, second)

  claim never_finishes(program, start)

  prove every steps: Int {
    if steps >= 0 { not is_done_after(program, start, steps) }
  } by {
    if steps >= 0 { repeats_its_twin(program, start, first, second, steps) }
  }
}

// The step before `second` that shows the same lamps as this one, if `second` repeats `first`.
spec fn twin(first: Int, second: Int, steps: Int) -> Int {
  if steps <= 0 { return 0 }
  next = twin(first, second, steps - 1) + 1
  if next == second { first } else { next }
}

proof fn repeats_its_twin(program: Program, start: Lamps, first: Int, second: Int, steps: Int) {
  require 0 <= first < second, steps >= 0
  require lamps_after(program, start, first) == lamps_after(program, start, second)

  claim 0 <= twin(first, second, steps) < second
  claim lamps_after(program, start, twin(first, second, steps))
    == lamps_after(program, start, steps)

  if steps > 0 { repeats_its_twin(program, start, first, second, steps - 1) }
}

// Lamps from before a loop begins never come back, and the others do after exactly one period.
pub proof fn when_lamps_return(
  program: Program,
  start: Lamps,
  lead_in: Int,
  period: Int,
  steps: Int,
) {
  require lead_in >= 0, period > 0, steps >= 0
  require lamps_after(program, start, lead_in) == lamps_after(program, start, lead_in + period)
  require has_no_repeat_before(program, start, lead_in + period)

  claim every later: Int {
    if later > steps and (steps < lead_in or later < steps + period) {
      lamps_after(program, start, later) != lamps_after(program, start, steps)
    }
  } by {
    if later > steps {
      repeats_its_twin(program, start, lead_in, lead_in + period, steps)
      repeats_its_twin(program, start, lead_in, lead_in + period, later)
      twins_go_round(lead_in, lead_in + period, steps, later)
    }
  }

  claim if steps >= lead_in {
    lamps_after(program, start, steps + period) == lamps_after(program, start, steps)
  }
}

// Until the loop begins, a step is its own twin. After that, the twins go round it.
proof fn twins_go_round(first: Int, second: Int, steps: Int, later: Int) {
  require 0 <= first < second, 0 <= steps <= later

  spec ahead = twin(first, second, steps) + later - steps

  claim if later < first {
    twin(first, second, later) == later
  } else {
    first <= twin(first, second, later) < second
  }

  claim if steps < first {
    twin(first, second, steps) == steps
  } else {
    first <= twin(first, second, steps) < second
  }

  claim if first <= steps and later <= steps + second - first {
    twin(first, second, later) == if ahead < second { ahead } else { ahead - (second - first) }
  }

  decreases later

  if later > steps {
    twins_go_round(first, second, steps, later - 1)
  } else if later > 0 {
    twins_go_round(first, second, steps - 1, later - 1)
  }
}
