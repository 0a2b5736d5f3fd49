// Simple jobs for tests.
import ./job { Job }
import ./machine { Counter, Goal, Instruction, Lamps, Program }

// A job that counts down, and finishes after `length` minutes.
pub fn working(length: Counter) -> Job {
  program = Program {
    instructions: [Instruction { row: 0, operation: :subtract(1) }],
    goal: :dark(0),
  }

  Job.from_trial(:payroll, program, [length, 0, 0, 0, 0], 64) else panic("it has no work")
}

// A job that counts from 0 to `last` over and over, after a first minute that never comes back.
pub fn looping(last: Counter) -> Job {
  program = Program {
    instructions: [Instruction { row: 0, operation: :count_to(last) }],
    goal: :full(1),
  }

  Job.from_trial(:cipher, program, [63, 0, 0, 0, 0], 65) else panic("it didn't repeat")
}

// A job that counts from 0 to `last`, and finishes only if that lights the whole row.
pub fn counting_to(last: Counter) -> Job {
  program = Program {
    instructions: [Instruction { row: 0, operation: :count_to(last) }],
    goal: :full(0),
  }

  Job.from_trial(:backup, program, [0; 5], 64) else panic("it outlasted its trial")
}

// A job whose lamps never change. Returns none if they already meet the goal.
pub fn stuck(lamps: Lamps, goal: Goal) -> Job? {
  Job.from_trial(:ledger, Program { instructions: [], goal }, lamps, 1)
}

// A job that always shows these lamps.
pub fn showing(lamps: Lamps) -> Job {
  stuck(lamps, :dark(0)) else stuck(lamps, :full(0)) else panic("a row can't be dark and full")
}
