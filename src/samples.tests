// Simple jobs for tests, which only use their top row.
import ./job { Job }
import ./machine { Counter, Instruction, Program }

// A job that counts down, and finishes after `length` minutes.
pub fn working(length: Counter) -> Job {
  program = Program {
    instructions: [Instruction { row: 0, operation: :subtract(1) }],
    goal: :dark(0),
  }

  Job.from_trial(:payroll, program, [length, 0, 0, 0, 0], 64) else panic("it has no work")
}

// A job that counts from 0 to `last` over and over, after a first minute that never comes back.
pub fn looping(last: Counter) -> Job {
  program = Program {
    instructions: [Instruction { row: 0, operation: :count_to(last) }],
    goal: :full(1),
  }

  Job.from_trial(:cipher, program, [63, 0, 0, 0, 0], 65) else panic("it didn't repeat")
}

// A job that counts from 0 to `last`, and finishes only if that lights the whole row.
pub fn counting_to(last: Counter) -> Job {
  program = Program {
    instructions: [Instruction { row: 0, operation: :count_to(last) }],
    goal: :full(0),
  }

  Job.from_trial(:backup, program, [0; 5], 64) else panic("it outlasted its trial")
}
