// Returns what an operation makes of the top row, while the row below it shows 0b001100.
fn result_of(operation: Operation, value: Counter) -> Counter {
  program = Program { instructions: [Instruction { row: 0, operation }], goal: :dark(0) }
  program.step([value, 0b001100, 0, 0, 0])[0]
}

test "counters wrap around" {
  expect result_of(:set(9), 40) == 9
  expect result_of(:add(5), 10) == 15 and result_of(:add(5), 62) == 3
  expect result_of(:subtract(5), 10) == 5 and result_of(:subtract(5), 2) == 61
  expect result_of(:count_to(3), 2) == 3 and result_of(:count_to(3), 3) == 0
  expect result_of(:jumble(1, 7, 2), 40) == 22
}

test "lamps move along a row" {
  expect result_of(:roll, 0b010011) == 0b101001
  expect result_of(:drain, 0b010011) == 0b001001
  expect result_of(:fill, 0b100011) == 0b000111
  expect result_of(:twist, 0b000011) == 0b000111 and result_of(:twist, 0b111110) == 0b111100
}

test "one row lights another's lamps" { expect result_of(:light(1), 0b000101) == 0b001101 }

test "an instruction sees the ones above it, and needs all of its conditions" {
  program = Program {
    instructions: [
      Instruction { row: 0, operation: :add(1) },
      Instruction { row: 2, operation: :fill, conditions: [:shows(0, 4), :any_lit(1)] },
    ],
    goal: :full(2),
  }

  expect program.step([3, 8, 0, 0, 0]) == [4, 8, 1, 0, 0]
  expect program.step([4, 8, 0, 0, 0]) == [5, 8, 0, 0, 0]
  expect program.step([3, 0, 0, 0, 0]) == [4, 0, 0, 0, 0]
}

test "a goal is met only by the exact pattern" {
  lamps: Lamps = [0, 1, 62, 63, 62]
  expect Goal.dark(0).is_met(lamps) and not Goal.dark(1).is_met(lamps)
  expect Goal.full(3).is_met(lamps) and not Goal.full(2).is_met(lamps)
  expect Goal.same(2, 4).is_met(lamps) and not Goal.same(2, 3).is_met(lamps)
}
