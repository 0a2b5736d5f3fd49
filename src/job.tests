import ./samples { looping, working }

test "a trial finds when a job finishes, or how it loops" {
  expect working(1).fate == :finishes(1) and working(40).fate == :finishes(40)
  expect looping(9).fate == :loops(1, 10) and looping(0).fate == :loops(1, 1)
}

test "a program that outlasts its trial, or has nothing to do, isn't a job" {
  program = working(1).program
  expect Job.from_trial(:payroll, program, [10, 0, 0, 0, 0], 10)?.fate == :finishes(10)
  expect Job.from_trial(:payroll, program, [11, 0, 0, 0, 0], 10) is none
  expect Job.from_trial(:payroll, program, [0, 0, 0, 0, 0], 10) is none
}

test "a run shows each step, and finishes on its minute" {
  var run = Run.new(working(2))
  run.step()
  expect run.lamps == [1, 0, 0, 0, 0] and not run.has_finished()
  run.step()
  expect run.age == 2 and run.has_finished()
}

test "a loop's lead-in and period are the shortest that there are" (
  program: Program,
  start: Lamps,
) {
  job = Job.from_trial(:payroll, program, start, 100) else return
  :loops(lead_in, period) = job.fate else return
  var run = Run.new(job), patterns = Set<Lamps>()
  for _ in 0..300 {
    patterns.add(run.lamps)
    run.step()
  }

  expect patterns.size == lead_in + period
}
