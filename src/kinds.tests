// Checks the advice on each kind of job against the jobs that are dealt.
import ./dealer { deal, fair_job, short_working_job }
import ./job { Job, Run }

// Returns every pattern that a job shows in a night while it can still be canceled. Its finishing
// minute comes too late to act on.
fn patterns_of(job: Job) -> List<Lamps> {
  var run = Run.new(job), patterns = List<Lamps>()
  while run.age < 480 and not run.has_finished() {
    patterns.push(run.lamps)
    run.step()
  }

  patterns
}

// Whether a payroll, a ledger or a mailing looks like a loop, by its advice, for as long as it
// runs.
fn shows_sign(job: Job) -> Bool {
  patterns = patterns_of(job)
  match (job.kind, job.program.goal) {
    (:payroll, :dark(row)) => has_steady_lamp(patterns.map(lamps => Int(lamps[row])))
    (:ledger, :same(a, b)) => has_steady_lamp(patterns.map(lamps => Int(lamps[a] ^ lamps[b])))
    (:mailing, _) => {
      row = slow_row(job)
      patterns.all(lamps => lit_count(lamps[row]) >= lit_count(job.start[row]))
    }
    else => panic("its advice has no sign")
  }
}

fn has_steady_lamp(rows: [Int]) -> Bool {
  [1, 2, 4, 8, 16, 32].any(lamp => rows.all(row => (row & lamp) != 0))
}

fn lit_count(row: Int) -> Int { row.to_radix(2, 6).count("1") }

fn slow_row(mailing: Job) -> Int {
  // An ornament may shift too, but it does so every minute.
  shift = mailing.program.instructions.first_where(
    instruction => instruction.operation is :roll | :drain and not instruction.conditions.is_empty()
  ) else panic("it has no slow row")
  shift.row
}

test "in four nights, the signs are wrong only about one working ledger" {
  number = each(1, 2, 3, 808)
  for at, job in deal(number) {
    if job.kind is not :payroll | :ledger | :mailing { continue }

    // This one comes in if a cabinet is canceled at 22:00.
    if number == 808 and at == 6 {
      expect job.kind is :ledger and job.fate == :finishes(30) and shows_sign(job)
    } else {
      expect shows_sign(job) == (job.fate is :loops(_, _))
    }
  }
}

test "a working ledger rarely shows the sign until it finishes" {
  var rng = random.new(1)
  ledgers = List.filled_by(2000, _ => fair_job(:ledger, should_loop: false, edit rng))
  expect ledgers.count(job => shows_sign(job)) <= 2
}

test "every loop shows its kind's sign" (seed: Int) {
  var rng = random.new(seed)
  for kind in [Kind.payroll, :ledger, :mailing] {
    expect shows_sign(fair_job(kind, should_loop: true, edit rng))
  }
}

// A sign has the least time to clear in a short job, and a few nights have too few of those.
test "not even the shortest working payrolls and mailings show their signs" {
  set_time_limit(120s)
  kind = each(Kind.payroll, :mailing)
  var rng = random.new(1)
  for _ in 0..2000 { expect not shows_sign(short_working_job(kind, edit rng)) }
}
