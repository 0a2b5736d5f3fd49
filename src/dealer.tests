import ./briefing
import ./cabinet { Cabinet }
import ./job { Run }
import ./machine { Lamps }
import ./night { clock_time, night_minutes }
import ./paint

test "a night's number decides its jobs" { expect deal(7) == deal(7) and deal(7) != deal(8) }

test "every hand has each kind of job, and two to four loops" (seed: Int) {
  var rng = random.new(seed)
  hand = deal_hand(edit rng)
  expect hand.size == 6 and Kind.all.all(kind => hand.any(job => job.kind == kind))
  expect 2 <= hand.count(job => job.fate is :loops(_, _)) <= 4
}

test "a job's name doesn't give its fate away" {
  kind = each(Kind.all)
  jobs = deal(1).filter(job => job.kind == kind)
  expect jobs.any(job => job.fate is :loops(_, _)) and jobs.any(job => job.fate is :finishes(_))
}

test "a job's place in its hand doesn't give its fate away, and the number of loops varies" {
  hands =
    (deal(1) + deal(2) + deal(3)).chunks(6).map(hand => hand.map(job => job.fate is :loops(_, _)))
  for place in 0..6 {
    // About half of the 48 should loop.
    expect 12 <= hands.count(loops => loops[place]) <= 36
  }

  expect Set.of(hands.map(loops => loops.count(is_loop => is_loop))) == Set.of([2, 3, 4])
}

test "a copy that's frozen after a job's first hour catches any loop, in 18 to 72 minutes" {
  for job in deal(each(1, 2, 3)).filter(dealt => dealt.fate is :loops(_, _)) {
    var cabinet = Cabinet.new(job)
    for _ in 0..60 { _ = cabinet.advance() }
    cabinet.freeze()
    for _ in 0..17 { _ = cabinet.advance() }
    expect not cabinet.has_repeated()
    for _ in 17..72 { _ = cabinet.advance() }
    expect cabinet.has_repeated()
  }
}

test "a dealt job finishes in 30 to 180 minutes, or is still running after a whole night" {
  for job in deal(each(1, 2, 3)) {
    var run = Run.new(job)
    while run.age < 480 and not run.has_finished() { run.step() }
    match job.fate {
      :finishes(length) => expect run.age == length and 30 <= length <= 180
      :loops(_, period) => expect run.age == 480 and 18 <= period <= 72
    }
  }
}

test "the briefing gives the night's hours and the dealer's own limits" {
  var frame = paint.blank((80, 24))
  briefing.draw(edit frame, 1)
  note = frame.text().words().list().join(" ")
  expect note.contains("from {clock_time(0)} to {clock_time(night_minutes)}.")
  expect note.contains("in {min_length} minutes to {F64(max_length) / 60.0} hours.")
  expect note.contains("loops of {min_period} to {max_period} minutes,")
}

// Returns every pattern that a job shows in a night while it can still be canceled. Its finishing
// minute comes too late to act on.
fn patterns_of(job: Job) -> List<Lamps> {
  var run = Run.new(job), patterns = List<Lamps>()
  while run.age < 480 and not run.has_finished() {
    patterns.push(run.lamps)
    run.step()
  }

  patterns
}

// Whether a payroll, a ledger or a mailing looks like a loop, by its advice, for as long as it
// runs.
fn shows_sign(job: Job) -> Bool {
  patterns = patterns_of(job)
  match (job.kind, job.program.goal) {
    (:payroll, :dark(row)) => has_steady_lamp(patterns.map(lamps => Int(lamps[row])))
    (:ledger, :same(a, b)) => has_steady_lamp(patterns.map(lamps => Int(lamps[a] ^ lamps[b])))
    (:mailing, _) => {
      row = slow_row(job)
      patterns.all(lamps => lit_count(lamps[row]) >= lit_count(job.start[row]))
    }
    else => panic("its advice has no sign")
  }
}

fn has_steady_lamp(rows: [Int]) -> Bool {
  [1, 2, 4, 8, 16, 32].any(lamp => rows.all(row => (row & lamp) != 0))
}

fn lit_count(row: Int) -> Int { row.to_radix(2, 6).count("1") }

fn slow_row(mailing: Job) -> Int {
  // An ornament may shift too, but it does so every minute.
  shift = mailing.program.instructions.first_where(
    instruction => instruction.operation is :roll | :drain and not instruction.conditions.is_empty()
  ) else panic("it has no slow row")
  shift.row
}

test "in four nights, the signs are wrong only about one working ledger" {
  number = each(1, 2, 3, 808)
  for at, job in deal(number) {
    if job.kind is not :payroll | :ledger | :mailing { continue }

    // This one comes in if a cabinet is canceled at 22:00.
    if number == 808 and at == 6 {
      expect job.kind is :ledger and job.fate == :finishes(30) and shows_sign(job)
    } else {
      expect shows_sign(job) == (job.fate is :loops(_, _))
    }
  }
}

test "a working ledger rarely shows the sign until it finishes" {
  var rng = random.new(1)
  ledgers = List.filled_by(2000, _ => deal_job(:ledger, should_loop: false, edit rng))
  expect ledgers.count(job => shows_sign(job)) <= 2
}

test "every loop shows its kind's sign" (seed: Int) {
  var rng = random.new(seed)
  for kind in [Kind.payroll, :ledger, :mailing] {
    expect shows_sign(deal_job(kind, should_loop: true, edit rng))
  }
}

// A sign has the least time to clear in a short job, and a few nights have too few of those.
test "not even the shortest working payrolls and mailings show their signs" {
  set_time_limit(120s)
  kind = each(Kind.payroll, :mailing)
  var rng = random.new(1), tried = 0
  while tried < 2000 {
    draft = kind.draft(edit rng)
    job = Job.from_trial(kind, draft.program, draft.start, min_length + 2) else continue
    if job.fate is :finishes(_) and is_fair(job.fate) {
      expect not shows_sign(job)
      tried += 1
    }
  }
}
