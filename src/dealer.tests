import ./briefing
import ./cabinet { Cabinet }
import ./job { Run }
import ./night { clock_time, night_minutes }
import ./paint

// These two lend the dealer's private choices to the checks on the advice, in kinds.tests.
pub fn fair_job(kind: Kind, should_loop: Bool, edit rng: Rng) -> Job {
  deal_job(kind, should_loop, edit rng)
}

// A working job that's within two minutes of the shortest that can be dealt.
pub fn short_working_job(kind: Kind, edit rng: Rng) -> Job {
  loop {
    draft = kind.draft(edit rng)
    job = Job.from_trial(kind, draft.program, draft.start, min_length + 2) else continue
    if job.fate is :finishes(_) and is_fair(job.fate) { return job }
  }
}

test "a night's number decides its jobs" { expect deal(7) == deal(7) and deal(7) != deal(8) }

test "every hand has each kind of job, and two to four loops" (seed: Int) {
  var rng = random.new(seed)
  hand = deal_hand(edit rng)
  expect hand.size == 6 and Kind.all.all(kind => hand.any(job => job.kind == kind))
  expect 2 <= hand.count(job => job.fate is :loops(_, _)) <= 4
}

test "a job's name doesn't give its fate away" {
  kind = each(Kind.all)
  jobs = deal(1).filter(job => job.kind == kind)
  expect jobs.any(job => job.fate is :loops(_, _)) and jobs.any(job => job.fate is :finishes(_))
}

test "a job's place in its hand doesn't give its fate away, and the number of loops varies" {
  hands =
    (deal(1) + deal(2) + deal(3)).chunks(6).map(hand => hand.map(job => job.fate is :loops(_, _)))
  for place in 0..6 {
    // About half of the 48 should loop.
    expect 12 <= hands.count(loops => loops[place]) <= 36
  }

  expect Set.of(hands.map(loops => loops.count(is_loop => is_loop))) == Set.of([2, 3, 4])
}

test "a copy that's frozen after a job's first hour catches any loop, in 18 to 72 minutes" {
  for job in deal(each(1, 2, 3)).filter(dealt => dealt.fate is :loops(_, _)) {
    var cabinet = Cabinet.new(job)
    for _ in 0..60 { _ = cabinet.advance() }
    cabinet.freeze()
    for _ in 0..17 { _ = cabinet.advance() }
    expect not cabinet.has_repeated()
    for _ in 17..72 { _ = cabinet.advance() }
    expect cabinet.has_repeated()
  }
}

test "a dealt job finishes in 30 to 180 minutes, or is still running after a whole night" {
  for job in deal(each(1, 2, 3)) {
    var run = Run.new(job)
    while run.age < 480 and not run.has_finished() { run.step() }
    match job.fate {
      :finishes(length) => expect run.age == length and 30 <= length <= 180
      :loops(_, period) => expect run.age == 480 and 18 <= period <= 72
    }
  }
}

test "the briefing gives the night's hours and the dealer's own limits" {
  var frame = paint.blank((80, 24))
  briefing.draw(edit frame, 1)
  note = frame.text().words().list().join(" ")
  expect note.contains("from {clock_time(0)} to {clock_time(night_minutes)}.")
  expect note.contains("in {min_length} minutes to {F64(max_length) / 60.0} hours.")
  expect note.contains("loops of {min_period} to {max_period} minutes,")
}
