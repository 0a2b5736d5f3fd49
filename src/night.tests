import ./samples { looping, working }

fn Night.wait(edit self, minutes: Int) {
  for _ in 0..minutes { @advance() }
}

fn Night.job_at(self, place: Place) -> Job? { @cabinets[place]?.run.job }

test "the first six jobs go into the cabinets, and the rest wait" {
  night = Night.new(List.filled_by(8, i => working(10 + i)))
  expect night.job_at(0) == working(10) and night.job_at(5) == working(15)
  expect night.queue == [working(16), working(17)]
}

test "a finished job is paid once, stays on show, and then makes way for the next" {
  var night = Night.new([working(10)] + List.filled(5, looping(9)) + [working(20)])
  night.wait(9)
  expect night.score == 0
  night.wait(1)
  expect night.score == 10 and not night.is_running(0)
  night.wait(2)
  expect night.job_at(0) == working(10)
  night.wait(1)
  expect night.job_at(0) == working(20) and night.score == 10 and night.log.size == 1
}

test "jobs that finish in the same minute are all paid" {
  var night = Night.new(List.filled(6, working(10)))
  night.wait(10)
  expect night.score == 60
}

test "cabinets that fall free together take jobs from the front, until the queue runs out" {
  (short, long) = (working(10), working(60))
  var night = Night.new([long, short, long, short, short, long, working(21), working(22)])
  night.wait(13)
  expect night.job_at(1) == working(21) and night.job_at(3) == working(22)
  expect night.job_at(4) is none and night.queue.is_empty()
}

test "a job that's canceled a minute short earns nothing, and the next comes in at once" {
  var night = Night.new(List.filled(6, working(10)) + [looping(9)])
  night.wait(9)
  night.cancel(2)
  expect night.job_at(2) == looping(9) and night.queue.is_empty()
  night.wait(20)
  expect night.score == 50
}

test "it's too late to cancel a finished job, and an empty cabinet has nothing to cancel" {
  var night = Night.new([working(10)])
  night.wait(10)
  before = night
  night.cancel(each(0, 1))
  expect night == before
}

test "a job that finishes on the stroke of six is paid, and one a minute later isn't" {
  var night = Night.new(List.filled(6, looping(9)) + [working(10), working(11)])
  night.wait(470)
  night.cancel(0)
  night.cancel(1)
  night.wait(10)
  expect night.is_over() and night.score == 10
}

test "no job is lost or run twice, and no minute is paid twice" (moves: List<(Place, u8)>) {
  jobs = List.filled_by(30, i => if i % 3 == 0 { looping(i) } else { working(i) })
  var night = Night.new(jobs)
  for (place, delay) in moves {
    night.wait(min(delay % 16, night_minutes - night.minute))
    if not night.is_over() { night.cancel(place) }
  }

  running = night.cabinets.filter_map(cabinet => cabinet?.run).filter(run => not run.has_finished())
  everywhere = night.queue + running.map(run => run.job) + night.log.map(entry => entry.run.job)
  expect everywhere.size == jobs.size and jobs.all(job => everywhere.has(job))
  expect night.score <= cabinet_count * night.minute
}

fn Night.has_repeated(self, place: Place) -> Bool { @cabinets[place]?.has_repeated() == true }

fn Night.copy_count(self) -> Size { @cabinets.count(cabinet => cabinet?.frozen is not none) }

test "a copy catches a loop after exactly one period, and the mark stays when the copy moves" {
  var night = Night.new([looping(9), working(40)])
  night.wait(1)
  night.freeze(0)
  night.wait(9)
  expect not night.has_repeated(0)
  night.wait(1)
  expect night.has_repeated(0)
  night.freeze(1)
  night.wait(29)
  expect night.has_repeated(0) and not night.has_repeated(1) and night.copy_count() == 1
}

test "a copy that's frozen before the loop begins never matches" {
  var night = Night.new([looping(9)])
  night.freeze(0)
  night.wait(100)
  expect not night.has_repeated(0)
}

test "the copy and its mark leave with their job, even if the next job is just like it" {
  var night = Night.new(List.filled(7, looping(9)))
  night.wait(1)
  night.freeze(0)
  night.wait(10)
  night.cancel(0)
  night.wait(30)
  expect night.copy_count() == 0 and not night.has_repeated(0)
}

test "the copy isn't given up for a cabinet that has nothing running" {
  var night = Night.new([looping(9), working(5)])
  night.wait(5)
  night.freeze(0)
  night.freeze(each(1, 2))
  expect night.cabinets[0]?.frozen is not none and night.copy_count() == 1
}

test "a canceled job's entry has its last freeze and its first match, in the job's own minutes" {
  var night = Night.new(List.filled(7, looping(9)))
  night.freeze(0)
  night.wait(100)
  night.cancel(0)
  night.wait(2)
  night.freeze(0)
  night.wait(25)
  night.freeze(0)
  night.wait(15)
  night.freeze(1)
  night.cancel(0)
  night.cancel(2)
  expect night.log.map(entry => entry.copy_history) == [
    CopyHistory { last_frozen_at: 0, matched_at: none },
    CopyHistory { last_frozen_at: 27, matched_at: 12 },
    CopyHistory { last_frozen_at: none, matched_at: none },
  ]
}
