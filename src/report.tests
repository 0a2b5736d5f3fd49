import ./cabinet { CopyHistory }
import ./dealer
import ./samples { looping, working }

// Plays a night, in which `before_minute` may do something at the start of each minute.
fn report_of(jobs: [Job], before_minute: fn(edit Night)) -> Report {
  var played = Night.new(copy jobs)
  while not played.is_over() {
    before_minute(edit played)
    played.advance()
  }

  Report.new(played, jobs)
}

test "the report sorts every job that ran, and says how close the canceled ones were" {
  report = report_of([working(40), looping(9), working(20), looping(4)], (edit played) => {
    if played.minute == 39 {
      played.cancel(0)
      played.cancel(1)
    }
  })

  expect report.score == 20 and report.finished.map(entry => entry.place) == [2]
  expect report.canceled.map(entry => closeness(entry.run)) == [:short_by(1), :endless(10)]
  expect report.still_running.map(entry => (entry.place, entry.run.age)) == [(3, 480)]
}

test "the idler never gets past a loop, and the seer gets past them all" {
  jobs = [working(10)] + List.filled(8, looping(9)) + [working(20)]
  report = report_of(jobs, (edit _played) => {})
  expect report.idle_score == 10 and report.seer_score == 30 and report.rank() == :sleeper
}

test "the seer loses no time over a long run of loops" {
  // Each cabinet has time for eight of these, and the last finishes at 05:57.
  jobs = List.filled(60, looping(9)) + List.filled(60, working(57))
  expect report_of(jobs, (edit _played) => {}).seer_score == 6 * 8 * 57
}

test "a job that's still on show at dawn is reported as finished, and not as running" {
  report = report_of(List.filled(6, looping(9)) + [working(10)], (edit played) => {
    if played.minute == 469 { played.cancel(0) }
  })

  expect report.finished.map(entry => (entry.minute, entry.place)) == [(479, 0)]
  expect report.still_running.map(entry => entry.place) == [1, 2, 3, 4, 5]
}

test "a job that meets the dawn keeps its copy's history, even a match on the stroke of six" {
  report = report_of([looping(9)], (edit played) => {
    if played.minute == 470 { played.freeze(0) }
  })

  expect report.still_running.map(entry => entry.copy_history)
    == [CopyHistory { last_frozen_at: 470, matched_at: 480 }]
}

test "the rank depends on the two rivals' scores" {
  (score, rank) = each(
    (199, Rank.menace),
    (200, Rank.sleeper),
    (201, Rank.trainee),
    (449, Rank.trainee),
    (450, Rank.operator),
    (599, Rank.operator),
    (600, Rank.senior),
    (749, Rank.senior),
    (750, Rank.oracle),
    (1001, Rank.oracle),
  )
  report = Report {
    score,
    idle_score: 200,
    seer_score: 1000,
    finished: [],
    canceled: [],
    still_running: [],
  }

  expect report.rank() == rank
}

// Cancels every job that has run for `patience` minutes, or with `reads_lamps`, only the loops.
fn share_of_seer_score(night_number: Int, patience: Int, reads_lamps: Bool) -> Int {
  report = report_of(dealer.deal(night_number), (edit played) => {
    for place in 0..cabinet_count {
      run = played.cabinets[place]?.run else continue
      is_suspect = not reads_lamps or run.job.fate is :loops(_, _)
      if is_suspect and run.age >= patience { played.cancel(place) }
    }
  })

  100 * report.score / report.seer_score
}

test "reading the lamps pays better than any rule about a job's age" {
  number = each(1, 2, 3)
  by_eye = share_of_seer_score(number, 40, reads_lamps: true)
  for patience in [60, 120, 180, 480] {
    expect share_of_seer_score(number, patience, reads_lamps: false) + 10 < by_eye
  }
}
