// Opens replays from the report, and reads them from the screen. A replay's own copy is tested in
// replay_copy.tests.
import ./dealer
import ./eyes { replayed_job }
import ./kinds { Kind }
import ./machine { Goal, Lamps }
import ./paint { amber, green, red }
import ./player {
  down, end, enter, escape, home, left, night_one, page_down, page_up, played, playing, replaying,
  replaying_cipher, right, up,
}
import ./samples { looping, stuck, working }

// Where a replay opens and ends, and what it says of the job

test "a replay shows its job's kind, goal and advice" {
  kind = each(Kind.all)
  job = dealer.deal(1).first_where(dealt => dealt.kind == kind) else panic("none was dealt")
  var player = playing([job])
  goal = player.cabinet(0).line(5)
  player.wait_for_morning()
  player.press(enter)
  lines = player.screen().lines().map(line => copy line.trim())
  expect lines[1].starts_with("╭ 1 {kind.title} ─") and lines.has("{kind.title}: {kind.advice}")
  expect lines.has("Minutes are counted from the job's admission.")
  expect replayed_job(player.frame()).line(5) == goal
}

test "a loop that met the dawn opens there, and goes back to its admission" {
  var player = night_one([])
  player.press(up)
  expect player.selected_job().starts_with("06:00 1 BACKUP")
  player.press(enter)
  at_dawn: Lamps = [0b000101, 0b000001, 0b111011, 0b010001, 0b000001]
  expect player.minute() == 305 and player.lamps() == at_dawn
  expect player.chart().title.starts_with("Row B ")
  expect player.facts()
    == "It met the dawn at 305. Its loop begins at 0 and first repeats at 28. "
      + "THE NIGHT'S COPY You never froze this job."
  player.press(end)
  expect player.minute() == 333 and player.lamps() == at_dawn
  player.press(home)
  expect player.minute() == 0
  expect player.lamps() == [0b000001, 0b000001, 0b101100, 0b100001, 0b000000]
  expect player.chart().lines == ["0", "0", "0", "0", "0", "1"].map(lamp => lamp.pad_start(73))
  expect player.chart().numbers == [(72, 0)]
  player.press(left)
  expect player.minute() == 0
  player.press(escape)
  player.press(down.repeat(6))
  expect player.selected_job().starts_with("22:54 4 CIPHER")
}

test "a canceled working job plays on to its finish, and still earns nothing" {
  var player = night_one([(50, "4x")])
  player.open("22:50 4 CIPHER")
  expect player.minute() == 50
  expect player.lamps() == [0b000010, 0b000111, 0b000010, 0b001100, 0b011001]
  expect player.facts() == "It was canceled at 50. Given the time, it finishes at 54."
  player.press(" ")
  player.wait(5s)
  expect player.is_paused()
  expect player.minute() == 54 and player.status() == "would have finished"
  expect player.lamps() == [0b000110, 0b111110, 0b000000, 0b000000, 0b110011]
  player.press(right)
  expect player.minute() == 54
  player.press(escape)
  expect player.score() == 548
  expect player.selected_job() == "22:50 4 CIPHER ran 50 min 4 min from finishing"
}

test "the lamps turn green at a finish, and one that the night never reached is told in red" {
  var player = replaying_cipher()
  player.press(end + left)
  expect player.minute() == 53 and replayed_job(player.frame()).lit_styles() == [amber]
  player.press(right)
  panel = replayed_job(player.frame())
  expect player.minute() == 54 and panel.lit_styles() == [green]
  expect panel.line(6) == "would have finished" and panel.line_styles(6) == [red]
}

test "a job that finished on the stroke of six opens at its finish, with its points" {
  var player = night_one([(368, "5x")])
  player.open("06:00 5 CIPHER ran 112 min earned 112")
  expect player.minute() == 112 and player.status() == "FINISHED +112"
  expect player.facts() == "It finished at 112. It earned a point for each minute."
  expect player.lamps() == [0b100110, 0b000000, 0b000000, 0b110100, 0b111111]
}

test "a finish after dawn would have happened, and only its own minute says so" {
  var player = played(List.filled(6, looping(9)) + [working(11)], [(470, "x")])
  player.open("06:00 1 PAYROLL")
  expect player.minute() == 10 and player.status() == "minute 10"
  player.press(page_down)
  expect player.minute() == 11 and player.status() == "would have finished"
  expect player.facts() == "It met the dawn at 10. Given the time, it finishes at 11."
}

test "a canceled loop runs on for one whole loop, and its stuck lamps make stripes" {
  var player = night_one([(72, "6x")])
  player.open("23:12 6 PAYROLL")
  expect player.minute() == 72
  chart = player.chart()
  expect chart.title.starts_with("Row E from minute 0 to 72,")
  expect chart.lines[3..] == ["0".repeat(73), "1".repeat(73), "0".repeat(73)]
  expect chart.lines[0] == ("1".repeat(12) + "0".repeat(12)).repeat(3) + "1"
  player.press(down)
  expect player.chart() == chart
  player.press(up)
  expect player.chart().title.starts_with("Row D ")
  for minute in [82, 92, 96] {
    player.press(page_down)
    expect player.minute() == minute
  }
}

test "a loop that was canceled before it began goes round twice, with no row dimmed" {
  var player = night_one([(0, "5bx")])
  player.open("22:00 5 SEATING")
  expect player.minute() == 0 and replayed_job(player.frame()).dimmed_rows() == ""
  player.press(end)
  repeated: Lamps = [0b100000, 0b111011, 0b011001, 0b000000, 0b000101]
  expect player.minute() == 172 and player.lamps() == repeated
  player.press(page_up.repeat(6))
  expect player.minute() == 112 and player.lamps() == repeated
  chart = player.chart()
  expect chart.title.starts_with("Row B from minute 40 to 112,")
  expect chart.numbers == List.filled_by(8, at => (10 * at, 40 + 10 * at))
  expect chart.lines[0] == "0".repeat(12) + "1".repeat(61) and chart.lines[3] == "0".repeat(73)
  for line in [1, 2, 4, 5] { expect chart.lines[line] == "1".repeat(73) }
  player.press(page_up.repeat(6))
  expect player.minute() == 52 and player.lamps() == repeated
}

test "a replay ends one loop after a late cancel, or at a working job's finish" {
  (minute, keys, job, last) =
    each((72, "6x", "23:12 6 PAYROLL", 96), (0, "4x", "22:00 4 CIPHER", 54))
  var player = night_one([(minute, keys)])
  player.open(job)
  expect player.minute() == minute and player.last_minute() == last
}

test "each of 96 jobs canceled on sight opens at minute 0, and q returns to the report" {
  var player = playing(dealer.deal(1))
  player.cancel_every_job()
  player.wait_for_morning()
  for _ in 0..96 {
    report = player.screen()
    player.press(enter)
    replay = player.screen()
    expect player.minute() == 0
    player.press("nx")
    expect player.screen() == replay
    player.press("q")
    expect player.screen() == report and not player.session.has_quit()
    player.press(down)
  }
}

// What became of the night's copy

test "a copy from the minute before the loop was too early, and one from its first matched" {
  (minute, outcome) = each(
    (51, "Your last copy was frozen at 51, before the loop began."),
    (52, "Your copy matched at 112."),
  )
  var player = night_one([(minute, "5f")])
  player.open("06:00 5 SEATING")
  expect player.facts()
    .ends_with("Its loop begins at 52 and first repeats at 112. THE NIGHT'S COPY {outcome}")
}

test "a copy that moved on a minute before its match was given up too soon" {
  var player = night_one([(10, "6f"), (33, "1f")])
  player.open("06:00 6 PAYROLL")
  expect player.facts()
    .ends_with("Your last copy, frozen at 10, was given up too soon. It would have matched at 34.")
}

test "a copy can be given up by a cancel, by dawn or for a later copy of the same job" {
  (moves, frozen_at): (List<(Int, Str)>, Int) = each(
    ([(5, "f"), (14, "x")], 5),
    ([(471, "f")], 471),
    ([(0, "f"), (30, "f"), (39, "f"), (48, "x")], 39),
  )
  var player = played([looping(9)], moves)
  player.press(enter)
  expect player.facts().ends_with(
    "frozen at {frozen_at}, was given up too soon. It would have matched at {frozen_at + 10}."
  )
}

test "a copy that matched is said to have, whatever was done next" {
  var player = night_one([(10, "6f"), (34, "1f")])
  player.open("06:00 6 PAYROLL")
  expect player.facts().ends_with("Your copy matched at 34.")

  player = night_one([(10, "6f"), (34, "1f"), (40, "6f"), (45, "x")])
  player.open("22:45 6 PAYROLL")
  expect player.facts().ends_with("Your copy matched at 34.")
}

test "a working job's copy isn't explained" {
  var player = played([working(30)], [(5, "f"), (20, "x")])
  player.press(enter)
  expect player.facts() == "It was canceled at 20. Given the time, it finishes at 30."
}

// Moving and playing

test "a replay opens paused, and space plays and pauses it" {
  var player = replaying()
  player.wait(2s)
  expect player.minute() == 20 and player.is_paused()
  player.press(" ")
  player.wait(2s)
  expect player.minute() == 24 and not player.is_paused()
  player.press(" ")
  player.wait(2s)
  expect player.minute() == 24 and player.is_paused()
}

test "each of the six keys moves and pauses" {
  (key, minute) =
    each((left, 19), (right, 21), (page_up, 10), (page_down, 30), (home, 0), (end, 60))
  var player = replaying()
  player.press(" " + key)
  player.wait(2s)
  expect player.minute() == minute and player.is_paused()
}

test "the bar fills as the minutes pass, and is only full at the end" {
  (minute, filled) = each((0, 0), (27, 12), (53, 23), (54, 24))
  var player = replaying_cipher()
  player.press(right.repeat(minute))
  expect player.minute() == minute
  expect player.progress_bar() == "━".repeat(filled) + "─".repeat(24 - filled)
}

test "space does nothing at the end" {
  var player = replaying()
  player.press(end + " ")
  expect player.is_paused()
  player.press(left)
  player.wait(2s)
  expect player.minute() == 59
}

test "a replay starts at the room's speed, which - and + change" {
  (room_keys, keys, speed, minutes) = each(
    ("", "", "steady", 4),
    ("+", "", "fast", 16),
    ("-", "", "slow", 2),
    ("", "--", "slow", 2),
    ("", "++", "fast", 16),
    ("-", "=", "steady", 4),
  )
  var player = replaying(room_keys)
  player.press(keys)
  expect player.header().has(speed)
  player.press(" ")
  player.wait(2s)
  expect player.minute() == 20 + minutes
}

test "a replay's speed isn't kept for the next replay, or for the next night" {
  var player = replaying()
  opening = player.screen()
  player.press("+ ")
  player.wait(1s)
  player.press("q" + enter)
  expect player.screen() == opening
  player.press("+qny")
  expect player.header().has("22:00") and player.header().has("steady")
}

test "play waits while the terminal is too small" {
  var player = replaying()
  player.press(" ")
  player.wait(1s)
  player.session.resize(each((79, 24), (80, 23)))
  player.press("")
  player.wait(5s)
  player.session.resize((80, 24))
  player.press("")
  expect player.minute() == 22
  player.wait(1s)
  expect player.minute() == 24
}

// The chart

test "the chart starts on the first row that the goal names, and stops at A and E" {
  (goal, keys, letter): (Goal, Text, Str) = each(
    (:dark(2), "", "C"),
    (:full(4), "", "E"),
    (:same(1, 3), "", "B"),
    (:same(3, 1), "", "D"),
    (:dark(2), up.repeat(5), "A"),
    (:dark(2), up.repeat(5) + down, "B"),
    (:dark(2), down.repeat(5) + up, "D"),
  )
  var player = playing([stuck([1, 2, 3, 4, 5], goal) else panic("it has no work")])
  player.wait_for_morning()
  player.press(enter + keys)
  expect player.chart().title.starts_with("Row {letter} ")
  marked = replayed_job(player.frame())
  for row in 0..5 {
    expect marked.line(row).ends_with("<") == marked.line(row).starts_with(letter)
  }
}

test "choosing another row doesn't pause" {
  var player = replaying()
  player.press(" " + down + up)
  player.wait(1s)
  expect player.minute() == 22
}
