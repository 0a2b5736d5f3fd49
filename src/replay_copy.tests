// Freezes a replay's own copy, and watches for its mark.
import ./eyes { replayed_job, replays_copy }
import ./player {
  Player, end, enter, escape, home, left, night_one, page_down, page_up, played, replaying,
  replaying_cipher, right,
}
import ./samples { looping, working }

// Opens, at minute 72 of 96, a loop that begins at 0 and is 24 minutes long.
fn replaying_payroll() -> Player {
  var player = night_one([(72, "6x")])
  player.open("23:12 6 PAYROLL")
  player
}

// Freezing

test "until something is frozen, the replay's copy says what f does" {
  var player = replaying_cipher()
  panel = replays_copy(player.frame())
  expect panel.title() == "REPLAY'S COPY"
  expect panel.all_lines()
    == ["", "Press f to hold", "one pattern here", "and see whether", "it comes back.", "", ""]
}

test "the goal's row letter is bold in the job's panel, and not in the copy's" {
  var player = replaying_cipher()
  panel = replayed_job(player.frame())
  expect panel.line(5) == "until D is dark" and panel.bold_rows() == "D"
  player.press("f")
  expect player.frozen_at() == 0 and replays_copy(player.frame()).bold_rows() == ""
}

test "f takes the minute shown, and play goes on without losing a beat" {
  var player = replaying()
  player.press(home + " ")
  player.wait(1375ms)
  expect player.minute() == 2
  shown = player.lamps()
  player.press("f")
  player.wait(125ms)
  expect player.minute() == 3 and not player.is_paused()
  expect player.frozen_at() == 2 and player.frozen_lamps() == shown
}

// The library runs a due timer before a key, and one frame then shows the result of both.
test "f at the very instant of a new minute takes that minute" {
  var player = replaying()
  player.press(" ")
  player.session.advance(500ms)
  player.press("f")
  expect player.minute() == 21 and player.frozen_at() == 21 and player.matching_rows() == "ABCDE"
}

test "f does nothing at a finish that the night never reached" {
  var player = night_one([(50, "4x")])
  player.open("22:50 4 CIPHER")
  at_fifty = player.lamps()
  player.press("f" + right.repeat(3))
  expect player.minute() == 53 and player.matching_rows() == "CE"
  player.press(right)
  expect player.matching_rows() == "" and player.status() == "would have finished"
  player.press("f")
  expect player.frozen_at() == 50 and player.frozen_lamps() == at_fifty
}

test "a job that finished in the night can be frozen, but not at its finish" {
  var player = played([working(30)], [])
  player.press(enter)
  opening = player.screen()
  player.press("f")
  expect player.screen() == opening and player.frozen_lamps() is none
  player.press(left + "f")
  expect player.frozen_at() == 29 and player.frozen_lamps() == [1, 0, 0, 0, 0]
  player.press(home + "f")
  expect player.frozen_at() == 0 and player.frozen_lamps() == [30, 0, 0, 0, 0]
}

test "freezing the same minute again starts afresh, even at the end of a loop's replay" {
  var player = replaying_payroll()
  player.press(end + "f" + home + end)
  expect player.frozen_at() == 96 and player.is_marked()
  player.press("f" + right + end)
  expect player.frozen_at() == 96 and not player.is_marked()
}

// The mark

test "the mark comes with the pattern, and stays until the next freeze" {
  var player = replaying_payroll()
  player.press(home + page_down + "f")
  expect player.frozen_at() == 10
  expect player.frozen_lamps() == [0b000001, 0b001101, 0b001101, 0b111110, 0b100010]
  player.press(right.repeat(23))
  expect player.minute() == 33 and not player.is_marked()
  player.press(right)
  expect player.matching_rows() == "ABCDE" and player.is_marked()
  player.press(right)
  expect player.status() == "minute 35" and player.is_marked()
  player.press("f")
  expect player.frozen_at() == 35 and not player.is_marked()
}

test "play marks the job at the repeat, and not before" {
  var player = replaying_payroll()
  player.press("f" + right)
  expect player.matching_rows() == "CE"
  player.press(" ")
  for minute in 73..96 {
    expect player.minute() == minute and not player.is_marked()
    player.wait(500ms)
  }

  expect player.minute() == 96 and player.is_marked()
}

test "the pattern comes back on the way back too" {
  var player = replaying_payroll()
  player.press("f" + home)
  expect player.minute() == 0 and player.matching_rows() == "ABCDE"
  expect player.is_marked() and player.frozen_at() == 72
  expect player.copy_status() == "matched at 48"
}

test "a jump doesn't miss a repeat that it passes over" {
  (keys, minute, matched_at) = each(
    (page_down.repeat(3), 82, 76),
    (page_up.repeat(3), 22, 28),
    (copy end, 96, 76),
    (copy home, 0, 28),
  )
  var player = replaying_payroll()
  player.press(page_up.repeat(2) + "f" + keys)
  expect player.minute() == minute and player.matching_rows() != "ABCDE"
  expect player.is_marked() and player.copy_status() == "matched at {matched_at}"
}

test "coming back to the frozen minute isn't a repeat" {
  var player = played([each(working(60), looping(30))], [(20, "x")])
  player.press(enter + "f" + each(right + left, page_up + page_down, left + " "))
  player.wait(500ms)
  expect player.minute() == 20 and player.matching_rows() == "ABCDE"
  expect not player.is_marked() and player.copy_status() == "no repeat yet"
}

test "a copy from just before the loop never matches, and the next one does" {
  var player = night_one([(0, "5x")])
  player.open("22:00 5 SEATING")
  player.press(page_down.repeat(5) + right + "f+ ")
  for minute in 51..=172 {
    expect player.minute() == minute and not player.is_marked()
    if minute == 111 { expect player.matching_rows() == "ACDE" }
    player.wait(125ms)
  }

  player.press(page_up.repeat(12) + "f ")
  expect player.frozen_at() == 52
  for minute in 52..=112 {
    expect player.minute() == minute and player.is_marked() == (minute == 112)
    player.wait(125ms)
  }
}

test "a loop's replay is long enough to match a copy from after the cancel" {
  var player = night_one([(0, "6x")])
  player.open("22:00 6 PAYROLL")
  expect player.minute() == 0 and player.last_minute() == 48
  expect player.facts().contains("Its loop begins at 0 and first repeats at 24.")
  player.press(page_down + "f" + end)
  expect player.is_marked() and player.copy_status() == "matched at 34"
  player.press(home + right.repeat(23) + "f" + end)
  expect player.is_marked() and player.copy_status() == "matched at 47"
}

test "a loop's last minute comes back, and the one before it begins doesn't" {
  var player = night_one([(0, "5x")])
  player.open("22:00 5 SEATING")
  expect player.minute() == 0 and player.last_minute() == 172
  expect player.facts().contains("Its loop begins at 52 and first repeats at 112.")
  player.press(page_down.repeat(11) + right + "f" + end)
  expect player.frozen_at() == 111 and player.copy_status() == "matched at 171"
  player.press(page_up.repeat(12) + left + "f" + end + home)
  expect player.frozen_at() == 51 and not player.is_marked()
}

// Keeping it apart from the night's copy

test "the replay's copy has nothing to do with the night's" {
  var player = night_one([(10, "6f"), (33, "1f")])
  player.open("06:00 6 PAYROLL")
  opening = player.screen()
  expect player.minute() == 480 and player.frozen_lamps() is none and not player.is_marked()
  player.press("f" + end)
  lines = player.screen().lines().map(line => copy line.trim())
  expect lines[1..10].join("\n") == """
    ╭ 6 PAYROLL ──────────╮╭ REPLAY'S COPY ───╮ It met the dawn at 480.
    │ A ○ ○ ○ ○ ○ ○ =     ││ A ○ ○ ○ ○ ○ ○ =  │ Its loop begins at 0
    │ B ● ○ ○ ○ ○ ○ =     ││ B ● ○ ○ ○ ○ ○ =  │ and first repeats at 24.
    │ C ○ ○ ○ ● ○ ● =     ││ C ○ ○ ○ ● ○ ● =  │
    │ D ● ○ ● ● ● ● =     ││ D ● ○ ● ● ● ● =  │ THE NIGHT'S COPY
    │ E ● ● ● ○ ● ○ = <   ││ E ● ● ● ○ ● ○ =  │ Your last copy, frozen at 10,
    │ until E is dark     ││ frozen at 480    │ was given up too soon.
    │ minute 504          ││ matched at 504   │ It would have matched at 34.
    ╰ REPEATS FOREVER ────╯╰──────────────────╯
    """
  expect lines[23]
    == "f freeze a copy   space play or pause   - + speed   Esc or q back to the report"
  player.press(escape)
  expect player.score() == 602
  player.press(enter)
  expect player.screen() == opening
}

test "a job that ended the night with the copy and a mark is replayed with neither" {
  var player = played([looping(9)], [(5, "f")])
  player.press(enter + end + home)
  expect player.facts().ends_with("Your copy matched at 15.")
  expect player.frozen_lamps() is none and player.matching_rows() == "" and not player.is_marked()
}
