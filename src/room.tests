// Reads what the room draws. Its keys are tested in view.tests.
import extra/tui { Style }
import ./dealer
import ./eyes { cabinet_at, copy_in, queue_in }
import ./job { Job }
import ./machine { Goal, Instruction, Lamps, Program, Row }
import ./player { paused_night_one, playing }
import ./samples { counting_to, looping, showing, stuck, working }

fn room_of(night: Night) -> Frame {
  drawn(paint.blank((80, 24)), App { number: 1, dealt: [], night, screen: :room })
}

// A cabinet and its lamps

test "a cabinet shows all of its counters, its goal and its age" {
  var player = playing([working(0b101111)])
  player.wait(1s)
  expect player.cabinet(0).picture() == """
    ┏ 1 PAYROLL ━━━━━━━┓
    ┃ A ● ○ ● ● ○ ●    ┃
    ┃ B ○ ○ ○ ○ ○ ○    ┃
    ┃ C ○ ○ ○ ○ ○ ○    ┃
    ┃ D ○ ○ ○ ○ ○ ○    ┃
    ┃ E ○ ○ ○ ○ ○ ○    ┃
    ┃ until A is dark  ┃
    ┃ ran 2 min        ┃
    ┗━━━━━━━━━━━━━━━━━━┛
    """
}

test "a finished job shows what it earned, and then its cabinet stands empty" {
  var player = playing([working(4)])
  player.wait(2s)
  expect player.screen().contains("FINISHED +4") and player.screen().contains("Score 4")
  expect player.screen().contains("22:04  PAYROLL in cabinet 1 finished after 4 min.")
  player.wait(2s)
  expect player.cabinet(0).line(2).contains("The queue has")
}

test "an empty cabinet keeps its number and the heavy border, and has no advice" {
  var player = paused_night_one()
  player.cancel_until_empty(5)
  panel = player.cabinet(5)
  expect panel.line(2) == "The queue has" and panel.line(3) == "run out."
  expect panel.title() == "6" and player.chosen_cabinets() == [6]
  expect player.advice() == ""
  expect player.log_line() == "22:00  MAILING in cabinet 6 was canceled after 0 min."
}

test "a goal is put in words, and its rows stand out" {
  (row, other): (Row, Row) = (each(0..5), each(0..5))
  letters = ["A", "B", "C", "D", "E"]
  (letter, other_letter) = (letters[row], letters[other])
  (goal, words, rows): (Goal, Text, Text) = if row == other {
    each(
      (:dark(row), "until {letter} is dark", "{letter}"),
      (:full(row), "until {letter} is full", "{letter}"),
    )
  } else {
    both = letters[min(row, other)] + letters[max(row, other)]
    (:same(row, other), "until {letter} equals {other_letter}", both)
  }

  job = stuck([1, 2, 3, 4, 5], goal) else panic("it has no work")
  panel = cabinet_at(room_of(Night.new([job])), 0)
  expect panel.line(5) == words and panel.bold_rows() == rows
}

test "each cabinet shows its own job's lamps" (patterns: [Lamps; 6], dimmed: List<(Place, Row)>) {
  var night = Night.new(patterns.map(lamps => showing(lamps)))
  for (place, row) in dimmed { night.toggle_dimming(place, row) }
  room = room_of(night)
  for place, lamps in patterns { expect cabinet_at(room, place).lamps() == lamps }
}

test "every pattern of every row can be read from a cabinet and its copy, dimmed or not" {
  row: Row = each(0..5)
  is_dimmed = each(false, true)
  for counter in 0..=63 {
    var lamps: Lamps = [1, 2, 4, 8, 16]
    lamps[row] = counter
    var night = Night.new([showing(lamps)])
    night.freeze(0)
    if is_dimmed { night.toggle_dimming(0, row) }
    room = room_of(night)
    expect cabinet_at(room, 0).lamps() == lamps and copy_in(room).lamps() == lamps
  }
}

test "every pattern of a row looks different, dimmed or not" {
  keys = each("", "a")
  var pictures = Set<Text>()
  for counter in 1..=63 {
    var player = playing([working(counter)])
    player.press(keys)
    pictures.add(player.cabinet(0).line(0))
  }

  expect pictures.size == 63
}

// How light a color from the gray ramp is, from 0 to 23. The other colors in use are all vivid.
fn lightness(color: tui.Color) -> Int {
  :numbered(number) = color else panic("it depends on the terminal's theme")
  match number {
    232..=255 => number - 232
    77 | 117 | 214 => 23
    else => panic("nobody has checked that color {number} shows up")
  }
}

test "every lamp stands out from the background, and a lit one is lighter than a dark one" {
  var night = Night.new([working(0b101010)])
  night.freeze(0)
  if each(false, true) { night.toggle_dimming(0, 0) }
  room = room_of(night)
  for panel in [cabinet_at(room, 0), copy_in(room)] {
    [lit, dark, ..] = panel.lamp_cells(0) else panic("the lamps are missing")
    expect lightness(dark.style.color) >= lightness(dark.style.background) + 5
    expect lightness(lit.style.color) >= lightness(dark.style.color) + 5
    expect lit.style.background == dark.style.background
  }
}

test "lamps are amber whatever their job's fate, and turn green when it has finished" {
  var night = Night.new([counting_to(63), counting_to(50)])
  for _ in 0..62 { night.advance() }
  expect lit_style_at(night, 0) == amber and lit_style_at(night, 1) == amber
  night.advance()
  expect lit_style_at(night, 0) == green and lit_style_at(night, 1) == amber
}

fn lit_style_at(night: Night, place: Place) -> Style? {
  cabinet_at(room_of(night), place).lamp_cells(0).first_where(cell => cell.char == '●')?.style
}

// The copy

test "until something is frozen, the copy's panel says what f does" {
  var player = paused_night_one()
  panel = player.rooms_copy()
  expect panel.title() == "FROZEN COPY"
  expect panel.all_lines()
    == ["", "Press f to hold", "one pattern here", "and see whether", "it comes back.", "", ""]
}

test "a row is marked in a cabinet and its copy only while it matches the copy" {
  (row, unchanged): (Row, Str) =
    each((0, "BCDE"), (1, "ACDE"), (2, "ABDE"), (3, "ABCE"), (4, "ABCD"))
  program = Program { instructions: [Instruction { row, operation: :add(1) }], goal: :full(row) }
  job = Job.from_trial(:backup, program, [1, 2, 3, 4, 5], 64) else panic("it didn't finish")
  var night = Night.new([job, job])
  night.freeze(1)
  night.advance()
  room = room_of(night)
  expect cabinet_at(room, 1).matching_rows() == unchanged
    and copy_in(room).matching_rows() == unchanged
  expect cabinet_at(room, 0).matching_rows() == "" and copy_in(room).lamps() == job.start
  expect cabinet_at(room, 1).line(6) == "ran 1 min   copy"
    and cabinet_at(room, 0).line(6) == "ran 1 min"
}

test "the copy goes on getting older while its finished job is on show" {
  var player = playing([working(10)])
  player.press("f")
  player.wait(6s)
  expect player.screen().contains("22:12") and player.screen().contains("FINISHED +10")
  expect player.rooms_copy().line(5) == "12 min ago"
}

// Around the cabinets

test "the header shows the time, the speed and whether the night is paused" {
  (keys, pace) = each(("", "steady"), ("-", "slow"), ("+", "fast"), (" ", "PAUSED"))
  var player = playing([])
  for _ in 0..125 { player.app.pass_minute() }
  player.press(keys)
  expect player.header()[4..] == ["00:05", "━".repeat(6) + "─".repeat(18), pace, "Score", "0"]
}

test "the queue shows its first five jobs in order, and how many wait" {
  (payroll, cipher, ledger) = (working(9), looping(9), showing([0; 5]))
  night = Night.new(List.filled(6, payroll) + [cipher, ledger, ledger, payroll, cipher, ledger])
  panel = queue_in(room_of(night))
  expect panel.all_lines() == ["CIPHER", "LEDGER", "LEDGER", "PAYROLL", "CIPHER", "", "6 waiting"]
}

test "the advice on the chosen job is named, and fits on the screen" {
  kind = each(Kind.all)
  var player = playing([working(40)] + dealer.deal(1).filter(job => job.kind == kind))
  player.press("2")
  expect player.advice() == "{kind.title}: {kind.advice}"
}
