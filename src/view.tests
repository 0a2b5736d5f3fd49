// Presses keys before dawn, and resizes the terminal.
import ./dealer
import ./eyes { cabinet_at, copy_in }
import ./kinds { Kind }
import ./night { Night }
import ./player {
  Player, down, end, enter, escape, left, page_down, paused_night_one, playing, right, up,
}
import ./samples { counting_to, looping, working }

// The briefing, and quitting

test "the night waits behind the briefing, which opens the game and comes back with ?" {
  var player = Player { app: App.new(7), session: ui.Session.new((80, 24)) }
  player.wait(2s)
  expect player.screen().contains("night 7") and player.screen().contains("if you let them.")
  player.press(each(" ", "\r", "\x1b"))
  player.wait(1s)
  player.press("?x")
  player.wait(2s)
  expect player.screen().contains("entire state")
  expect player.app.night.minute == 2 and player.app.night.log.is_empty()
}

test "quitting in the middle of the night asks first, and the night waits for the answer" {
  var player = playing([working(40)])
  player.wait(1s)
  player.press(each("q", "?q", "qq"))
  player.wait(2s)
  expect player.screen().contains("Go home") and player.screen().contains("ran 2 min")
  player.press("n")
  expect not player.session.has_quit() and not player.screen().contains("Go home")
  player.press("qy")
  expect player.session.has_quit()
}

test "the room comes back as it was, and still paused, from the question and from the briefing" {
  var player = paused_night_one()
  room = player.frame().runs()
  player.press("q")
  expect player.screen().contains("Go home before morning? There will be no report.")
  player.press(escape)
  expect player.frame().runs() == room
  player.press("?")
  expect player.screen().contains("entire state")
  player.press(" ")
  expect player.frame().runs() == room
  player.wait(1s)
  expect player.header().has("22:00") and player.is_paused()
}

// The room's keys

test "digits and arrows choose a cabinet" {
  (keys, place) = each(("6", 5), ("37", 2), (right, 1), (left, 5), (down, 3), ("5" + up, 1))
  var player = playing([])
  player.press(keys)
  expect player.app.selected == place
}

test "the heavy border and the advice follow the choice of cabinet" {
  var player = paused_night_one()
  steps: [(Text, Int, Kind); 3] = [
    ("5", 5, :seating),
    (down, 2, :backup),
    ("6" + right, 1, :ledger),
  ]
  for (keys, number, kind) in steps {
    player.press(keys)
    expect player.chosen_cabinets() == [number]
    expect player.cabinet(number - 1).title() == "{number} {kind.title}"
    expect player.advice() == "{kind.title}: {kind.advice}"
  }
}

test "x cancels the chosen job, and admits the next" {
  var player = playing(List.filled(6, working(40)) + [looping(9)])
  player.press("5x")
  expect player.cabinet(4).title() == "5 CIPHER" and player.screen().contains("0 waiting")
  expect player.screen().contains("22:00  PAYROLL in cabinet 5 was canceled after 0 min.")
}

test "f freezes a copy, which marks the rows that match and then the repeat" {
  var player = playing([working(40), looping(9)])
  player.wait(1500ms)
  player.press("2f")
  player.wait(2s)
  expect player.rooms_copy().picture() == """
    ╭ COPY OF 2 ───────╮
    │ A ○ ○ ○ ○ ● ○    │
    │ B ○ ○ ○ ○ ○ ○ =  │
    │ C ○ ○ ○ ○ ○ ○ =  │
    │ D ○ ○ ○ ○ ○ ○ =  │
    │ E ○ ○ ○ ○ ○ ○ =  │
    │ 4 min ago        │
    │ no repeat yet    │
    ╰──────────────────╯
    """
  expect not player.screen().contains("REPEATS")
  player.wait(3s)
  expect player.cabinet(1).matching_rows() == "ABCDE"
  expect player.cabinet(1).line(6).contains("REPEATS FOREVER")
  expect player.rooms_copy().line(6).contains("job has repeated")
}

test "the example in README.md catches and cancels a loop, even if the first pause is late" {
  delay = each(0, 1, 9)
  var player = Player { app: App.new(1), session: ui.Session.new((80, 24)) }
  player.press(" ")
  player.wait(500ms * delay)
  player.press(" 6f ")
  player.wait(11_875ms)
  expect not player.screen().contains("REPEATS FOREVER")
  player.wait(125ms)
  expect player.cabinet(5).matching_rows() == "ABCDE"
  expect player.cabinet(5).line(6) == "REPEATS FOREVER"
  player.press("x")
  expect player.cabinet(5).title() == "6 SEATING"
  expect player.log_line()
    == "22:{24 + delay}  PAYROLL in cabinet 6 was canceled after {24 + delay} min."
}

test "a letter dims a row of the chosen cabinet and of its copy, until it's pressed again" {
  var player = playing(List.filled(7, working(0b101100)))
  player.press("fa")
  expect player.cabinet(0).line(0).contains("A • · • • · ·")
  expect player.rooms_copy().line(0).contains("A • · • • · ·")
  expect player.cabinet(0).line(1).contains("B ○ ○ ○ ○ ○ ○")
  expect player.cabinet(1).line(0).contains("A ● ○ ● ● ○ ○")

  // The next job starts with every row bright, too.
  player.press(each("a", "x"))
  expect player.cabinet(0).line(0).contains("A ● ○ ● ● ○ ○")
}

test "each letter dims the row that bears it, in the chosen cabinet alone" {
  (key, letter) = each(("a", "A"), ("b", "B"), ("c", "C"), ("d", "D"), ("e", "E"))
  chosen = each(0..6)
  var player = playing(List.filled(6, working(40)))
  player.press("{chosen + 1}f{key}")
  room = player.frame()
  expect copy_in(room).dimmed_rows() == letter
  for place in 0..6 {
    expect cabinet_at(room, place).dimmed_rows() == if place == chosen { letter } else { "" }
  }
}

test "dimming the only row that moves doesn't make a repeat" {
  var player = playing([working(40)])
  player.press("af")
  player.wait(5s)
  expect player.screen().contains("no repeat yet") and not player.cabinet(0).line(0).contains("=")
}

test "the night can be paused, slowed and hurried" {
  (keys, minutes) =
    each(("", 4), (" ", 0), ("  ", 4), ("--", 2), ("+-", 4), ("-+", 4), ("++", 16), ("=", 16))
  var player = playing([])
  player.press(keys)
  player.wait(1s)
  before = player.app.night.minute
  player.wait(2s)
  expect player.app.night.minute - before == minutes
}

test "freezing, dimming and canceling work while the night is paused" {
  var player = playing([working(40), working(40)])
  player.press(" fb2x")
  room = player.frame()
  expect player.app.is_paused and copy_in(room).lamps() == working(40).start
  expect cabinet_at(room, 0).dimmed_rows() == "B" and cabinet_at(room, 1).lamps() is none
}

test "whatever keys are pressed, the room looks the same until the lamps differ" (keys: List<u8>) {
  // Both jobs count up from the same lamps towards the same goal, but the second starts again
  // at 50.
  jobs = [counting_to(63), counting_to(50)]
  expect jobs[0].fate is :finishes(_) and jobs[1].fate is :loops(_, _)

  choices = [
    "1",
    "2",
    right,
    down,
    "f",
    "x",
    "a",
    "e",
    " ",
    "-",
    "?",
    "q",
    "n",
    enter,
    end,
    page_down,
  ]
  var players = jobs.map(job => playing(List.filled(8, job)))
  for key in keys.first_items(40) {
    for edit player in players {
      player.press(choices[key % choices.size])
      player.wait(250ms)
    }

    // Runs have colors as well as text.
    expect players[0].frame().runs() == players[1].frame().runs()
  }
}

// The terminal's size

test "the night waits while the terminal is too small for all of the lamps" {
  var player = playing([working(40)])
  player.session.resize(each((79, 24), (80, 23)))
  player.press("")
  player.press("x")
  player.wait(2s)
  expect player.screen().contains("80 by 24") and player.app.night == Night.new([working(40)])
  player.session.resize((120, 40))
  player.press("")
  player.wait(1s)
  expect player.screen().contains("ran 2 min")
}

test "q quits while the terminal is too small" {
  var player = playing([working(40)])
  player.session.resize((40, 10))
  player.press("")
  player.press("q")
  expect player.session.has_quit()
}

test "a larger terminal shows the whole room, in its middle" {
  (columns, rows, margin, top) = each((81, 25, 0, 0), (82, 26, 1, 1), (120, 40, 20, 8))
  var player = playing(dealer.deal(1))
  smallest = player.screen().lines().map(line => " ".repeat(margin) + line)
  player.session.resize((columns, rows))
  player.press("")
  larger = player.screen()
  for at, line in smallest {
    expect larger.lines()[top + at].trim_end() == line.trim_end()
  }
}

test "a screen of any size can be drawn" (columns: u8, rows: u8) {
  var player = playing([working(40)])
  player.session.resize((Int(columns), Int(rows)))
  _ = player.screen()
}
