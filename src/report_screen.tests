// Reads the morning report from the screen, and leaves it.
import extra/tui { Event }
import ./dealer
import ./night { Night }
import ./player {
  down, end, enter, escape, home, left, night_one, page_down, page_up, playing, right, up,
}
import ./samples { looping, working }

// What the report says

test "the morning report scores the night, and shows how close each canceled job was" {
  var player = playing([looping(19), working(60), working(40), working(25), looping(29)])
  player.wait(15s)
  player.press("1x2x")
  player.wait(4500ms)
  player.press("3x")
  player.wait_for_morning()
  expect player.screen().lines()[..18].map(line => line.trim()).join("\n") == """
    MORNING REPORT  night 1

    Minutes of completed work      25  ━━━━━━━━──────────────────────────────────
    If you had canceled nothing   125  ━━━━━━━━━━━━━━━━━━━━━━━━━━━━━━━━━━━━━━━━━━
    If you had seen every fate    125  ━━━━━━━━━━━━━━━━━━━━━━━━━━━━━━━━━━━━━━━━━━

    Your rating: Worse than an empty chair

    Canceled, closest first: 3 jobs
    > 22:39  3 PAYROLL  ran  39 min  ━━━━━━━━━━━━━━━━━━━─  1 min from finishing
    22:30  2 PAYROLL  ran  30 min  ━━━━━━━━━━──────────  30 min from finishing
    22:30  1 CIPHER   ran  30 min  would never finish: a loop of 20 min

    Still running at dawn: 1 job
    06:00  5 CIPHER   ran 480 min  would never finish: a loop of 30 min

    Finished: 1 job
    22:25  4 PAYROLL  ran  25 min  ━━━━━━━━━━━━━━━━━━━━  earned 25
    """
}

test "the report gives each rival's own score" {
  // Two cancels reach the second working job, but not the third.
  loops = List.filled(6, looping(9))
  var player = playing([working(10)] + loops + [working(20)] + loops + [working(30)])
  player.press("2xx")
  player.wait_for_morning()
  scores = player.screen().lines()[2..5].map(line => copy line.first_bytes(34).trim())
  expect scores == [
    "Minutes of completed work      30",
    "If you had canceled nothing    10",
    "If you had seen every fate     60",
  ]
}

// Leaving the report

const question = "Leave this report? It can't be opened again."

test "q once too often after a replay only asks, and y then quits" {
  var player = night_one([(0, "6x")])
  report = player.screen()
  expect player.score() == 820
  player.press(enter + "qqq")
  expect not player.session.has_quit()
  expect player.last_line() == "{question}   y quit   n stay"
  expect player.screen().lines()[..23] == report.lines()[..23]
  player.press(escape)
  expect player.screen() == report
  player.press("qy")
  expect player.session.has_quit()
}

test "n asks before another night, and the report is as it was if I stay" {
  (speed_key, speed) = each(("", "steady"), ("+", "fast"))
  var player = night_one([(0, "6x" + speed_key)])
  player.press(down)
  report = player.screen()
  player.press("n")
  asking = player.screen()
  expect player.last_line() == "{question}   y another night   n stay"
  expect asking.contains("night 1") and asking.lines()[..23] == report.lines()[..23]
  player.press(down + enter + "q")
  expect player.screen() == asking
  player.press("n")
  expect player.screen() == report and player.selected_index() == 1
  player.press("y")
  expect player.screen() == report
  player.press("ny")
  header = player.header()
  expect header.has("22:00") and header.has(speed) and not player.session.has_quit()
}

test "other keys do nothing at the question" {
  var player = night_one([(0, "6x")])
  player.press(down + each("q", "n"))
  asking = player.screen()
  before = copy player.app
  typed = List.filled_by(95, at => "{Char(u8(32 + at))}").filter(key => key != "y" and key != "n")
  for key in typed + [up, down, left, right, page_up, page_down, home, end, enter, "\t", "\x1by"] {
    player.press(key)
    expect player.app == before and not player.session.has_quit()
  }

  player.wait(2s)
  expect player.screen() == asking
}

test "while the terminal is too small, y and n do nothing, and q quits at once" {
  var player = night_one([(0, "6x")])
  player.press(each("", enter, "q", "n"))
  before = copy player.app
  player.session.resize((79, 24))
  player.press("")
  player.press("yny")
  expect player.app == before and not player.session.has_quit()
  player.press("q")
  expect player.session.has_quit()
}

type Choices = List<u8> where it.size <= 60

// Each key is one that the screen listens for, so a key that's added later is tried too.
test "only y at the question loses the report" (choices: Choices) {
  var player = playing([looping(9), working(20)])
  player.wait_for_morning()
  report = player.report() else panic("it isn't morning")
  for choice in choices {
    is_asking = player.screen().contains(question)
    events = player.session.active_events()
    event = events[choice % events.size]
    player.session.send_event(event)
    player.wait(125ms)
    is_lost = player.session.has_quit() or player.report() != report
    expect is_lost == (is_asking and event == Event.key(:char('y'), :plain))
    if is_lost { return }
  }
}

// Another night

test "after dawn the room's keys do nothing, and n and y start another night" {
  var player = playing([looping(9)])
  player.wait_for_morning()
  report_page = player.screen()
  player.press("xfa 2+")
  player.wait(1s)
  expect player.screen() == report_page
  player.press("ny")
  expect player.screen().contains("22:00") and player.screen().contains("90 waiting")
}

test "another night starts afresh, with the jobs of the number that its report gives" {
  var player = playing(List.filled(60, working(40)))
  player.press("3 " + "x".repeat(50) + " +")
  player.wait_for_morning()
  player.press(page_down.repeat(4) + "ny")
  number = player.app.number
  expect player.app.night == Night.new(dealer.deal(number)) and player.app.speed is :fast
  player.wait_for_morning()
  expect player.screen().lines()[0].trim() == "MORNING REPORT  night {number}"
  expect player.screen().lines()[8].trim() == "Canceled, closest first: 0 jobs"
}

test "the next night's report doesn't open at the question" {
  var player = night_one([])
  player.press("ny")
  player.wait_for_morning()
  expect player.last_line() == "↑ ↓ choose   Enter replay   n another night   q quit"
}
